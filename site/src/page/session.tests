import random
import test_tabs { becomes_true, css, open_tab, wait }
import vectors { vec3 }
import ../helpers {
  bouts, covers, drag, no_throws, odds, open_tray, past_the_cube, pat, records, reload_with, scores,
  top, wait_for_the_copies,
}
import ../physics/body { random_vector }
import ../putty/molding { patted, thumbed }

with test_tabs

test "dents that were made a moment before the tab was closed are kept" {
  set_time_limit(120s)
  tab = open_tab("/")
  tab.set_frame_rate(10)
  for _ in 0..6 {
    tab.click("Pat Honey's 8s flatter")
    wait(200ms)
  }

  drag(tab, "Coral", top, 0.0, 70.0)
  tab.close()
  reopened = open_tab("/")
  expect covers(reopened, "Coral", past_the_cube) and covers(reopened, "Honey", (72.0, 145.0))
  expect not covers(reopened, "Sky", (72.0, 145.0))
}

test "molding a die in one tab keeps the dents that another tab made" {
  set_time_limit(120s)
  (first, second) = (open_tab("/"), open_tab("/"))
  drag(first, "Coral", top, 0.0, 70.0)
  wait(100ms)
  drag(second, "Honey", top, 0.0, 70.0)
  first.reload()
  expect ["Coral", "Honey", "Sky"].map(die => covers(first, die, past_the_cube))
    == [true, true, false]
}

test "two tabs share one set of dice, and Undo takes back only its own tab's latest steps" {
  set_time_limit(300s)
  tabs = [open_tab("/"), open_tab("/")]
  for tab in tabs { tab.set_frame_rate(4) }

  // What the dice should be, and the steps that each tab should be able to take back.
  var dice = [Shape.cube(); 3], steps = [List<[Shape; 3]>(); 2]
  var rng = random.new(each(0..2))
  for _ in 0..16 {
    (at, die, axis) = (rng.below(2), Die.all[rng.below(3)], rng.below(3))
    match rng.below(8) {
      0 => {
        tabs[at].reload()
        steps[at].clear()
      }
      1 | 2 | 3 if not steps[at].is_empty() => {
        tabs[at].click("Undo")
        dice = steps[at].pop() else panic("there's a step")
      }
      4 if dice != [Shape.cube(); 3] => {
        tabs[at].click("Cubes again")
        steps[at].push(replace(edit dice, [Shape.cube(); 3]))
        steps[1 - at].clear()
      }
      else => {
        tabs[at].click("Pat {die.label}'s {die.numbers[axis]}s flatter")
        steps[at].push(dice)
        steps[1 - at].clear()
        dice[Int(die)] = patted(dice[Int(die)], axis)
      }
    }

    wait(10ms)
    kept = json.decode<SavedShapes>(tabs[at].stored(:local, "shapes") else "\{}")
    for index, shape in shapes_in(kept) {
      for point, place in shape.points {
        expect (place - dice[index].points[point]).length() < 1e-9
      }
    }

    for index, tab in tabs { expect tab.is_disabled("Undo") == steps[index].is_empty() }
  }
}

test "a die that another tab reshapes clears all three arrows here" {
  set_time_limit(120s)
  (watcher, molder) = (open_tab("/"), open_tab("/"))
  wait(500ms)
  expect bouts(watcher).all(count => count > 400)
  molder.click("Pat Honey's 8s flatter")
  wait(10ms)
  expect bouts(watcher).all(count => count <= 50)
}

test "dents that can't be saved stay on the page, and are saved once there's room" {
  set_time_limit(120s)
  tab = open_tab("/")
  tab.set_frame_rate(4)
  tab.click("Pat Sky's 3s flatter")
  tab.set_storage_full(true)
  drag(tab, "Coral", top, 0.0, 70.0)
  expect tab.has_text(css("body"), "couldn't be saved")

  // Neither coming back to the tab nor hearing of another key brings back the older save.
  tab.hide()
  tab.show()
  tab.set_storage_full(false)
  tab.store(:local, "sound", "false")
  wait(100ms)
  expect covers(tab, "Coral", past_the_cube) and tab.is_enabled("Undo")

  drag(tab, "Honey", top, 0.0, 70.0)
  tab.reload()
  expect covers(tab, "Coral", past_the_cube) and covers(tab, "Honey", past_the_cube)
}

test "a saved cube that's been moved off its middle comes back fair" {
  set_time_limit(120s)
  tab = open_tab("/")
  tab.set_frame_rate(4)
  reload_with(tab, [Shape.cube().points.map(point => point + vec3(0.6, 0.0, 0.0))])
  wait(500ms)
  expect odds(tab, "coral").all(share => 25 <= share <= 42)
}

test "any molded die comes back exactly, and none whose putty was moved off center or resized" {
  set_time_limit(120s)
  var rng = random.new(1), shape = Shape.cube()
  for _ in 0..20 {
    spot = shape.points[rng.below(shape.points.size)]
    shape = thumbed(patted(shape, rng.below(3)), spot, random_vector(edit rng) * 0.3)
    (shift, scale) = (random_vector(edit rng) * 0.01, 1.0 + 0.01 * rng.normal())
    dice: List<List<Vector>> = [
      shape.points,
      shape.points.map(point => point + shift),
      shape.points.map(point => point * scale),
    ]

    loaded = shapes_in(json.decode<SavedShapes>(json.encode(SavedShapes { dice })))
    is_as_saved = loaded[0].value == shape
    expect is_as_saved and [1, 2].all(at => loaded[at].value.is_cube())
  }
}

// An arrow's three standard deviations take it for granted that no batch repeats another's luck.
test "each batch of copies has luck of its own" {
  set_time_limit(120s)
  tab = open_tab("/")
  tab.set_frame_rate(4)

  // After this long, each score stays told from the same side.
  wait(1s)
  var batches = List<List<Int>>(), last = scores(tab)
  for _ in 0..40 {
    while scores(tab) == last { wait(25ms) }
    now = scores(tab)
    batches.push([0, 1, 2].map(at => now[at].0 - last[at].0))
    last = now
  }

  // Of 50 bouts, a die wins 27.8 on average, with a variance of 12.3. Two batches give the same
  // three counts about once in 2,000 pairs.
  variance = batches.flat_map(wins => wins).sum(won => (F64(won) - 27.8).powi(2)) / 120.0
  expect variance.is_near(12.3, 4.5) and Set.of(batches).size >= 37
}

test "one pat starts every arrow and all the odds again, and the player's third record stands" {
  set_time_limit(240s)
  tab = open_tray()
  wait_for_the_copies(tab)
  for _ in 0..3 {
    tab.click("Toss")
    expect becomes_true(10s, () => tab.count(css(".tag")) == 3)
  }

  own = records(tab)[1]
  pat(tab, "Coral's 2s", 1)
  expect tab.texts(css(".score small")) == ["nothing counted"; 3]
  expect tab.texts(css(".odds span")) == ["–"; 9] and tab.is_visible("0 throws of copies")
  expect records(tab) == [no_throws[0], own, no_throws[2]] and own != no_throws[1]
}
