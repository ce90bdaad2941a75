import random
import test_tabs { BrowserTab, becomes_true, css, open_tab, role, wait }
import vectors { vec3 }
import ../helpers {
  bouts, drag, fling, no_throws, open_tray, point_in_tray, records, reload_with, share_painted, top,
}
import ../paint/camera { Spot }
import ../paint/numerals { distance_to_numeral }
import ../paint/sprite { sprite_of }
import ../physics/tray { Event, Tray }
import ../putty/mesh { mesh }
import ../putty/molding { patted, thumbed }
import ../putty/shape { Shape }

with test_tabs

// The reasons are looked for in the status, which is what a screen reader announces.
fn reasons(tab: BrowserTab) -> List<Text> { tab.texts(css(".results[role=status] .reason")) }

fn expect_reasons_to_match_tags(tab: BrowserTab) {
  cocked = Die.all.filter(die => tab.count(css(".tag.cocked.{die.name}")) == 1)
  expect reasons(tab).map(reason => Text(reason.cut(' ').0)) == cocked.map(die => Text(die.label))
}

// The numbers that the dice show once they've settled. A cocked die's is none.
fn settle(tab: BrowserTab) -> List<Int?> {
  expect becomes_true(10s, () => {
    expect_reasons_to_match_tags(tab)
    tab.count(css(".tag")) == 3
  })

  tab.texts(css(".tag")).map(text => text.to_int())
}

test "each toss is scored by the numbers that the dice show" {
  set_time_limit(120s)
  tab = open_tray()
  names = ["Coral", "Honey", "Sky"]
  var wins = [0; 3], losses = [0; 3]
  for _ in 0..5 {
    tab.click("Toss")
    expect tab.count(css(".tag")) == 0
    shown = settle(tab)
    for at in 0..3 {
      next = (at + 1) % 3
      var bout = "doesn't count"
      if (shown[at], shown[next]) is (some(ours), some(theirs)) {
        expect [[2, 4, 9], [1, 6, 8], [3, 5, 7]][at].has(ours)
        if ours > theirs { wins[at] += 1 } else { losses[at] += 1 }
        bout = "{names[if ours > theirs { at } else { next }]} wins"
      }

      expect tab.texts(css(".results small"))[at] == bout
      expect records(tab)[at] == "{names[at]} {wins[at]}–{losses[at]} {names[next]}"
    }
  }

  expect wins.sum() + losses.sum() >= 9 and tab.is_disabled("Cubes again")
}

test "a die is drawn under its tag, in its own color" {
  set_time_limit(120s)
  tab = open_tray()
  tab.click("Toss")
  _ = settle(tab)
  (tray, tag) = (tab.bounding_box(css(".tray")), tab.bounding_box(css(".tag.sky")))
  (x, y) = (tag.x + tag.width / 2.0 - tray.x, tag.y + tag.height / 2.0 - tray.y)

  // One spot might fall on the numeral, so this tries a few.
  under = y + 0.15 * tray.height
  colors = [-14.0, 0.0, 14.0].map(right => tab.color_at(css(".tray canvas"), x + right, under))
  expect colors.any(color => color.b > 150 and color.b > color.r + 80)
}

// Reads the canvas, to find the numeral on top of the cube that's under a die's tag.
fn numeral_under_tag(tab: BrowserTab, die: Die) -> Int {
  (tray, tag) = (tab.bounding_box(css(".tray")), tab.bounding_box(css(".tag.{die.name}")))
  scale = tray.width / scene_width
  center = vec2(tag.x + tag.width / 2.0 - tray.x, tag.y + tag.height / 2.0 - tray.y) / scale
  ray = overview.ray_through(center + vec2(0.0, 0.13 * scene_height))
  middle = ray.at(ray.intersect_plane(floor.normal, floor.normal) else panic("it looks down"))

  var samples = List<(Spot, Bool)>()
  for at in 0..81 {
    place = vec2(F64(at % 9 - 4), F64(at / 9 - 4)) * 0.13
    spot = overview.project(middle + vec3(place.x, place.y, 1.0))
    color = tab.color_at(css(".tray canvas"), spot.x * scale, spot.y * scale)
    samples.push((place, min(color.r, color.b) > 190 or max(color.r, color.b) < 130))
  }

  // The die may be turned any way, so each numeral gets its best fit of 120.
  List
      .filled_by(9, at => at + 1)
      .max_by(
        number => List.filled_by(120, step => fit(samples, number, 3.0 * F64(step))).max() else 0
      )
    else panic("there are nine")
}

// How many samples have ink just where a numeral would, if it were turned by this many degrees.
fn fit(samples: [(Spot, Bool)], number: Int, degrees: F64) -> Int {
  (sine, cosine) = (degrees.to_radians().sin(), degrees.to_radians().cos())
  samples.count(((place, is_ink)) => {
    (across, up) = (place.x * cosine + place.y * sine, place.y * cosine - place.x * sine)
    (distance_to_numeral(number, across, up) < 0.085) == is_ink
  })
}

test "the numeral that's painted on top of each die is the one on its tag" {
  set_time_limit(120s)
  tab = open_tray()
  for _ in 0..3 {
    tab.click("Toss")
    shown = settle(tab)
    expect shown == Die.all.map(die => some(numeral_under_tag(tab, die)))
  }
}

test "each die in the tray is drawn with its own shape" {
  set_time_limit(120s)
  var shapes = [Shape.cube(); 3]
  for axis, edit shape in shapes {
    for _ in 0..6 { shape = patted(shape, axis) }
  }

  // Nothing is random about the drop that follows a reload, so this can work out how it ends.
  tab = open_tray()
  reload_with(tab, shapes.map(shape => shape.points))
  wait(4s)
  var tray = Tray(shapes.map(shape => Frozen.of(shape))), events = List<Event>()
  while tray.is_moving() { tray.advance(edit events) }

  for die in Die.all {
    points = shapes[Int(die)].points.map(point => tray.pieces[Int(die)].body.to_world(point))
    expect share_painted(tab, css(".tray canvas"), scene_width, sprite_of(die, points, overview))
      > 0.9
  }
}

test "slabs in the tray show their broad faces, until they're molded again" {
  set_time_limit(120s)
  tab = open_tray()
  for die in ["Coral", "Honey", "Sky"] { drag(tab, die, top, 0.0, 70.0) }
  tab.click("Toss")
  shown = settle(tab)
  for at, number in [9, 8, 7] { expect shown[at] is none or shown[at] == number }
  expect shown.any(number => number is not none)
  tab.click("Cubes again")
  wait(100ms)
  expect records(tab) == no_throws and tab.count(css(".tag")) == 0
}

test "a hurl dents the dice and clears the tallies, and one Undo mends them" {
  set_time_limit(120s)
  tab = open_tray()
  wait(1s)
  tab.click("Hurl")
  wait(700ms)
  expect tab.has_text(css(".news"), "dented") and bouts(tab).all(count => count < 700)
  _ = settle(tab)
  tab.click("Undo")
  wait(100ms)
  expect tab.is_disabled("Cubes again") and records(tab) == no_throws
}

test "a gentle fling counts and leaves no dent, and a hard one dents" {
  set_time_limit(120s)
  tab = open_tray()
  fling(tab, 8)
  _ = settle(tab)
  expect records(tab) != no_throws and tab.is_disabled("Cubes again")
  fling(tab, 2)
  _ = settle(tab)
  expect tab.is_enabled("Cubes again")
}

test "dice that are held, or dropped by a touch that's canceled, aren't counted" {
  set_time_limit(120s)
  tab = open_tray()
  tab.finger_down(role(:img, "The tray"), 200.0, 200.0)
  tab.finger_move(role(:img, "The tray"), 260.0, 200.0)
  wait(2s)
  expect tab.count(css(".tray.held")) == 1
  tab.cancel_touch()
  wait(3s)
  expect records(tab) == no_throws and tab.count(css(".tag, .tray.held")) == 0
}

test "molding a die in mid-throw spoils the throw" {
  set_time_limit(120s)
  tab = open_tray()
  tab.click("Toss")
  wait(500ms)
  tab.click("Pat Sky's 3s flatter")
  wait(4s)
  expect tab.is_visible("A die was reshaped in mid-throw, so that one didn't count.")
  expect records(tab) == no_throws and tab.count(css(".tag")) == 0
}

test "tossing again before the dice settle counts just the second throw" {
  set_time_limit(120s)
  tab = open_tray()
  tab.click("Toss")
  wait(500ms)
  tab.double_click("Toss")
  _ = settle(tab)
  wait(1s)
  expect records(tab).all(record => not record.contains("2") and not record.contains("1–1"))
}

test "the sound can be turned off, and stays off" {
  tab = open_tray()
  expect tab.attribute("Sound", "aria-pressed") == "true"
  tab.click("Sound")
  tab.reload()
  expect tab.attribute("Sound", "aria-pressed") == "false"
}

// Checks the page's word on the last throw, and returns the records that this throw alone makes.
fn check_bouts(tab: BrowserTab, shown: [Int?]) -> List<Text> {
  Die.all.map(die => {
    rival = die.next()
    (bout, record) = match (shown[Int(die)], shown[Int(rival)]) {
      (some(ours), some(theirs)) if ours > theirs => ("{die.label} wins", "1–0")
      (some(_), some(_)) => ("{rival.label} wins", "0–1")
      else => ("doesn't count", "0–0")
    }

    expect tab.texts(css(".results small"))[Int(die)] == bout
    "{die.label} {record} {rival.label}"
  })
}

// This die is cocked more often than not, in one of the hollows at its corners.
fn hollowed() -> Shape {
  corner = vec3(0.87, 0.87, 0.87)
  thumbed(thumbed(Shape.cube(), corner, corner * -0.6), -corner, corner * 0.6)
}

test "a cocked die is tagged so, with a reason, and neither of its bouts counts" {
  set_time_limit(120s)
  tab = open_tray()
  for _ in 0..8 {
    reload_with(tab, [mesh.cube, hollowed().points, mesh.cube])
    tab.click("Toss")
    shown = settle(tab)
    expect records(tab) == check_bouts(tab, shown)
    if shown[1] is none { break }
  }

  expect tab.texts(css(".tag.honey.cocked")) == ["cocked"]
  expect reasons(tab) == ["Honey is cocked: no face is clearly down."]
}

test "the reasons show beside the news of dents, and go when the tags do" {
  set_time_limit(120s)
  tab = open_tray()
  for _ in 0..8 {
    reload_with(tab, [hollowed().points; 3])
    tab.click("Hurl")
    if settle(tab).has(none) { break }
  }

  expect not reasons(tab).is_empty() and tab.has_text(css(".news"), "dented")
  if each(true, false) {
    point_in_tray(tab, 0.5)
    tab.pointer_down()
  } else {
    tab.click("Pat Sky's 3s flatter")
    wait(200ms)
  }

  expect tab.count(css(".tag")) == 0 and reasons(tab) == []
}

test "a throw that dents the dice clears the throws before it, and is counted itself" {
  set_time_limit(120s)
  tab = open_tray()
  tab.click("Toss")
  _ = settle(tab)
  expect records(tab) != no_throws
  tab.click("Hurl")
  shown = settle(tab)
  expect tab.has_text(css(".news"), "All three were dented")
  expect records(tab) == check_bouts(tab, shown) and records(tab) != no_throws
}

test "a tap on the tray just after Toss leaves no dent" {
  set_time_limit(120s)
  tab = open_tray()
  tab.click("Toss")
  wait(250ms)
  point_in_tray(tab, 0.7)
  tab.pointer_down()
  tab.pointer_up()
  _ = settle(tab)
  expect tab.is_disabled("Cubes again")
}

test "a pointer that doesn't move dents nothing, whatever the dice were doing" {
  set_time_limit(120s)
  tab = open_tab("/")
  tab.set_frame_rate(10)
  var rng = random.new(1)

  // The buttons take 350 ms to gather the dice, and a toss is in the air for a while after that.
  for (button, delay) in [("Hurl", 0ms), ("Hurl", 300ms), ("Toss", 100ms), ("Toss", 600ms)] {
    tab.click(button)
    wait(delay)
    point_in_tray(tab, 0.5 + 0.5 * rng.float())
    tab.pointer_down()
    wait(30ms * rng.below(3))
    tab.pointer_up()
    _ = settle(tab)
    expect tab.is_disabled("Cubes again")
  }
}

// Holds the dice for a second, carries them steadily over half the tray, lets go and waits for them
// to land. The page hears of the pointer this many times on the way.
fn carry(tab: BrowserTab, time: Duration, moves: Int, from: F64 = 0.2, to: F64 = 0.7) {
  point_in_tray(tab, from, down: 0.55)
  tab.pointer_down()
  wait(1s)
  for move in 1..=moves {
    wait(time / moves)
    point_in_tray(tab, from + (to - from) * F64(move) / F64(moves), down: 0.55)
  }

  tab.pointer_up()
  expect becomes_true(60s, () => tab.count(css(".tag")) == 3)
}

test "on a slow device a carry of 0.4 seconds dents nothing, and at full speed one of 0.15 does" {
  set_time_limit(240s)
  tab = open_tab("/")
  tab.set_frame_rate(10)
  for _ in 0..4 {
    before = records(tab)
    carry(tab, 400ms, 4)
    expect tab.is_disabled("Undo") and records(tab) != before
  }

  tab.set_frame_rate(60)
  carry(tab, 150ms, 9)
  expect tab.has_text(css(".news"), "dented")
}

test "whether a fling dents depends on the hand, and not on the frames or how often it's heard" {
  set_time_limit(480s)
  tab = open_tab("/")
  var rng = random.new(1)
  for _ in 0..10 {
    tab.set_frame_rate(2 + rng.below(20))
    (near, far) = (0.1 + 0.1 * rng.float(), 0.6)
    (from, to) = if rng.below(2) == 0 { (near, far) } else { (1.0 - near, 1.0 - far) }
    carry(tab, 10ms * (40 + rng.below(30)), 1 + rng.below(12), from: from, to: to)
    expect tab.is_disabled("Undo")
  }

  for _ in 0..3 {
    tab.set_frame_rate(2 + rng.below(20))
    carry(tab, 100ms, 3 + rng.below(6))
    expect tab.has_text(css(".news"), "dented")
  }
}

const the_tray = css(".tray canvas")

// The window is tall, so that a finger has room above and below the tray.
fn open_on_phone() -> BrowserTab {
  tab = open_tray()
  tab.resize(390, 1400)
  tab
}

fn toss(tab: BrowserTab) {
  tab.click("Toss")
  _ = settle(tab)
}

// Puts a finger on the tray at these shares of its width and height, and takes it through `moves`.
// Each is some pixels to the right and down, and how long that takes. This returns how far down the
// page scrolled.
fn swipe(tab: BrowserTab, from: (F64, F64), moves: [(F64, F64, Duration)]) -> F64 {
  size = tab.bounding_box(the_tray)
  var x = size.width * from.0, y = size.height * from.1
  tab.finger_down(the_tray, x, y)
  first_top = tab.bounding_box(the_tray).y
  for (right, down, time) in moves {
    for _ in 0..4 {
      wait(time / 4)
      (x, y) = (x + right / 4.0, y + down / 4.0)
      tab.finger_move(the_tray, x, y + first_top - tab.bounding_box(the_tray).y)
    }
  }

  tab.finger_up()
  first_top - tab.bounding_box(the_tray).y
}

// The tags, the records and the words about the last throw.
fn last_throw(tab: BrowserTab) -> List<Text> { tab.texts(css(".tag, .results")) }

test "a swipe up or down the tray scrolls the page, and a throw that's rolling still counts" {
  set_time_limit(240s)
  tab = open_on_phone()
  for _ in 0..3 { toss(tab) }
  before = last_throw(tab)
  for (start, down, time) in [(0.9, -200.0, 100ms), (0.3, 200.0, 100ms), (0.9, -200.0, 2s)] {
    scrolled = swipe(tab, (0.5, start), [(0.0, down, time)])
    wait(3s)
    expect tab.is_disabled("Undo") and tab.is_disabled("Cubes again") and last_throw(tab) == before
    expect scrolled.is_near(-down, 50.0)
  }

  // The dice take 350 ms to be gathered, and then roll.
  for delay in [100ms, 600ms] {
    tab.click("Clear my throws")
    tab.click("Toss")
    wait(delay)
    expect swipe(tab, (0.5, 0.9), [(0.0, -200.0, 100ms)]) > 150.0
    shown = settle(tab)
    wait(3s)
    expect records(tab) == check_bouts(tab, shown) and records(tab) != no_throws
  }
}

test "a tap, a finger that sets off sideways and a mouse that goes straight up all throw" {
  set_time_limit(240s)
  tab = open_on_phone()
  expect swipe(tab, (0.5, 0.5), []) == 0.0
  _ = settle(tab)
  expect records(tab) != no_throws and tab.is_disabled("Undo")

  before = records(tab)
  expect swipe(tab, (0.2, 0.8), [(40.0, 0.0, 200ms), (0.0, -150.0, 1s)]) == 0.0
  _ = settle(tab)
  expect records(tab) != before and tab.is_disabled("Undo")

  tab.click("Clear my throws")
  point_in_tray(tab, 0.5, down: 0.9)
  tab.pointer_down()
  wait(400ms)
  point_in_tray(tab, 0.5, down: 0.4)
  tab.pointer_up()
  _ = settle(tab)
  expect records(tab) != no_throws

  expect swipe(tab, (0.2, 0.55), [(tab.bounding_box(the_tray).width / 2.0, 0.0, 100ms)]) == 0.0
  _ = settle(tab)
  expect tab.has_text(css(".news"), "dented")
}

test "a finger that sets off more up or down than sideways changes nothing, whatever it does next" {
  set_time_limit(240s)
  tab = open_on_phone()
  toss(tab)
  before = last_throw(tab)
  var rng = random.new(1)
  for _ in 0..8 {
    // Each swipe up is followed by one down, which keeps the tray in sight.
    distance = 60.0 + 90.0 * rng.float()
    for down in [-distance, distance] {
      right = down * (1.5 * rng.float() - 0.75)
      tremble = (6.0 * rng.float() - 3.0, 0.0, 400ms * rng.below(3))
      setting_off = (right, down, 20ms * (1 + rng.below(20)))
      turn = (240.0 * rng.float() - 120.0 - right, 0.0, 20ms * (1 + rng.below(5)))
      from = (0.4 + 0.2 * rng.float(), 0.3 + 0.6 * rng.float())
      scrolled = swipe(tab, from, [tremble, setting_off, turn])
      wait(200ms)
      expect last_throw(tab) == before and tab.is_disabled("Undo") and scrolled * down < 0.0
    }
  }
}
