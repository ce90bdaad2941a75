import test_tabs { css, open_tab, role, wait }
import vectors { vec3 }
import ./helpers {
  beside, bouts, covers, drag, odds, past_the_cube, point_at, reload_with, scores, top, top_edge,
  verdict, wait_for_the_copies,
}
import ./putty/molding { pinched }
import ./putty/shape { Shape }

with test_tabs

test "each die is drawn in its own color" {
  tab = open_tab("/")
  coral = tab.color_at(role(:img, "The Coral die"), 120.0, 125.0)
  sky = tab.color_at(role(:img, "The Sky die"), 120.0, 125.0)
  expect coral.r > coral.b + 80 and sky.b > sky.r + 80
  expect tab.color_at(role(:img, "The Honey die"), 5.0, 5.0).a == 0
}

test "as cubes, each die beats the next about five times in nine" {
  set_time_limit(120s)
  tab = open_tab("/")
  expect verdict(tab) == "Too soon to say" and tab.count(css(".arrow.unsure")) == 3
  wait_for_the_copies(tab)
  expect verdict(tab) == "The circle holds"
  expect tab.texts(css(".score span"))
    == ["Coral beats Honey", "Honey beats Sky", "Sky beats Coral"]
  expect tab.count(css(".arrow.unsure, .arrow.backward")) == 0
  for at, (wins, losses) in scores(tab) {
    share = 100.0 * F64(wins) / F64(wins + losses)
    expect share.is_near(55.6, 2.5) and 3950 <= wins + losses <= 4000
    expect tab.texts(css(".score strong"))[at] == "{share.round().to_fixed(0)}%"
  }
}

test "a slab that always shows 9 turns Sky's arrow around, and beats both" {
  tab = open_tab("/")
  drag(tab, "Coral", top, 0.0, 70.0)
  expect covers(tab, "Coral", past_the_cube)
  wait(500ms)
  expect verdict(tab) == "Coral beats both"
  expect tab.texts(css(".after-sky span")) == ["Coral beats Sky"]
  expect tab.texts(css(".after-sky strong")) == ["100%"]
  expect tab.count(css(".arrow.coral.backward")) == 1 and tab.count(css(".arrow.backward")) == 1
}

test "a pinch clears all three arrows" {
  tab = open_tab("/")
  wait(500ms)
  before = bouts(tab)
  drag(tab, "Honey", top, 0.0, 20.0)
  expect before.all(count => count > 400)
  expect bouts(tab).all(count => count <= 50)
}

test "clicking or turning a die clears nothing" {
  tab = open_tab("/")
  wait(500ms)
  drag(tab, "Honey", top, 1.0, 1.0)
  expect covers(tab, "Honey", (78.0, 145.0))
  drag(tab, "Honey", beside, 53.0, 0.0)
  expect not covers(tab, "Honey", (78.0, 145.0))
  expect bouts(tab).all(count => count > 400) and tab.is_disabled("Undo")
}

test "the pointer says what a push would make" {
  tab = open_tab("/")
  point_at(tab, "Sky", top)
  expect tab.texts(css(".cue text")) == ["slab"]
  point_at(tab, "Sky", top_edge)
  expect tab.texts(css(".cue text")) == ["wedge"]
  point_at(tab, "Sky", beside)
  expect tab.count(css(".cue")) == 0
}

test "the thumb pulls a lump, and Undo takes back the whole drag" {
  tab = open_tab("/")
  tab.click("Thumb")
  drag(tab, "Sky", top, 0.0, -60.0)
  expect covers(tab, "Sky", (145.0, 58.0)) and not covers(tab, "Sky", (185.0, 58.0))
  wait(300ms)
  tab.click("Undo")
  expect not covers(tab, "Sky", (145.0, 58.0)) and bouts(tab)[1] <= 50
  expect tab.is_disabled("Undo") and tab.is_disabled("Cubes again")
}

test "starting over clears all three arrows, and can be undone" {
  tab = open_tab("/")
  drag(tab, "Coral", top, 0.0, 70.0)
  wait(500ms)
  tab.click("Cubes again")
  expect not covers(tab, "Coral", past_the_cube)
  expect bouts(tab).all(count => count <= 50)
  tab.click("Undo")
  expect covers(tab, "Coral", past_the_cube)
}

test "a drag lets go of a die that's reshaped under it" {
  tab = open_tab("/")
  point_at(tab, "Coral", top)
  tab.pointer_down()
  point_at(tab, "Coral", (145.0, 130.0))
  tab.press_in("Undo", "enter")
  point_at(tab, "Coral", (145.0, 160.0))
  tab.pointer_up()
  expect tab.is_disabled("Cubes again")
}

test "patting a number flatter makes it come up more, on that die alone" {
  set_time_limit(120s)
  tab = open_tab("/")
  expect tab.texts(css(".odds b")) == ["2", "4", "9", "1", "6", "8", "3", "5", "7"]
  for _ in 0..5 { tab.click("Pat Honey's 6s flatter") }
  wait(1s)
  expect 49 <= odds(tab, "honey")[1] <= 57 and 99 <= odds(tab, "honey").sum() <= 101
  expect (odds(tab, "coral") + odds(tab, "sky")).all(share => 28 <= share <= 39)
}

test "cocked throws are reported, and are left out of the odds and the arrows" {
  set_time_limit(120s)
  tab = open_tab("/")
  expect tab.texts(css(".seat.sky h3")) == ["Sky"]
  tab.click("Thumb")

  // Pressing in the nearest corner leaves a hollow to rest on, which is no face at all.
  drag(tab, "Sky", (154.0, 136.0), 0.0, 50.0)
  wait_for_the_copies(tab)
  heading = tab.texts(css(".seat.sky h3"))[0]
  cocked = heading.replace("Sky · ", "").replace("% cocked", "").to_float()
    else panic("nothing is said to be cocked")
  expect cocked > 10.0 and 99 <= odds(tab, "sky").sum() <= 101
  expect F64(bouts(tab)[1]).is_near(40.0 * (100.0 - cocked), 30.0) and bouts(tab)[0] > 3950
}

test "the dice keep their dents after a reload" {
  tab = open_tab("/")
  drag(tab, "Coral", top, 0.0, 70.0)
  wait(300ms)
  tab.reload()
  wait(200ms)
  expect covers(tab, "Coral", past_the_cube) and not covers(tab, "Honey", past_the_cube)
  expect odds(tab, "coral") == [0, 0, 100]
}

test "saved shapes that aren't sound come back as cubes" {
  tab = open_tab("/")
  tab.store(:local, "shapes", each(`{"dice":[[{"x":1,"y":2,"z":3}],[]]}`, "not even JSON"))
  tab.reload()
  expect covers(tab, "Coral", top) and tab.is_disabled("Cubes again")
}

test "a saved die that's inside out comes back as a cube, and the others keep their shapes" {
  set_time_limit(120s)
  up = vec3(0.0, 0.0, 1.0)
  slab = pinched(Shape.cube(), :top, up, 0.65).points
  tab = open_tab("/")
  reload_with(tab, [slab, slab.map(point => -point), slab])
  expect ["Coral", "Honey", "Sky"].map(die => covers(tab, die, past_the_cube))
    == [true, false, true]
}

test "an arrow is dotted for as long as luck could explain its lead, even to the end" {
  set_time_limit(120s)
  tab = open_tab("/")
  tab.set_frame_rate(10)

  // A Honey that shows 1 a quarter of the time is an even match for Coral.
  for _ in 0..4 { tab.click("Pat Honey's 8s flatter") }
  for _ in 0..20 {
    wait(200ms)
    for at, (wins, losses) in scores(tab) {
      is_luck = F64(wins - losses) <= 3.0 * F64(wins + losses).sqrt()
      expect tab.count(css("svg > g:nth-child({at + 1}) .arrow.unsure"))
        == if is_luck { 1 } else { 0 }
      expect tab.texts(css(".score span"))[at].contains("≈") == is_luck
    }
  }

  wait_for_the_copies(tab)
  expect verdict(tab) == "Too close to call" and tab.count(css(".arrow.unsure")) == 1
}

test "the page fits a phone, and no score covers a die's odds" {
  set_time_limit(120s)
  tab = open_tab("/")
  tab.resize(each(360, 600, 1000), 800)
  drag(tab, "Honey", top, 0.0, 70.0)
  wait(300ms)
  expect not tab.overflows_horizontally(css("html"))
  for score in tab.bounding_boxes(css(".score, .verdict h2")) {
    expect not tab.bounding_boxes(css(".odds button")).any(button => button.overlaps(score))
  }
}

test "on the narrowest phones the buttons show whole, and the lowest score is clear of the odds" {
  set_time_limit(120s)
  tab = open_tab("/")
  tab.set_frame_rate(4)
  wait_for_the_copies(tab)
  expect tab.texts(css(".after-honey span")) == ["Honey beats Sky"]
  for width in [320, 340, 359, 360] {
    tab.resize(width, 800)
    expect not tab.overflows_horizontally(css("html"))
    for label in ["Cubes again", "Clear my throws"] {
      button = tab.bounding_box(label)
      expect button.x >= 0.0 and button.x + button.width <= F64(width)
      expect not tab.overflows_horizontally(label)
    }

    words = tab.bounding_box(css(".after-honey span"))
    (left, right) = (tab.bounding_box(css(".sky .odds")), tab.bounding_box(css(".honey .odds")))
    expect words.x - (left.x + left.width) >= 4.0 and right.x - (words.x + words.width) >= 4.0
  }
}

test "the page survives being used at random" {
  set_time_limit(120s)
  tab = open_tab("/")
  tab.set_frame_rate(4)
  expect tab.run_random_steps(30) succeeds
}

test "a slab that always shows 1 loses to both, while the third arrow is still unsure" {
  set_time_limit(120s)
  tab = open_tab("/")
  tab.set_frame_rate(10)

  // One pat makes Coral about an even match for Sky.
  tab.click("Pat Coral's 9s flatter")
  for _ in 0..20 { tab.click("Pat Honey's 1s flatter") }
  wait(200ms)
  expect verdict(tab) == "Honey loses to both"
  expect tab.texts(css(".score span"))[..2] == ["Coral beats Honey", "Sky beats Honey"]
  expect tab.texts(css(".after-sky span"))[0].contains("≈") and tab.count(css(".arrow.unsure")) == 1
}

test "the circle can be made to run backward" {
  set_time_limit(120s)
  tab = open_tab("/")
  tab.set_frame_rate(10)
  pats = [
    ("Coral's 4s", 20), ("Honey's 1s", 8), ("Honey's 6s", 10), ("Sky's 3s", 10), ("Sky's 7s", 8),
  ]
  for (faces, count) in pats {
    for _ in 0..count { tab.click("Pat {faces} flatter") }
  }

  wait(1s)
  expect verdict(tab) == "The circle runs backward" and tab.count(css(".arrow.backward")) == 3
  expect tab.texts(css(".score span"))
    == ["Honey beats Coral", "Sky beats Honey", "Coral beats Sky"]
}

test "each arrow's head is nearer the die that loses" {
  set_time_limit(120s)
  tab = open_tab("/")
  drag(tab, "Coral", top, 0.0, 70.0)
  wait(2s)
  [to_honey, to_sky, back_to_sky] =
    tab.bounding_boxes(css(".arrow .head")) else panic("there are three")
  shafts = tab.bounding_boxes(css(".arrow .shaft"))
  expect to_honey.y > shafts[0].y + 40.0 and to_sky.x < shafts[1].x
  expect back_to_sky.y > shafts[2].y + 40.0 and back_to_sky.x < to_sky.x < to_honey.x
}

// In 4,000 tosses of these dice, Coral wins 52% of its bouts with Honey, and Sky 64% with Coral.
test "after three pats on Coral's 2s, no solid arrow points against the tray" {
  set_time_limit(120s)
  tab = open_tab("/")
  tab.set_frame_rate(10)
  for _ in 0..3 { tab.click("Pat Coral's 2s flatter") }
  wait_for_the_copies(tab)
  [coral_and_honey, _, sky_and_coral] = tab.texts(css(".score span")) else panic("there are three")
  expect coral_and_honey != "Honey beats Coral" and sky_and_coral == "Sky beats Coral"
  (wins, losses) = scores(tab)[2]
  expect (100.0 * F64(wins) / F64(wins + losses)).is_near(64.0, 3.0)
  expect tab.is_visible("0 of 5 solved")
}
