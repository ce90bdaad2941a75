import test_tabs { BrowserTab, css, open_tab, role, wait }
import ../helpers {
  beside, covers, drag, odds, past_the_cube, point_at, share_painted, top, top_edge,
}
import ../paint/sprite { sprite_of }
import ./handling { close_up }

with test_tabs

// Puts a finger on Coral's close-up, or moves it there, at a share of the way down its middle.
fn touch(tab: BrowserTab, finger: Int, down: F64, is_new: Bool = false) {
  target = role(:img, "The Coral die")
  size = tab.bounding_box(target).width
  if is_new {
    tab.finger_down(target, size / 2.0, size * down, finger: finger)
  } else {
    tab.finger_move(target, size / 2.0, size * down, finger: finger)
  }
}

test "two fingers squeeze the faces that lie between them, as one step" {
  tab = open_tab("/")
  touch(tab, 1, 0.2, is_new: true)
  touch(tab, 2, 0.8, is_new: true)
  touch(tab, 1, 0.4)
  touch(tab, 2, 0.6)
  tab.finger_up(finger: 1)

  // The finger that's left behind does nothing.
  touch(tab, 2, 0.9)
  tab.finger_up(finger: 2)
  wait(200ms)
  expect odds(tab, "coral") == [0, 0, 100]
  tab.click("Undo")
  expect tab.is_disabled("Cubes again") and tab.is_disabled("Undo")
}

test "a touch that's canceled keeps what it had molded, and the next one works" {
  tab = open_tab("/")
  touch(tab, 1, 0.33, is_new: true)
  touch(tab, 1, 0.58)
  tab.cancel_touch()
  expect covers(tab, "Coral", past_the_cube)
  tab.click("Cubes again")
  drag(tab, "Coral", top, 0.0, 70.0)
  expect covers(tab, "Coral", past_the_cube)
}

test "the keys turn a die and pinch the face that's in front" {
  tab = open_tab("/")
  tab.focus(css(".sky .bench"))
  for key in ["right", "right", "right", "right", "up", "up", "up"] { tab.press(key) }
  expect tab.is_disabled("Undo") and tab.texts(css(".cue text")) == ["slab"]
  for _ in 0..4 { tab.press("enter") }
  wait(300ms)
  expect odds(tab, "sky")[1] > 80
  for _ in 0..8 { tab.press("shift+enter") }
  wait(300ms)
  expect odds(tab, "sky")[1] < 10
}

test "a die wobbles after a pat, unless motion is unwanted" {
  set_time_limit(120s)
  is_reduced = each(false, true)
  tab = open_tab("/")
  tab.set_reduced_motion(is_reduced)
  tab.click("Pat Coral's 9s flatter")
  before = width_of_coral(tab)
  wait(70ms)
  expect (width_of_coral(tab) > before) == not is_reduced
  wait(1500ms)
  expect width_of_coral(tab) == before
}

fn width_of_coral(tab: BrowserTab) -> Int {
  List.filled_by(12, step => 58.0 + 2.0 * F64(step)).count(x => covers(tab, "Coral", (x, 145.0)))
}

test "a pinch that only slides across a face leaves the die as it was" {
  tab = open_tab("/")
  drag(tab, "Coral", top, 40.0, 0.0)
  expect tab.is_disabled("Cubes again") and tab.is_disabled("Undo")
}

test "a die's close-up is turned the way that a grip takes it to be" {
  set_time_limit(120s)
  tab = open_tab("/")
  sprite = sprite_of(:honey, Shape.cube().points.map(point => first_turn.rotate(point)), close_up)
  expect share_painted(tab, role(:img, "The Honey die"), picture_size, sprite) > 0.9
}

test "the word at the pointer changes with the tool" {
  tab = open_tab("/")
  point_at(tab, "Sky", top)
  tab.press_in("Thumb", "enter")
  expect tab.texts(css(".cue text")) == ["dent"]
}

// The cue's word, and where its arrow is and points.
fn cue_of(tab: BrowserTab) -> (Text, Text?)? {
  word = try tab.texts(css(".cue text")).first()
  (word, tab.attribute(css(".cue path"), "transform"))
}

test "a resting pointer's cue is what a fresh look would give, whatever has changed under it" {
  set_time_limit(120s)
  tab = open_tab("/")
  tab.set_frame_rate(4)
  drag(tab, "Sky", top, 0.0, 70.0)
  for button in ["Undo", "Thumb", "Pat Sky's 3s flatter", "Pinch", "Cubes again"] {
    // Only a slab reaches the first of these spots.
    spot = if button == "Undo" { past_the_cube } else { top_edge }
    tab.focus(button)
    point_at(tab, "Sky", spot)
    tab.press("enter")
    resting = cue_of(tab)
    point_at(tab, "Sky", beside)
    point_at(tab, "Sky", spot)
    expect resting == cue_of(tab)
    expect (resting is none) == (button == "Undo")
  }
}
