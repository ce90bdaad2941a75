// Steps and questions that the page's tests share.
import json
import random { Rng }
import test_tabs { BrowserTab, becomes_true, css, open_tab, role, wait }
import ./paint/sprite { Sprite }
import ./physics/body { random_vector }
import ./putty/mesh { Vector }
import ./putty/molding { knocked, patted }
import ./putty/shape { Shape }
import ./rules/game { Shapes }

pub fn verdict(tab: BrowserTab) -> Text { tab.texts(css(".verdict h2")).join("") }

pub fn wait_for_the_copies(tab: BrowserTab) {
  expect becomes_true(20s, () => tab.is_visible("4,000 throws of copies"))
}

// The wins and losses under each arrow, clockwise from Coral's.
pub fn scores(tab: BrowserTab) -> List<(Int, Int)> {
  tab.texts(css(".score small")).map(text => {
    (wins, losses) = text.replace(",", "").cut_text(" to ")
    (wins.to_int() else 0, (losses else "").to_int() else 0)
  })
}

// A spot in a die's close-up is given as if that were 290 pixels wide. These are the middle and the
// right-hand edge of the top face, and a spot beside the die.
pub const top = (145.0, 95.0)
pub const top_edge = (195.0, 92.0)
pub const beside = (30.0, 145.0)

// A slab spreads over this spot, and a cube doesn't reach it.
pub const past_the_cube = (60.0, 145.0)

pub fn point_at(tab: BrowserTab, die: Str, spot: (F64, F64)) {
  target = role(:img, "The {die} die")
  scale = tab.bounding_box(target).width / 290.0
  tab.point_at(target, spot.0 * scale, spot.1 * scale)
}

pub fn drag(tab: BrowserTab, die: Str, from: (F64, F64), right: F64, down: F64) {
  point_at(tab, die, from)
  tab.pointer_down()
  point_at(tab, die, (from.0 + right / 2.0, from.1 + down / 2.0))
  point_at(tab, die, (from.0 + right, from.1 + down))
  tab.pointer_up()
}

pub fn covers(tab: BrowserTab, die: Str, spot: (F64, F64)) -> Bool {
  target = role(:img, "The {die} die")
  scale = tab.bounding_box(target).width / 290.0
  tab.color_at(target, spot.0 * scale, spot.1 * scale).a > 0
}

pub fn bouts(tab: BrowserTab) -> List<Int> { scores(tab).map(((wins, losses)) => wins + losses) }

pub fn odds(tab: BrowserTab, die: Str) -> List<Int> {
  tab.texts(css(".seat.{die} .odds span")).map(text => text.replace("%", "").to_int() else -1)
}

// Reloads the page as if it had saved dice with these points.
pub fn reload_with(tab: BrowserTab, dice: [List<Vector>]) {
  tab.store(:local, "shapes", "\{\"dice\":{json.encode(dice.list())}}")
  tab.reload()
}

// The share of a sprite that a canvas agrees with, going by a sample of its pixels. The sprite was
// painted for a picture that's `width` wide.
pub fn share_painted(tab: BrowserTab, canvas: Str, width: F64, sprite: Sprite) -> F64 {
  scale = tab.bounding_box(canvas).width / width
  var tried = 0.0, matched = 0.0
  for y in 0..sprite.height by 9 {
    for x in 0..sprite.width by 9 {
      at = 4 * (y * sprite.width + x)
      if sprite.pixels[at + 3] == 0 { continue }
      color = tab.color_at(canvas, F64(sprite.left + x) * scale, F64(sprite.top + y) * scale)
      parts = [(color.r, 0), (color.g, 1), (color.b, 2)]
      tried += 1.0
      if parts.all(((seen, part)) => (seen - Int(sprite.pixels[at + part])).abs() < 25) {
        matched += 1.0
      }
    }
  }

  matched / tried
}

// Three dice that have each had a pat and a knock, so that no point is at a round number.
pub fn battered(edit rng: Rng) -> Shapes {
  var shapes = [Frozen.of(Shape.cube()); 3]
  for edit shape in shapes {
    direction = random_vector(edit rng).normalize_or_zero()
    shape = Frozen.of(knocked(patted(shape.value, rng.below(3)), direction, 0.2))
  }

  shapes
}

// Opens the page with few frames, which makes waiting for the copies cheaper.
pub fn open_slowly(browser: Str = "tab") -> BrowserTab {
  tab = open_tab("/", browser: browser)
  tab.set_frame_rate(4)
  tab
}

pub fn pat(tab: BrowserTab, faces: Str, count: Int) {
  for _ in 0..count { tab.click("Pat {faces} flatter") }
}

// The text that a reload would read the dice from, which has every point of them in full.
pub fn dice_text(tab: BrowserTab) -> Text {
  tab.stored(:local, "shapes") else panic("none is saved")
}

pub fn keep(tab: BrowserTab, name: Str) {
  tab.type("Name for these dice", name)
  tab.click("Keep")
}

pub fn rename(tab: BrowserTab, name: Str, typed: Str) {
  tab.click("Rename {name}")
  tab.type("New name", typed)
  tab.press("enter")
}

pub fn remove(tab: BrowserTab, name: Str) {
  tab.click("Remove {name}")
  tab.click(css("dialog button", text: "Remove"))
}

pub fn open_file(tab: BrowserTab, bytes: [u8]) {
  tab.add_file("set.json", "application/json", bytes)
  tab.type(css("input[type=file]"), "set.json")
  wait(10ms)
}

pub fn names(tab: BrowserTab) -> List<Text> { tab.texts(css(".shelf h3")) }
pub fn marked(tab: BrowserTab) -> List<Text> { tab.texts(css(".shelf li:has(.badge) h3")) }
pub fn figures(tab: BrowserTab) -> List<Text> { tab.texts(css(".figures p")) }
pub fn refusal(tab: BrowserTab) -> Text { tab.texts(css(".refusal[role=alert]")).join("") }
pub fn records(tab: BrowserTab) -> List<Text> { tab.texts(css(".results .record")) }

// The headline and the arrows that are around the circle, as a set's card would give them.
pub fn figures_of_page(tab: BrowserTab) -> List<Text> {
  (shares, words) = (tab.texts(css(".score strong")), tab.texts(css(".score span")))
  [verdict(tab), "{shares[0]} {words[0]}", "{shares[1]} {words[1]}", "{shares[2]} {words[2]}"]
}

pub const no_throws: List<Text> = ["Coral 0–0 Honey", "Honey 0–0 Sky", "Sky 0–0 Coral"]

pub fn open_tray() -> BrowserTab {
  tab = open_tab("/")
  tab.set_frame_rate(20)
  tab
}

pub fn point_in_tray(tab: BrowserTab, across: F64, down: F64 = 0.5) {
  box = tab.bounding_box(role(:img, "The tray"))
  tab.point_at(role(:img, "The tray"), box.width * across, box.height * down)
}

// Carries the dice from the left of the tray to its middle in this many frames, and lets go.
pub fn fling(tab: BrowserTab, frames: Int) {
  point_in_tray(tab, 0.1)
  tab.pointer_down()
  wait(400ms)
  for frame in 1..=frames {
    point_in_tray(tab, 0.1 + 0.5 * F64(frame) / F64(frames))
    wait(50ms)
  }

  tab.pointer_up()
}
