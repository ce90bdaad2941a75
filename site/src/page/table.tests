import test_tabs { BrowserTab, becomes_true, css, open_tab, role, wait }
import ../helpers { bouts, drag, top }

with test_tabs

const no_throws: List<Text> = ["Coral 0–0 Honey", "Honey 0–0 Sky", "Sky 0–0 Coral"]

fn open_tray() -> BrowserTab {
  tab = open_tab("/")
  tab.set_frame_rate(20)
  tab
}

fn point_in_tray(tab: BrowserTab, across: F64) {
  box = tab.bounding_box(role(:img, "The tray"))
  tab.point_at(role(:img, "The tray"), box.width * across, box.height * 0.5)
}

// Carries the dice from the left of the tray to its middle in this many frames, and lets go.
fn fling(tab: BrowserTab, frames: Int) {
  point_in_tray(tab, 0.1)
  tab.pointer_down()
  wait(400ms)
  for frame in 1..=frames {
    point_in_tray(tab, 0.1 + 0.5 * F64(frame) / F64(frames))
    wait(50ms)
  }

  tab.pointer_up()
}

// The numbers that the dice show once they've settled. A cocked die's is none.
fn settle(tab: BrowserTab) -> List<Int?> {
  expect becomes_true(10s, () => tab.count(css(".tag")) == 3)
  tab.texts(css(".tag")).map(text => text.to_int())
}

fn records(tab: BrowserTab) -> List<Text> { tab.texts(css(".results .record")) }

test "each toss is scored by the numbers that the dice show" {
  set_time_limit(120s)
  tab = open_tray()
  names = ["Coral", "Honey", "Sky"]
  var wins = [0; 3], losses = [0; 3]
  for _ in 0..5 {
    tab.click("Toss")
    expect tab.count(css(".tag")) == 0
    shown = settle(tab)
    for at in 0..3 {
      next = (at + 1) % 3
      var bout = "doesn't count"
      if (shown[at], shown[next]) is (some(ours), some(theirs)) {
        expect [[2, 4, 9], [1, 6, 8], [3, 5, 7]][at].has(ours)
        if ours > theirs { wins[at] += 1 } else { losses[at] += 1 }
        bout = "{names[if ours > theirs { at } else { next }]} wins"
      }

      expect tab.texts(css(".results small"))[at] == bout
      expect records(tab)[at] == "{names[at]} {wins[at]}–{losses[at]} {names[next]}"
    }
  }

  expect wins.sum() + losses.sum() >= 9 and tab.is_disabled("Cubes again")
}

test "a die is drawn under its tag, in its own color" {
  set_time_limit(120s)
  tab = open_tray()
  tab.click("Toss")
  _ = settle(tab)
  (tray, tag) = (tab.bounding_box(css(".tray")), tab.bounding_box(css(".tag.sky")))
  (x, y) = (tag.x + tag.width / 2.0 - tray.x, tag.y + tag.height / 2.0 - tray.y)

  // One spot might fall on the numeral, so this tries a few.
  under = y + 0.15 * tray.height
  colors = [-14.0, 0.0, 14.0].map(right => tab.color_at(css(".tray canvas"), x + right, under))
  expect colors.any(color => color.b > 150 and color.b > color.r + 80)
}

test "slabs in the tray show their broad faces, until they're molded again" {
  set_time_limit(120s)
  tab = open_tray()
  for die in ["Coral", "Honey", "Sky"] { drag(tab, die, top, 0.0, 70.0) }
  tab.click("Toss")
  shown = settle(tab)
  for at, number in [9, 8, 7] { expect shown[at] is none or shown[at] == number }
  expect shown.any(number => number is not none)
  tab.click("Cubes again")
  wait(100ms)
  expect records(tab) == no_throws and tab.count(css(".tag")) == 0
}

test "a hurl dents the dice and clears the tallies, and one Undo mends them" {
  set_time_limit(120s)
  tab = open_tray()
  wait(1s)
  tab.click("Hurl")
  wait(700ms)
  expect tab.has_text(css(".news"), "dented") and bouts(tab).all(count => count < 700)
  _ = settle(tab)
  tab.click("Undo")
  wait(100ms)
  expect tab.is_disabled("Cubes again") and records(tab) == no_throws
}

test "a gentle fling counts and leaves no dent, and a hard one dents" {
  set_time_limit(120s)
  tab = open_tray()
  fling(tab, 8)
  _ = settle(tab)
  expect records(tab) != no_throws and tab.is_disabled("Cubes again")
  fling(tab, 2)
  _ = settle(tab)
  expect tab.is_enabled("Cubes again")
}

test "dice that are held, or dropped by a touch that's canceled, aren't counted" {
  set_time_limit(120s)
  tab = open_tray()
  tab.finger_down(role(:img, "The tray"), 200.0, 200.0)
  wait(2s)
  tab.cancel_touch()
  wait(3s)
  expect records(tab) == no_throws and tab.count(css(".tag, .tray.held")) == 0
}

test "molding a die in mid-throw spoils the throw" {
  set_time_limit(120s)
  tab = open_tray()
  tab.click("Toss")
  wait(500ms)
  tab.click("Pat Sky's 3s flatter")
  wait(4s)
  expect tab.is_visible("A die was reshaped in mid-throw, so that one didn't count.")
  expect records(tab) == no_throws and tab.count(css(".tag")) == 0
}

test "tossing again before the dice settle counts just the second throw" {
  set_time_limit(120s)
  tab = open_tray()
  tab.click("Toss")
  wait(500ms)
  tab.double_click("Toss")
  _ = settle(tab)
  wait(1s)
  expect records(tab).all(record => not record.contains("2") and not record.contains("1–1"))
}

test "the sound can be turned off, and stays off" {
  tab = open_tray()
  expect tab.attribute("Sound", "aria-pressed") == "true"
  tab.click("Sound")
  tab.reload()
  expect tab.attribute("Sound", "aria-pressed") == "false"
}
