import test_tabs { BrowserTab, becomes_true, css, open_tab, wait }

// Every tab gets the same luck.
type SameLuck {}

SameLuck is Random {
  fn below(self, n: Int) -> Int { 0 }
  fn bytes(self, n: Int) -> List<u8> { List.filled(n, u8(0)) }
}

with test_tabs, Random = SameLuck {}

// Presses Toss or Hurl, and gives each die's tag and where it ended up.
fn landings_after(tab: BrowserTab, button: Str) -> List<(Text, Text?)> {
  tab.click(button)
  expect becomes_true(200s, () => tab.count(css(".tag")) == 3)
  Die.all.map(die => {
    tag = css(".tag.{die.name}")
    (tab.texts(tag)[0], tab.attribute(tag, "style"))
  })
}

// Opens the page in a browser of its own, and lets the dice come to rest.
fn open_at(frame_rate: Int) -> BrowserTab {
  tab = open_tab("/", browser: "at {frame_rate}")
  tab.set_frame_rate(20)
  wait(3s)
  tab.set_frame_rate(frame_rate)
  tab
}

test "with the same luck, Toss and Hurl land the same way however slowly the page draws" {
  set_time_limit(300s)
  (fast, slow) = (open_at(60), open_at(4))
  for button in ["Toss", "Toss", "Hurl"] {
    expect landings_after(slow, button) == landings_after(fast, button)
  }

  expect slow.has_text(css(".news"), "dented")
}
