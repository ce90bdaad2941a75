import test_tabs { BrowserTab, becomes_true, css, open_tab, role }

with test_tabs

fn verdict(tab: BrowserTab) -> Text { tab.texts(css(".verdict h2")).join("") }

fn wait_for_the_copies(tab: BrowserTab) {
  expect becomes_true(20s, () => tab.is_visible("4,000 throws of copies"))
}

// The wins and losses under each arrow, clockwise from Coral's.
fn scores(tab: BrowserTab) -> List<(Int, Int)> {
  tab.texts(css(".score small")).map(text => {
    (wins, losses) = text.replace(",", "").cut_text(" to ")
    (wins.to_int() else 0, (losses else "").to_int() else 0)
  })
}

test "each die is drawn in its own color" {
  tab = open_tab("/")
  coral = tab.color_at(role(:img, "The Coral die"), 120.0, 125.0)
  sky = tab.color_at(role(:img, "The Sky die"), 120.0, 125.0)
  expect coral.r > coral.b + 80 and sky.b > sky.r + 80
  expect tab.color_at(role(:img, "The Honey die"), 5.0, 5.0).a == 0
}

test "as cubes, each die beats the next about five times in nine" {
  set_time_limit(120s)
  tab = open_tab("/")
  expect verdict(tab) == "Too soon to say" and tab.count(css(".arrow.unsure")) == 3
  wait_for_the_copies(tab)
  expect verdict(tab) == "The circle holds"
  expect tab.texts(css(".score span"))
    == ["Coral beats Honey", "Honey beats Sky", "Sky beats Coral"]
  expect tab.count(css(".arrow.unsure, .arrow.backward")) == 0
  for at, (wins, losses) in scores(tab) {
    share = 100.0 * F64(wins) / F64(wins + losses)
    expect share.is_near(55.6, 2.5) and 3950 <= wins + losses <= 4000
    expect tab.texts(css(".score strong"))[at] == "{share.round().to_fixed(0)}%"
  }
}
