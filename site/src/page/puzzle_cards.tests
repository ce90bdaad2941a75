import test_tabs { css, open_tab, wait }
import ../helpers { drag, top, wait_for_the_copies }

with test_tabs

test "a puzzle is solved once the copies are all in, and stays solved" {
  set_time_limit(120s)
  tab = open_tab("/")
  tab.set_frame_rate(10)
  drag(tab, "Coral", top, 0.0, 70.0)
  wait(1s)
  expect tab.is_visible("0 of 5 solved")
  wait_for_the_copies(tab)
  expect tab.texts(css(".toast")).any(text => text.contains("You solved Loaded!"))
  expect tab.is_visible("1 of 5 solved") and tab.texts(css(".solved h3")) == ["Loaded (solved)"]
  tab.click("Cubes again")
  tab.reload()
  expect tab.is_visible("1 of 5 solved")
}

test "solving a puzzle keeps one that another tab has solved meanwhile" {
  set_time_limit(120s)
  tab = open_tab("/")
  tab.set_frame_rate(10)
  drag(tab, "Coral", top, 0.0, 70.0)
  wait(1s)
  tab.store(:local, "solved", `{"names":["kingmaker"]}`)
  wait_for_the_copies(tab)
  tab.reload()
  expect tab.texts(css(".solved h3")) == ["Loaded (solved)", "Kingmaker (solved)"]
}
