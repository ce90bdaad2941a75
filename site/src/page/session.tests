import test_tabs { open_tab, wait }
import ../helpers { covers, drag, past_the_cube, top }

with test_tabs

test "dents that were made a moment before the tab was closed are kept" {
  set_time_limit(120s)
  tab = open_tab("/")
  tab.set_frame_rate(10)
  for _ in 0..6 {
    tab.click("Pat Honey's 8s flatter")
    wait(200ms)
  }

  drag(tab, "Coral", top, 0.0, 70.0)
  tab.close()
  reopened = open_tab("/")
  expect covers(reopened, "Coral", past_the_cube) and covers(reopened, "Honey", (72.0, 145.0))
  expect not covers(reopened, "Sky", (72.0, 145.0))
}

test "molding a die in one tab keeps the dents that another tab made" {
  set_time_limit(120s)
  (first, second) = (open_tab("/"), open_tab("/"))
  drag(first, "Coral", top, 0.0, 70.0)
  wait(100ms)
  drag(second, "Honey", top, 0.0, 70.0)
  first.reload()
  expect ["Coral", "Honey", "Sky"].map(die => covers(first, die, past_the_cube))
    == [true, true, false]
}
