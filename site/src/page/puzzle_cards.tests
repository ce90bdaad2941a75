import test_tabs { css, open_tab, wait }
import ../helpers {
  dice_text, drag, keep, names, open_slowly, pat, remove, top, wait_for_the_copies,
}

with test_tabs

test "a puzzle is solved once the copies are all in, and stays solved" {
  set_time_limit(120s)
  tab = open_tab("/")
  tab.set_frame_rate(10)
  drag(tab, "Coral", top, 0.0, 70.0)
  wait(1s)
  expect tab.is_visible("0 of 5 solved")
  wait_for_the_copies(tab)
  expect tab.texts(css(".toast")).any(text => text.contains("You solved Loaded!"))
  expect tab.is_visible("1 of 5 solved") and tab.texts(css(".solved h3")) == ["Loaded (solved)"]
  tab.click("Cubes again")
  tab.reload()
  expect tab.is_visible("1 of 5 solved")
}

test "solving a puzzle keeps one that another tab has solved meanwhile" {
  set_time_limit(120s)
  tab = open_tab("/")
  tab.set_frame_rate(10)
  drag(tab, "Coral", top, 0.0, 70.0)
  wait(1s)
  tab.store(:local, "solved", `{"names":["kingmaker"]}`)
  wait_for_the_copies(tab)
  tab.reload()
  expect tab.texts(css(".solved h3")) == ["Loaded (solved)", "Kingmaker (solved)"]
}

test "a puzzle keeps the dice that first solved it, apart from the shelf" {
  set_time_limit(300s)
  tab = open_slowly()
  pat(tab, "Coral's 2s", 10)
  first = dice_text(tab)
  wait_for_the_copies(tab)
  pat(tab, "Coral's 2s", 2)
  wait_for_the_copies(tab)
  expect tab.is_visible("Honey beats both")
  tab.click("Cubes again")
  tab.reload()
  expect tab.texts(css(".puzzles button")) == ["Show my solution"] and names(tab) == []
  for _ in 0..2 { tab.click("Show my solution to Kingmaker") }
  expect dice_text(tab) == first
  tab.click("Undo")
  expect tab.is_disabled("Undo") and tab.is_disabled("Cubes again")

  // These are as if from another tab, and the last as if a crash had taken the tick.
  stored = tab.stored(:unsent, "solution/kingmaker")
  tab.store(:unsent, "solution/kingmaker", "damaged")
  expect tab.count(css(".puzzles button")) == 0 and tab.is_visible("1 of 5 solved")
  tab.store(:unsent, "solution/kingmaker", stored)
  tab.store(:local, "solved", none)
  expect tab.count(css(".solved button")) == 1 and tab.is_visible("1 of 5 solved")
}

test "a puzzle that's solved but has no dice, or damaged ones, gets them when it's next solved" {
  set_time_limit(240s)
  tab = open_slowly()
  tab.store(:local, "solved", `{"names":["loaded"]}`)
  if each(false, true) { tab.store(:unsent, "solution/loaded", `12345 {"dice":[[`) }
  tab.reload()
  pat(tab, "Honey's 8s", 20)
  solving = dice_text(tab)
  expect tab.texts(css(".solved h3")) == ["Loaded (solved)"]
    and tab.count(css(".puzzles button")) == 0
  wait_for_the_copies(tab)
  tab.click("Cubes again")
  tab.click("Show my solution to Loaded")
  expect dice_text(tab) == solving
}

test "a solution that there's no room for says so, and is kept once a set has made room" {
  set_time_limit(240s)
  tab = open_slowly()
  keep(tab, "Cubes")
  pat(tab, "Coral's 2s", 10)
  tab.set_storage_full(true)
  wait_for_the_copies(tab)
  expect tab.is_visible("This browser has no room to keep the dice that solved Kingmaker.")
  expect tab.is_visible("1 of 5 solved") and tab.count(css(".puzzles button")) == 0
  tab.set_storage_full(false)
  remove(tab, "Cubes")
  expect tab.is_visible("Show my solution to Kingmaker")
}
