import random
import test_tabs { BrowserTab, becomes_true, css, wait }
import ../helpers {
  bouts, covers, dice_text, figures, fling, keep, marked, names, no_throws, open_file, open_slowly,
  open_tray, pat, records, wait_for_the_copies,
}
import ../putty/shape { Shape }

with test_tabs

// What the records should be, worked out from the tags alone.
data Model { wins: [Int; 3] = [0; 3], losses: [Int; 3] = [0; 3] }

fn Model.records(self) -> List<Text> {
  labels = ["Coral", "Honey", "Sky", "Coral"]
  List.filled_by(3, at => "{labels[at]} {@wins[at]}–{@losses[at]} {labels[at + 1]}")
}

fn Model.count_tags(edit self, tab: BrowserTab) {
  shown = tab.texts(css(".tag")).map(text => text.to_int())
  for at in 0..3 {
    (some(ours), some(theirs)) = (shown[at], shown[(at + 1) % 3]) else continue
    if ours > theirs { @wins[at] += 1 } else { @losses[at] += 1 }
  }
}

// Waits for the throw that's under way to land, and counts it.
fn Model.land(edit self, tab: BrowserTab) {
  expect becomes_true(10s, () => tab.count(css(".tag")) == 3)
  @count_tags(tab)
  expect records(tab) == @records()
}

fn Model.toss(edit self, tab: BrowserTab, times: Int = 1) {
  for _ in 0..times {
    tab.click("Toss")
    @land(tab)
  }
}

// `die` is a place in the circle, counting from Coral's.
fn Model.reshape(edit self, die: Int) {
  for at in [die, (die + 2) % 3] { (@wins[at], @losses[at]) = (0, 0) }
}

fn expect_all_to_show(tabs: [BrowserTab], model: Model) {
  wait(10ms)
  for tab in tabs { expect records(tab) == model.records() }
}

test "the records alone come back after each reload, and the next toss adds to them" {
  set_time_limit(480s)
  tab = open_tray()
  expect records(tab) == no_throws and tab.is_disabled("Clear my throws")
  var model = Model {}
  model.toss(tab, 5)
  expect tab.has_text(css(".results"), " wins") and bouts(tab).all(count => count > 3000)
  for _ in 0..3 {
    tab.reload()
    expect records(tab) == model.records() and bouts(tab).all(count => count <= 50)
    wait(2s)
    expect records(tab) == model.records() and records(tab) != no_throws
    expect tab.count(css(".tag")) == 0 and not tab.has_text(css(".results"), " wins")
  }

  model.toss(tab)
}

test "tosses and a fling of a flat die are there when the page is next opened" {
  set_time_limit(120s)
  tab = open_tray()
  pat(tab, "Coral's 2s", 10)
  flat = dice_text(tab)
  var model = Model {}
  model.toss(tab, 5)
  fling(tab, 8)
  model.land(tab)
  tab.close()
  reopened = open_tray()
  expect records(reopened) == model.records() and records(reopened) != no_throws
  expect dice_text(reopened) == flat and reopened.is_enabled("Cubes again")
}

test "a hurl is remembered for the dented dice, and the throws before it aren't" {
  set_time_limit(120s)
  tab = open_tray()
  var earlier = Model {}, model = Model {}
  earlier.toss(tab, 2)
  tab.click("Hurl")
  model.land(tab)
  expect tab.has_text(css(".news"), "All three were dented")
  tab.reload()
  expect records(tab) == model.records() and records(tab) != no_throws
}

test "a throw that's rolling at a reload isn't counted" {
  set_time_limit(120s)
  tab = open_tray()
  var model = Model {}
  model.toss(tab, 3)
  tab.click("Toss")
  wait(700ms)
  tab.reload()
  wait(10s)
  expect records(tab) == model.records()
}

test "records that reshaping cleared don't come back with the old shape, and the third stands" {
  set_time_limit(120s)
  tab = open_tray()
  var model = Model {}
  model.toss(tab, 2)
  pat(tab, "Honey's 8s", 1)
  tab.click(each("Undo", "Cubes again"))
  model.reshape(1)
  tab.reload()
  expect records(tab) == model.records() and records(tab) != no_throws
}

test "a die that comes back as a cube doesn't have the records of the shape that it lost" {
  set_time_limit(120s)
  tab = open_tray()
  pat(tab, "Coral's 2s", 2)
  var model = Model {}
  model.toss(tab, 2)
  tab.store(:local, "shapes", "nonsense", is_heard: false)
  tab.reload()
  model.reshape(0)
  expect records(tab) == model.records() and records(tab) != no_throws

  // Nor do they return when the die is given that shape again.
  pat(tab, "Coral's 2s", 2)
  tab.reload()
  expect records(tab) == model.records()
}

fn warnings(tab: BrowserTab) -> Int {
  tab.texts(css(".toast")).count(text => text.contains("your throws won't be remembered"))
}

test "unreadable records start at 0–0, and with no room the page goes on counting and says so once" {
  set_time_limit(240s)
  tab = open_tray()
  keep(tab, "Cubes")
  var lost = Model {}, model = Model {}
  lost.toss(tab, 3)
  for die in Die.all { tab.store(:local, key_of(die), "nonsense", is_heard: false) }
  tab.reload()
  expect records(tab) == no_throws and names(tab) == ["Cubes"]
  model.toss(tab)
  expect warnings(tab) == 0
  tab.reload()
  expect records(tab) == model.records() and records(tab) != no_throws

  tab.set_storage_full(true)
  for _ in 0..3 {
    model.toss(tab)
    expect warnings(tab) == 1
  }
}

test "throws that there was no room for are stored once, with the first that there's room for" {
  set_time_limit(480s)
  (tab, other) = (open_tray(), open_tray())
  var model = Model {}
  tab.set_storage_full(true)
  model.toss(tab, 2)
  tab.hide()
  tab.show()
  tab.set_storage_full(false)

  // They also outlast another tab's molding, in the duel that it doesn't touch.
  pat(other, "Sky's 3s", 1)
  model.reshape(2)
  wait(100ms)
  model.toss(tab)
  tab.reload()
  expect_all_to_show([tab, other], model)
}

test "records that are cleared while there's no room stay cleared" {
  set_time_limit(120s)
  tab = open_tray()
  var model = Model {}
  model.toss(tab, 2)
  tab.set_storage_full(true)
  if each(true, false) {
    tab.click("Clear my throws")
    model = Model {}
  } else {
    pat(tab, "Coral's 2s", 1)
    model.reshape(0)
  }

  tab.reload()
  expect records(tab) == model.records() and tab.is_disabled("Cubes again")
}

test "the first throw that there's room for stores the dice and the ticks that had none" {
  set_time_limit(300s)
  tab = open_tray()
  tab.set_storage_full(true)
  pat(tab, "Coral's 2s", 10)
  wait_for_the_copies(tab)
  var model = Model {}
  model.toss(tab)
  expect warnings(tab) == 1 and tab.texts(css(".solved h3")) == ["Kingmaker (solved)"]
  tab.set_storage_full(false)

  // This is as if another tab had solved a puzzle meanwhile.
  var ticks: List<Text> = ["Kingmaker (solved)"]
  if each(false, true) {
    tab.store(:local, "solved", `{"names":["loaded"]}`)
    ticks.insert(0, "Loaded (solved)")
  }

  model.toss(tab, 2)
  tab.reload()
  expect records(tab) == model.records() and tab.is_enabled("Cubes again")
  expect tab.texts(css(".solved h3")) == ticks and bouts(tab).all(count => count <= 50)
}

test "a tab whose dice had no room takes those that another tab has stored since" {
  set_time_limit(300s)
  tabs = [open_tray(), open_tray()]
  for tab in tabs { tab.set_storage_full(true) }
  pat(tabs[0], "Coral's 2s", 10)
  var cleared = Model {}, model = Model {}
  cleared.toss(tabs[0])
  for tab in tabs { tab.set_storage_full(false) }
  pat(tabs[1], "Sky's 7s", 5)
  expect_all_to_show(tabs, model)
  flat_sky = dice_text(tabs[1])
  keep(tabs[1], "Flat Sky")
  wait(100ms)
  expect tabs.all(tab => marked(tab) == ["Flat Sky"]) and tabs[0].is_disabled("Undo")

  model.toss(tabs[0])
  expect_all_to_show(tabs, model)
  for tab in tabs { tab.reload() }
  expect_all_to_show(tabs, model)
  expect dice_text(tabs[0]) == flat_sky and model != Model {}
}

// Which dice a tab shows as patted flat on their highest numbers.
fn flat_dice(tab: BrowserTab) -> List<Bool> {
  Die.all.map(die => covers(tab, die.label, (72.0, 145.0)))
}

// The dice that are stored, and each tab's own if they've had no room since.
data Dice { stored: List<Bool> = [false, false, false], unsaved: [List<Bool>?; 2] = [none, none] }

fn Dice.of_tab(self, at: Int) -> List<Bool> { @unsaved[at] else @stored }

test "whenever room comes and goes, a throw that has some leaves every tab as a reload would" {
  set_time_limit(480s)
  tabs = [open_tray(), open_tray()]
  for tab in tabs { tab.set_reduced_motion(true) }
  var dice = Dice {}, rng = random.new(each(0..3))
  for die in Die.all {
    for _ in 0..2 {
      (at, is_full) = (rng.below(2), rng.below(4) > 0)
      var molded = dice.of_tab(at)
      if replace(edit molded[Int(die)], true) { continue }
      for tab in tabs { tab.set_storage_full(is_full) }
      pat(tabs[at], "{die.label}'s {die.numbers[2]}s", 6)
      if is_full { dice.unsaved[at] = molded } else { dice = Dice { stored: molded } }
      wait(100ms)
      expect tabs.map(flat_dice) == [dice.of_tab(0), dice.of_tab(1)]
    }

    for tab in tabs { tab.set_storage_full(false) }
    at = rng.below(2)
    tabs[at].click("Toss")
    expect becomes_true(10s, () => tabs[at].count(css(".tag")) == 3)
    if dice.unsaved[at] is some(molded) { dice = Dice { stored: molded } }
    wait(100ms)
    expect tabs.map(flat_dice) == [dice.of_tab(0), dice.of_tab(1)]

    thrown = records(tabs[at])
    tabs[at].reload()
    expect flat_dice(tabs[at]) == dice.stored and records(tabs[at]) == thrown
  }
}

test "two tabs that take turns add to the same records" {
  set_time_limit(120s)
  tabs = [open_tray(), open_tray()]
  var model = Model {}
  for at in [0, 0, 1, 1, 1, 0] {
    model.toss(tabs[at])
    expect_all_to_show(tabs, model)
  }

  for tab in tabs { tab.reload() }
  expect_all_to_show(tabs, model)
  expect [0, 1, 2].all(at => model.wins[at] + model.losses[at] == 6)
}

test "throws that roll in three tabs at the same time are each counted once" {
  set_time_limit(480s)
  tabs = [open_tray(), open_tray(), open_tray()]
  for tab in tabs { tab.click("Toss") }
  expect becomes_true(10s, () => tabs.all(tab => tab.count(css(".tag")) == 3))
  var model = Model {}
  for tab in tabs { model.count_tags(tab) }
  expect_all_to_show(tabs, model)
}

test "a tab that hasn't heard of another's dice or throws doesn't write over their records" {
  set_time_limit(120s)
  tab = open_tray()
  pat(tab, "Coral's 2s", 2)
  var model = Model {}
  model.toss(tab, 2)
  stored = tab.stored_keys(:local).map(key => (key, tab.stored(:local, key)))
  tab.click("Cubes again")
  tab.click("Toss")
  wait(500ms)
  for (key, text) in stored { tab.store(:local, key, text, is_heard: false) }

  // That throw's Coral was a cube, so it counts only for Honey and Sky.
  expect becomes_true(10s, () => tab.is_enabled("Cubes again"))
  tab.reload()
  expect [0, 2].all(at => records(tab)[at] == model.records()[at])
  expect records(tab)[1] != model.records()[1]
}

test "Clear my throws clears every tab's records for good, and leaves all else alone" {
  set_time_limit(240s)
  first = open_tray()
  pat(first, "Coral's 2s", 10)
  wait_for_the_copies(first)
  keep(first, "Flat Coral")
  before = all_but_the_records(first)
  expect first.texts(css(".solved h3")) == ["Kingmaker (solved)"] and figures(first).size == 4

  var model = Model {}
  model.toss(first, 3)
  second = open_tray()
  expect all_but_the_records(first) == before and second.is_enabled("Clear my throws")
  first.click("Clear my throws")
  expect_all_to_show([first, second], Model {})
  expect first.is_disabled("Clear my throws") and second.is_disabled("Clear my throws")
  expect all_but_the_records(first) == before and first.is_enabled("Undo")
  first.reload()
  expect records(first) == no_throws
}

// The dice, the copies, the puzzles and the shelf, as they're shown and as they're stored.
fn all_but_the_records(tab: BrowserTab) -> List<Text> {
  stored = tab.stored_keys(:unsent).filter_map(key => tab.stored(:unsent, key))
  tab.texts(css(".circle, .puzzles, .shelf")) + stored + [dice_text(tab)]
}

test "a throw that's rolling when the records are cleared counts when it lands" {
  set_time_limit(120s)
  tab = open_tray()
  var cleared = Model {}, model = Model {}
  cleared.toss(tab, 3)
  tab.click("Toss")
  wait(700ms)
  tab.click("Clear my throws")
  expect records(tab) == no_throws
  model.land(tab)
  tab.reload()
  expect records(tab) == model.records() and records(tab) != no_throws
}

test "the records can be cleared by keyboard, and the focus stays beside them" {
  set_time_limit(120s)
  tab = open_tray()
  var model = Model {}
  model.toss(tab)
  tab.focus("Sound")
  tab.press("tab")
  expect tab.is_focused("Clear my throws")
  tab.press(each("enter", "space"))
  expect records(tab) == no_throws and tab.is_focused(css("#own-throws"))
}

test "two tabs show the records that a plain count would, whatever each does in its turn" {
  set_time_limit(480s)
  tabs = [open_tray(), open_tray()]
  var model = Model {}, rng = random.new(each(0..2))
  for _ in 0..14 {
    (tab, die) = (tabs[rng.below(2)], rng.below(3))
    match rng.below(8) {
      0 | 1 => tab.reload()
      2 if model != Model {} => {
        tab.click("Clear my throws")
        model = Model {}
      }
      3 | 4 => {
        pat(tab, ["Coral's 2s", "Honey's 6s", "Sky's 7s"][die], 1)
        if rng.below(2) == 0 { tab.click("Undo") }
        model.reshape(die)
        wait(100ms)
      }
      else => model.toss(tab)
    }

    expect_all_to_show(tabs, model)
    expect tabs.all(either => either.is_disabled("Clear my throws") == (model == Model {}))
  }
}

test "Clear my throws reaches throws that another tab had no room to store" {
  set_time_limit(120s)
  tabs = [open_tray(), open_tray()]
  for tab in tabs { tab.set_storage_full(true) }
  for tab in tabs {
    var cleared = Model {}
    cleared.toss(tab)
  }

  tabs[0].click("Clear my throws")
  expect becomes_true(10s, () => tabs.all(tab => records(tab) == no_throws))

  for tab in tabs { tab.set_storage_full(false) }
  var model = Model {}
  model.toss(tabs[1])
  expect_all_to_show(tabs, model)
}

fn store_for_cubes(tab: BrowserTab, duels: [Duel]) {
  cubes = [Frozen.of(Shape.cube()); 3]
  for die in Die.all {
    tab.store(:local, key_of(die), stored_record(duels[Int(die)], die, cubes))
  }
}

test "records in the thousands each fit on one line of a phone" {
  set_time_limit(120s)
  tab = open_tray()
  tab.resize(320, 800)
  heights = tab.bounding_boxes(css(".results li")).map(box => box.height)
  store_for_cubes(tab, [Duel { wins: 5556, losses: 4444 }; 3])
  var model = Model { wins: [5556; 3], losses: [4444; 3] }
  model.toss(tab)
  expect tab.bounding_boxes(css(".results li")).map(box => box.height) == heights
  expect not tab.overflows_horizontally(css("html"))
}

test "neither a set nor its file carries the records" {
  set_time_limit(120s)
  tab = open_tray()
  store_for_cubes(tab, [Duel { wins: 12, losses: 8 }; 3])
  keep(tab, "Cubes")
  expect records(tab) == ["Coral 12–8 Honey", "Honey 12–8 Sky", "Sky 12–8 Coral"]
  tab.click("Save Cubes as a file")

  friend = open_slowly(browser: "friend")
  open_file(friend, tab.downloads()[0].body)
  for either in [tab, friend] {
    pat(either, "Coral's 2s", 1)
    pat(either, "Sky's 3s", 1)
    either.click("Take down Cubes")
    either.reload()
    expect records(either) == no_throws and either.is_disabled("Cubes again")
  }
}
