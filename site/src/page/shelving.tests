import random
import test_tabs { becomes_true, css, wait }
import ../helpers {
  dice_text, figures, figures_of_page, names, open_slowly, pat, refusal, wait_for_the_copies,
}

with test_tabs

test "two tabs that take turns show the shelf that a plain list would, and keep their Undo" {
  set_time_limit(300s)
  tabs = [open_slowly(), open_slowly()]

  // Each set's name and dice, with the newest first. Every pat makes dice that are new.
  var model = List<(Text, Text)>(), rng = random.new(each(0..2))
  for step in 0..14 {
    (tab, molder) = (tabs[step % 2], tabs[rng.below(2)])
    pat(molder, "Sky's {[3, 5, 7][rng.below(3)]}s", 1)
    wait(10ms)
    name = ["Ada", "ADA", "Bo", "Cy", "Di"][rng.below(5)]
    holder = model.find_where(((other, _)) => other.equals_no_case_ascii(name))
    at = rng.below(max(model.size, 1))
    match if model.size < 2 { 0 } else { rng.below(3) } {
      0 => {
        helpers.keep(tab, name)
        if holder is none { model.insert(0, (name, dice_text(tab))) }
      }
      1 => {
        helpers.rename(tab, model[at].0, name)
        if holder is none or holder == at { model[at].0 = name } else { tab.click("Cancel") }
      }
      else => helpers.remove(tab, model.remove(at).0)
    }

    wait(10ms)
    expect tabs.all(either => names(either) == model.map(set => set.0))
      and molder.is_enabled("Undo")
  }

  tabs[0].reload()
  for (name, dice) in model {
    tabs[0].click("Take down {name}")
    expect dice_text(tabs[0]) == dice
  }
}

test "a tab that hasn't heard of another's changes still goes by them" {
  set_time_limit(120s)
  tab = open_slowly()
  helpers.keep(tab, "Cubes")
  [id] = tab.stored_keys(:unsent).filter(key => key.starts_with(prefix)) else panic("one is kept")
  text = tab.stored(:unsent, id)

  tab.store(:unsent, id, none, is_heard: false)
  helpers.rename(tab, "Cubes", "Back again")
  expect refusal(tab) == "That set has been removed or damaged, so it can't be renamed."
  expect names(tab) == []
  tab.click("Cancel")

  tab.store(:unsent, id, text, is_heard: false)
  helpers.keep(tab, "Again")
  expect refusal(tab) == "Those dice are already on the shelf, as “Cubes”."
}

test "a question about one set removes no other, whatever another tab does meanwhile" {
  set_time_limit(120s)
  (asker, other) = (open_slowly(), open_slowly())
  helpers.keep(asker, "Cubes")
  asker.click("Remove Cubes")
  helpers.remove(other, "Cubes")
  helpers.keep(other, "Cubes")
  asker.click(css("dialog button", text: "Remove"))
  expect names(asker) == ["Cubes"] and names(other) == ["Cubes"]
}

test "two tabs that throw copies at the same time give a set one tab's figures, once" {
  set_time_limit(300s)
  tabs = [open_slowly(), open_slowly()]
  helpers.keep(tabs[0], "Cubes")
  expect becomes_true(20s, () => tabs.any(tab => figures(tab).size == 4))
  first = tabs[0].stored_keys(:unsent).map(id => tabs[0].stored(:unsent, id))
  for tab in tabs { wait_for_the_copies(tab) }
  expect tabs[0].stored_keys(:unsent).map(id => tabs[0].stored(:unsent, id)) == first
  expect figures(tabs[0]) == figures(tabs[1])
    and tabs.any(tab => figures(tab) == figures_of_page(tab))

  // Once the copies are in, the figures are those of the tab that keeps the set.
  helpers.remove(tabs[0], "Cubes")
  helpers.keep(tabs[1], "Cubes")
  wait(10ms)
  expect figures_of_page(tabs[0]) != figures_of_page(tabs[1])
  expect tabs.all(tab => figures(tab) == figures_of_page(tabs[1]))
}
