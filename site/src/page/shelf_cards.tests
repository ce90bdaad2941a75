import json
import random
import test_tabs { BrowserTab, TestColor, becomes_true, css, role, wait }
import ../helpers {
  battered, bouts, dice_text, figures, figures_of_page, keep, marked, names, odds, open_file,
  open_slowly, pat, records, refusal, remove, rename, wait_for_the_copies,
}
import ../putty/mesh { Vector }
import ../putty/shape { Shape }

with test_tabs

// Keeps a Coral whose 2s have had ten pats, goes back to cubes, and gives the text of those dice.
fn keep_flat_coral(tab: BrowserTab) -> Text {
  pat(tab, "Coral's 2s", 10)
  kept = dice_text(tab)
  keep(tab, "Flat Coral")
  tab.click("Cubes again")
  kept
}

test "a set comes down exactly as it was kept, as one step, and stays on the shelf" {
  set_time_limit(120s)
  tab = open_slowly()
  expect names(tab) == [] and tab.value("Name for these dice") == "Set 1"
  pat(tab, "Coral's 2s", 3)
  pat(tab, "Sky's 7s", 2)
  kept = dice_text(tab)
  tab.click("Keep")
  expect marked(tab) == ["Set 1"] and tab.value("Name for these dice") == "Set 2"
  tab.click("Undo")
  expect names(tab) == ["Set 1"] and marked(tab) == []
  tab.click("Cubes again")
  tab.reload()
  tab.click("Take down Set 1")
  expect dice_text(tab) == kept and marked(tab) == ["Set 1"]
  tab.click("Undo")
  expect tab.is_disabled("Cubes again") and tab.is_disabled("Undo") and names(tab) == ["Set 1"]
}

test "taking a set down clears the copies and the records of dice that differ, and spoils a throw" {
  set_time_limit(240s)
  tab = open_slowly()
  _ = keep_flat_coral(tab)
  tab.reload()
  tab.set_frame_rate(20)
  while records(tab).any(record => record.contains(" 0–0 ")) {
    tab.click("Toss")
    expect becomes_true(10s, () => tab.count(css(".tag")) == 3)
  }

  (own, copies) = (records(tab)[1], bouts(tab)[1])
  tab.click("Take down Flat Coral")
  expect odds(tab, "coral") == [-1, -1, -1] and copies > 400 and bouts(tab) == [0, 0, 0]
  expect records(tab) == ["Coral 0–0 Honey", own, "Sky 0–0 Coral"]

  wait(300ms)
  before = bouts(tab)
  tab.click("Take down Flat Coral")
  expect before[0] > 0 and bouts(tab) == before
  tab.click("Undo")
  expect tab.is_disabled("Undo") and tab.is_disabled("Cubes again")

  tab.click("Toss")
  wait(600ms)
  tab.click("Take down Flat Coral")
  wait(7s)
  expect tab.is_visible("A die was reshaped in mid-throw, so that one didn't count.")
  expect records(tab) == ["Coral 0–0 Honey", own, "Sky 0–0 Coral"]
}

test "Keep says why it refuses shapes or a name, and suggests the lowest name that's free" {
  set_time_limit(120s)
  tab = open_slowly()
  _ = keep_flat_coral(tab)
  tab.click("Undo")
  keep(tab, "Again")
  expect refusal(tab) == "Those dice are already on the shelf, as “Flat Coral”."
  pat(tab, "Sky's 3s", 1)
  keep(tab, "flat coral")
  expect refusal(tab) == "Another set is already called “Flat Coral”."
  keep(tab, "   ")
  expect refusal(tab) == "A set needs a name, and spaces alone won't do."
  keep(tab, "W".repeat(41))
  expect refusal(tab) == "That name is too long. The most is 40 characters."
  expect names(tab) == ["Flat Coral"]

  tab.resize(390, 800)
  keep(tab, "W".repeat(40))
  expect names(tab) == ["W".repeat(40), "Flat Coral"] and refusal(tab) == ""
  for part in ["html", ".shelf li.current", ".toast"] {
    expect not tab.overflows_horizontally(css(part))
  }

  for name in ["Set 1", "set 3"] {
    pat(tab, "Sky's 3s", 1)
    keep(tab, name)
  }

  expect tab.value("Name for these dice") == "Set 2"
}

test "a set that's damaged in storage says so, and the others come down exactly" {
  set_time_limit(120s)
  tab = open_slowly()
  var kept = List<Text>()
  for faces in ["Coral's 2s", "Honey's 6s", "Sky's 7s"] {
    pat(tab, faces, 1)
    kept.push(dice_text(tab))
    tab.click("Keep")
  }

  id = tab.stored_keys(:unsent).first_where(key => key.starts_with("set/2/"))
    else panic("it's kept")
  text = tab.stored(:unsent, id) else panic("it's kept")
  tab.store(:unsent, id, text[..text.size / 2], is_heard: false)
  tab.reload()
  expect names(tab) == ["Set 3", "Damaged set", "Set 1"]
  for at in [0, 2] {
    tab.click("Take down Set {at + 1}")
    expect dice_text(tab) == kept[at]
  }

  expect tab.texts(css(".damaged button")) == ["Remove"]
  remove(tab, "the damaged set")
  expect names(tab) == ["Set 3", "Set 1"]
}

test "when the browser has no room, Keep says so, and no set shows or is renamed" {
  set_time_limit(120s)
  tab = open_slowly()
  tab.set_storage_full(true)
  keep(tab, "Cubes")
  expect refusal(tab) == "This browser has no room to store that, so nothing has changed."
  expect names(tab) == []
  tab.set_storage_full(false)
  tab.click("Keep")
  expect names(tab) == ["Cubes"]
  tab.set_storage_full(true)
  rename(tab, "Cubes", "Plain cubes")
  expect refusal(tab).contains("no room") and names(tab) == ["Cubes"]
  tab.click("Cancel")
  remove(tab, "Cubes")
  expect names(tab) == []
}

// The colors along the middle of a set's picture, from one edge to the other.
fn picture_of(tab: BrowserTab, name: Str) -> List<TestColor> {
  target = role(:img, "The dice of {name}")
  box = tab.bounding_box(target)
  List.filled_by(60, at => tab.color_at(target, box.width * F64(at) / 60.0, box.height / 2.0))
}

test "a set that's kept once the copies are in has their figures, and its picture, for good" {
  set_time_limit(240s)
  tab = open_slowly()
  pat(tab, "Coral's 2s", 10)
  wait_for_the_copies(tab)
  (kept, measured) = (dice_text(tab), figures_of_page(tab))
  keep(tab, " Flat Coral ")
  expect marked(tab) == ["Flat Coral"] and figures(tab) == measured
  expect measured[0] == "Honey beats both"

  // In 60,000 throws these are 60.7, 55.8 and 87.5, and 4,000 have a standard deviation of 0.8.
  arrows = [(61, "Honey beats Coral"), (56, "Honey beats Sky"), (88, "Sky beats Coral")]
  for at, (share, words) in arrows {
    expect [-3, -2, -1, 0, 1, 2, 3].any(luck => measured[at + 1] == "{share + luck}% {words}")
  }

  picture = picture_of(tab, "Flat Coral")
  expect picture[..20].any(color => color.r > color.g + 80)
  expect picture[20..40].any(color => color.g > color.b + 80)
  expect picture[40..].any(color => color.b > color.r + 80)

  tab.set_frame_rate(20)
  tab.click("Hurl")
  expect becomes_true(10s, () => tab.count(css(".tag")) == 3) and dice_text(tab) != kept
  tab.click("Cubes again")
  tab.reload()
  expect figures(tab) == measured and picture_of(tab, "Flat Coral") == picture and marked(tab) == []

  rename(tab, "Flat Coral", "FLAT CORAL")
  expect names(tab) == ["FLAT CORAL"] and figures(tab) == measured
  rename(tab, "FLAT CORAL", "Flat Coral")

  // A picture is of its own set, and the figures don't join the tallies.
  keep(tab, "Cubes")
  cubes = picture_of(tab, "Cubes")
  expect cubes[..20] != picture[..20] and cubes[20..] == picture[20..]
  tab.click("Take down Flat Coral")
  expect dice_text(tab) == kept and bouts(tab)[0] == 0 and bouts(tab)[2] == 0
}

test "a set is measured only when the copies are in for its very shapes, and only once" {
  set_time_limit(240s)
  tab = open_slowly()
  pat(tab, "Sky's 7s", 5)
  keep(tab, "Early")
  wait(500ms)
  pat(tab, "Honey's 8s", 4)
  wait_for_the_copies(tab)
  expect figures(tab) == ["not measured yet"] and marked(tab) == []
  for _ in 0..4 { tab.click("Undo") }
  expect figures(tab) == ["not measured yet"] and marked(tab) == ["Early"]
  wait_for_the_copies(tab)
  expect figures(tab) == figures_of_page(tab) and figures(tab)[0] == "Sky beats both"

  (measured, counts) = (figures(tab), tab.texts(css(".score small")))
  stored = tab.stored_keys(:unsent).map(id => tab.stored(:unsent, id))
  tab.reload()
  wait_for_the_copies(tab)
  expect tab.texts(css(".score small")) != counts and figures(tab) == measured
  expect tab.stored_keys(:unsent).map(id => tab.stored(:unsent, id)) == stored
}

test "figures that there's no room for aren't shown, and the set is unharmed" {
  set_time_limit(120s)
  tab = open_slowly()
  keep(tab, "Cubes")
  tab.set_storage_full(true)
  wait_for_the_copies(tab)
  expect tab.is_visible("This browser has no room for the figures of “Cubes”.")
  expect marked(tab) == ["Cubes"] and figures(tab) == ["not measured yet"]
}

test "a set can be kept, taken down, renamed and removed by keyboard" {
  set_time_limit(120s)
  tab = open_slowly()
  _ = keep_flat_coral(tab)
  tab.press_in("Open a file", "enter")
  expect names(tab) == ["Flat Coral"]
  tab.focus("Name for these dice")
  for key in ["a", "enter"] { tab.press(key) }
  expect names(tab) == ["a", "Flat Coral"]
  tab.press_in("Take down Flat Coral", "enter")
  expect marked(tab) == ["Flat Coral"] and tab.is_focused("Take down Flat Coral")

  tab.press_in("Rename Flat Coral", "enter")
  for key in ["shift+a", "enter"] { tab.press(key) }
  expect refusal(tab) == "Another set is already called “a”." and names(tab) == ["a", "Flat Coral"]
  for key in ["b", "enter"] { tab.press(key) }
  expect names(tab) == ["a", "Ab"] and tab.is_focused("Rename Ab")

  for key in ["tab", "enter", "escape"] { tab.press(key) }
  expect names(tab) == ["a", "Ab"] and tab.is_focused("Remove Ab")
  tab.press("enter")
  expect tab.is_visible("Remove “Ab”?")
  tab.press_in(css("dialog button", text: "Remove"), "enter")
  expect names(tab) == ["a"] and tab.is_focused(css("#shelf")) and tab.is_enabled("Cubes again")
}

test "a friend who opens a set's file gets exactly its dice, and measures them afresh" {
  set_time_limit(240s)
  sender = open_slowly()
  kept = keep_flat_coral(sender)
  sender.click("Save Flat Coral as a file")
  [file] = sender.downloads() else panic("one was saved")
  expect file.name == "Flat Coral.json"
  sender.close()

  friend = open_slowly("friend")
  wait(500ms)
  boast = `"figures":{"standing":"reversed","duels":[{"wins":9},{"wins":9},{"wins":9}]},"dice":`
  open_file(friend, file.text().replace(`"dice":`, boast))
  expect names(friend) == ["Flat Coral"] and figures(friend) == ["not measured yet"]
  expect friend.is_disabled("Cubes again") and bouts(friend).all(count => count > 400)
  open_file(friend, file.body)
  expect refusal(friend) == "Those dice are already on the shelf, as “Flat Coral”."
  friend.click("Take down Flat Coral")
  expect dice_text(friend) == kept and friend.is_visible("0 of 5 solved")
  wait_for_the_copies(friend)
  expect figures(friend) == figures_of_page(friend)
  expect friend.texts(css(".solved h3")) == ["Kingmaker (solved)"]

  stranger = open_slowly("stranger")
  keep(stranger, "Flat Coral")
  open_file(stranger, file.body)
  expect names(stranger) == ["Set 1", "Flat Coral"]
}

fn file_with(dice: [List<Vector>]) -> Text {
  "\{\"name\":\"Gift\",\"dice\":{json.encode(dice.list())}}"
}

test "a file that isn't a set, or has an unsound die, is refused whole" {
  set_time_limit(120s)
  tab = open_slowly()
  _ = keep_flat_coral(tab)
  cube = Shape.cube().points
  whole = file_with([cube, cube, cube])
  picture: List<u8> = [0x89, 'P', 'N', 'G', 13, 10, 26, 10, 0, 0, 0, 13]
  for bytes in [List<u8>(), picture, whole.bytes[..whole.size / 2].list()] {
    open_file(tab, bytes)
    expect refusal(tab) == "That file isn't a set of dice, or isn't all there."
  }

  crushed = cube.map(point => if point.z > 0.8 {
    Vector { x: point.x * 0.1, y: point.y * 0.1, z: point.z }
  } else {
    point
  })

  open_file(tab, file_with([cube, cube, crushed]))
  expect refusal(tab)
    == "That file can't be used, since its Sky isn't a shape that the putty can take."
  open_file(tab, file_with([cube, cube.map(point => point * 1.1), cube]))
  expect refusal(tab).contains("its Honey isn't a shape")
  expect names(tab) == ["Flat Coral"] and tab.is_disabled("Cubes again")

  open_file(tab, whole)
  expect names(tab) == ["Gift", "Flat Coral"] and refusal(tab) == ""
}

test "a full shelf refuses Keep and Open, drops nothing, and moves neither the circle nor the tray" {
  set_time_limit(240s)
  tab = open_slowly()
  width = each(1280, 390)
  tab.resize(width, 800)
  (origin, before) = (tab.bounding_box(css("main")), tab.bounding_boxes(css(".circle, .tray")))
  var rng = random.new(1), expected = List<Text>()
  for number in 1..=13 {
    open_file(tab, file_text(DiceSet { name: "No. {number}", shapes: battered(edit rng) }))
    if number <= 12 { expected.insert(0, "No. {number}") }
  }

  expect refusal(tab) == "The shelf is full, with 12 sets. Remove one first."
  tab.reload()
  keep(tab, "One more")
  expect refusal(tab).contains("full") and names(tab) == expected
  scrolled = origin.y - tab.bounding_box(css("main")).y
  for at, box in tab.bounding_boxes(css(".circle, .tray")) {
    expect (box.y + scrolled).is_near(before[at].y, 0.01)
  }

  expect not tab.overflows_horizontally(css("html"))

  // A solution isn't among the 12.
  if width == 1280 {
    pat(tab, "Coral's 2s", 10)
    wait_for_the_copies(tab)
    expect tab.is_visible("Show my solution to Kingmaker") and names(tab) == expected
  }

  remove(tab, expected.remove(5))
  expect refusal(tab) == ""
  tab.click("Keep")
  expect names(tab)[0] == "One more" and names(tab)[1..] == expected
}
