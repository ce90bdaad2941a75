import ../physics/helpers { pats }
import ../putty/shape { Shape }

// A Coral whose 2s have been patted this many times, beside two cubes.
fn coral_after(count: Int) -> Shapes {
  [Frozen.of(pats([count, 0, 0])), Frozen.of(Shape.cube()), Frozen.of(Shape.cube())]
}

// The first set's Coral has had one pat, the second's two, and so on.
fn shelf_of(names: [Str]) -> List<Place> {
  var shelf = List<Place>()
  for at, name in names {
    shelf.push(Place { id: "{at}", set: DiceSet { name, shapes: coral_after(at + 1) } })
  }

  shelf
}

test "a name is trimmed, and has 1 to 40 characters" {
  cubes = coral_after(0)
  expect new_set([], " Flat Coral ", cubes).name == "Flat Coral"
  expect new_set([], each("", "   ", "\u{a0}\t\u{3000}"), cubes) fails Refusal.blank_name
  letter = each("x", "é", "🎲")
  expect new_set([], " {letter.repeat(40)} ", cubes).name == letter.repeat(40)
  expect new_set([], letter.repeat(41), cubes) fails Refusal.long_name
}

test "a name differs from every other set's, ignoring case" {
  (shelf, cubes) = (shelf_of(["Flat Coral", "Été"]), coral_after(0))
  expect new_set(shelf, "flat coral ", cubes) fails Refusal.name_taken("Flat Coral")
  expect new_set(shelf, each("ÉTÉ", "e\u{301}te\u{301}"), cubes) fails Refusal.name_taken("Été")
  expect new_set(shelf, "Ete", cubes) succeeds
}

test "a set can be renamed in another case, but not to another's name" {
  shelf = shelf_of(["Flat Coral", "Early"])
  set = shelf[0].set else panic("it's sound")
  expect renamed(shelf, "0", set, "FLAT CORAL").name == "FLAT CORAL"
  expect renamed(shelf, "0", set, "early") fails Refusal.name_taken("Early")
}

test "the lowest free name is suggested" {
  expect suggested_name([]) == "Set 1"
  expect suggested_name(shelf_of(["Set 1", "set 3"])) == "Set 2"
  expect suggested_name(shelf_of(["SET 2", "Set 03", "set 1"])) == "Set 3"
}

test "shapes that are on the shelf are refused, but not if another die has them" {
  shelf = shelf_of(["Once", "Twice"])
  [coral, honey, sky] = coral_after(2)
  expect new_set(shelf, "Again", [coral, honey, sky]) fails Refusal.already_kept("Twice")
  expect new_set(shelf, "Again", [honey, coral, sky]) succeeds
}

test "the shelf holds 12, of which a damaged set is one" {
  var shelf = shelf_of(["Sound"])
  for at in 1..11 { shelf.push(Place { id: "{at}", set: none }) }
  expect new_set(shelf, "Twelfth", coral_after(0)) succeeds
  shelf.push(Place { id: "11", set: none })
  expect new_set(shelf, "Thirteenth", coral_after(0)) fails Refusal.full
}

test "a file's name is trimmed, and gives way to the suggestion if it's taken or isn't allowed" {
  (shelf, cubes) = (shelf_of(["Flat Coral", "Set 1"]), coral_after(0))
  expect opened_set(shelf, " Gift ", cubes).name == "Gift"
  expect opened_set(shelf, each("FLAT CORAL", "", " ", "x".repeat(41)), cubes).name == "Set 2"
}
