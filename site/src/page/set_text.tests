import random
import ../helpers { battered }
import ../rules/tally { Duel }

test "a stored set comes back exactly, unless any one of its characters has changed" {
  set_time_limit(120s)
  var rng = random.new(each(0..3))
  figures = Figures { standing: :underdog(:sky), duels: [Duel { wins: 7, losses: 3, voids: 1 }; 3] }
  set = DiceSet { name: "A \"set\" \\ 🎲", shapes: battered(edit rng), figures }
  stored = stored_set(set)
  expect set_in(stored) == set
  for tried in 0..60 {
    var bytes = stored.bytes.list()
    at = if tried < 20 { tried } else { rng.below(bytes.size) }
    bytes[at] = if bytes[at] == '1' { '2' } else { '1' }
    expect set_in(bytes.utf8_lossy()) is none
  }

  expect set_in(stored[..stored.size / 2]) is none and set_in("") is none
}

test "a stored die that isn't sound is damage, even under the right checksum" {
  var dice = dice_of([Frozen.of(Shape.cube()); 3])
  expect set_in(sealed(json.encode(StoredSet { name: "Cubes", dice }))) is not none
  for edit point in dice[each(0..3)] { point = point * 1.1 }
  expect set_in(sealed(json.encode(StoredSet { name: "Cubes", dice }))) is none
}

test "a file gives back exactly the dice that were saved, however it's spaced" {
  set_time_limit(120s)
  var rng = random.new(each(0..3))
  set = DiceSet { name: "Gift", shapes: battered(edit rng) }
  expect contents_of_file(json.pretty(file_text(set))) == ("Gift", set.shapes)
}

test "a file needs three dice with all their points, but no name" {
  cube = json.encode(Shape.cube().points)
  expect contents_of_file("\{\"dice\":[{cube},{cube},{cube}]}").0 == ""
  for dice in ["", "{cube},{cube}", "{cube},{cube},{cube},{cube}"] {
    expect contents_of_file("\{\"dice\":[{dice}]}") fails Refusal.not_a_set
  }

  expect contents_of_file("\{\"dice\":[{cube},[],{cube}]}") fails Refusal.unsound(:honey)
}
