import random
import vectors { vec3 }
import ../helpers { battered }
import ../putty/molding { patted }
import ../putty/shape { Shape }

const twelve_to_eight = Duel { wins: 12, losses: 8, voids: 1 }

fn cubes() -> Shapes { [Frozen.of(Shape.cube()); 3] }

test "a record comes back as it was stored" (duel: Duel, die: Die) {
  expect record_in(stored_record(duel, die, cubes()), die, cubes()) == duel
}

test "a record is lost with the shape of either of its dice, and not with the third's" {
  var rng = random.new(1)
  var shapes = battered(edit rng)
  (die, reshaped) = (each(Die.coral, :honey, :sky), each(Die.coral, :honey, :sky))
  stored = stored_record(twelve_to_eight, die, shapes)
  shapes[Int(reshaped)] = Frozen.of(patted(shapes[Int(reshaped)].value, 0))
  expect record_in(stored, die, shapes)
    == if reshaped == die.previous() { some(twelve_to_eight) } else { none }
}

test "a record doesn't depend on the sign of a zero in its dice" {
  flip = each(0.0, -0.0)
  points = Shape.cube().points.map(it => if it.x == 0.0 { vec3(flip, it.y, it.z) } else { it })
  shape = Shape.restored(points) else panic("it's still a cube")
  stored = stored_record(twelve_to_eight, :coral, cubes())
  expect record_in(stored, :coral, [Frozen.of(shape); 3]) == twelve_to_eight
}

test "a record that's cut short, or has any one character changed, can't be read" {
  stored = stored_record(twelve_to_eight, :coral, cubes())
  for at in 0..stored.size {
    other = if stored[at] == '7' { "3" } else { "7" }
    expect record_in(stored[..at], :coral, cubes()) is none
    expect record_in("{stored[..at]}{other}{stored[at + 1..]}", :coral, cubes()) is none
  }
}
