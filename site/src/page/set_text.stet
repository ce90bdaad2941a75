// A set of dice as the text that's stored in the browser, or saved in a file.
import json { Json }
import ../putty/mesh { Vector }
import ../putty/shape { Shape }
import ../rules/dice { Die }
import ../rules/game { Shapes }
import ../rules/shelf { DiceSet, Figures, Name, Refusal }
import ./seal { sealed, unsealed }

// The points of each die, in the order of `Die.all`.
type Dice = [List<Vector>; 3]

data StoredSet { name: Name, dice: Dice, figures: Figures? = none }
StoredSet is Json { is_saved = true }

data StoredSolution { dice: Dice }
StoredSolution is Json { is_saved = true }

// A file has no figures, and no checksum either, since anyone may write one.
data SetFile { name: Text = "", dice: Dice }
SetFile is Json { is_saved = true }

fn dice_of(shapes: Shapes) -> Dice { [shapes[0].points, shapes[1].points, shapes[2].points] }

// Each die has to pass the very check that a reload makes.
fn shapes_of(dice: Dice) -> Shapes {
  claim if succeeds {
    every at in 0..3 { identical(result[at].value.points, dice[at]) }
  }

  [shape_of(dice, :coral), shape_of(dice, :honey), shape_of(dice, :sky)]
}

fn shape_of(dice: Dice, die: Die) -> Frozen<Shape> {
  Frozen.of(Shape.restored(dice[Int(die)]) else fail Refusal.unsound(die))
}

pub fn stored_set(set: DiceSet) -> Text {
  sealed(json.encode(StoredSet { name: set.name, dice: dice_of(set.shapes), figures: set.figures }))
}

// This is none if the set is damaged.
pub fn set_in(stored: Str) -> DiceSet? {
  found = try json.try_decode<StoredSet>(try unsealed(stored))
  shapes = shapes_of(found.dice) catch Refusal(_) { return none }
  DiceSet { name: found.name, shapes, figures: found.figures }
}

pub fn stored_solution(shapes: Shapes) -> Text {
  sealed(json.encode(StoredSolution { dice: dice_of(shapes) }))
}

// This is none if the solution is damaged.
pub fn solution_in(stored: Str) -> Shapes? {
  found = try json.try_decode<StoredSolution>(try unsealed(stored))
  shapes_of(found.dice) catch Refusal(_) { return none }
}

pub fn file_text(set: DiceSet) -> Text {
  json.encode(SetFile { name: set.name, dice: dice_of(set.shapes) })
}

// The name that a file gives, which may not be allowed, and its shapes.
pub fn contents_of_file(text: Str) -> (Text, Shapes) {
  found = json.try_decode<SetFile>(text) else fail Refusal.not_a_set
  (found.name, shapes_of(found.dice))
}
