// What may go on the shelf, and under what name. Each rule gives the one set that's to be stored,
// so none of them can drop or change another.
import unicode
import ./dice { Die }
import ./game { Game, Shapes }
import ./standing { Standing, is_complete, standing_of }
import ./tally { Duel }

pub const most_sets = 12
pub const longest_name = 40

pub type Name = Text where 1 <= it.char_count() <= longest_name

// What the copies made of a set. The duels are in the order of `Die.all`.
pub data Figures { standing: Standing, duels: [Duel; 3] }

pub data DiceSet { name: Name, shapes: Shapes, figures: Figures? = none }

// A place on the shelf. `set` is none if what's stored there is damaged.
pub data Place { key id: Text, set: DiceSet? }

pub type Refusal =
  | already_kept(name: Text)
  | full
  | blank_name
  | long_name
  | name_taken(name: Text)
  | no_room
  | gone
  | not_a_set
  | unsound(Die)

spec fn Place.has_shapes(self, shapes: Shapes) -> Bool {
  @set is some(set) and set.shapes == shapes
}

fn Place.has_name(self, name: Str) -> Bool {
  @set is some(set) and unicode.name_key(set.name) == unicode.name_key(name)
}

// Whether the shelf has room for these shapes, and doesn't have them already.
spec fn would_take(shelf: [Place], shapes: Shapes) -> Bool {
  shelf.size < 12 and every place in shelf { not place.has_shapes(shapes) }
}

// Whether a name will do for the set at `id`, or for a new one if that's none.
spec fn is_allowed(shelf: [Place], name: Str, id: Str?) -> Bool {
  1 <= name.char_count() <= 40
    and every place in shelf { id == place.id or not place.has_name(name) }
}

fn name_from(shelf: [Place], typed: Str, id: Str? = none) -> Name {
  claim succeeds == is_allowed(shelf, unicode.trim(typed), id)
  claim if succeeds { result == unicode.trim(typed) }

  trimmed = unicode.trim(typed)
  if trimmed.char_count() == 0 { fail Refusal.blank_name }
  name = Name.of(trimmed) else fail Refusal.long_name
  for place in shelf {
    if id != place.id and place.has_name(name) and place.set is some(set) {
      fail Refusal.name_taken(set.name)
    }
  }

  name
}

pub fn suggested_name(shelf: [Place]) -> Name {
  claim every place in shelf { not place.has_name(result) }

  var number = 1
  while shelf.any(place => place.has_name("Set {number}")) { number += 1 }
  "Set {number}"
}

fn check_room(shelf: [Place], shapes: Shapes) {
  for place in shelf {
    if place.set is some(set) and set.shapes == shapes { fail Refusal.already_kept(set.name) }
  }

  if shelf.size >= most_sets { fail Refusal.full }
}

pub fn new_set(shelf: [Place], typed: Str, shapes: Shapes) -> DiceSet {
  claim succeeds == (would_take(shelf, shapes) and is_allowed(shelf, unicode.trim(typed), none))
  claim if succeeds {
    result.name == unicode.trim(typed)
      and identical(result.shapes, shapes)
      and result.figures is none
  }

  check_room(shelf, shapes)
  DiceSet { name: name_from(shelf, typed), shapes }
}

// A set from a file is never refused for its name.
pub fn opened_set(shelf: [Place], given: Str, shapes: Shapes) -> DiceSet {
  claim succeeds == would_take(shelf, shapes)
  claim if succeeds { identical(result.shapes, shapes) and result.figures is none }
  claim if succeeds { is_allowed(shelf, result.name, none) }
  claim if succeeds and is_allowed(shelf, unicode.trim(given), none) {
    result.name == unicode.trim(given)
  }

  check_room(shelf, shapes)
  name = name_from(shelf, given) catch Refusal(_) { suggested_name(shelf) }
  DiceSet { name, shapes }
}

// `set` is the one at `id`.
pub fn renamed(shelf: [Place], id: Str, set: DiceSet, typed: Str) -> DiceSet {
  claim succeeds == is_allowed(shelf, unicode.trim(typed), id)
  claim if succeeds {
    result.name == unicode.trim(typed) and identical(result, DiceSet { ..set, name: result.name })
  }

  DiceSet { ..set, name: name_from(shelf, typed, id: id) }
}

// Gives a set its figures, if it has none yet and all the copies are in for its very shapes.
pub fn DiceSet.measure(edit self, game: Game) -> Bool {
  spec has_all_bouts = every die: Die { game.copies.duel_of(die).thrown() >= 4000 }
  claim result == (old @figures is none and @shapes == game.shapes and has_all_bouts)
  claim identical(self, DiceSet { ..old self, figures: @figures })
  claim if not result { @figures == old @figures }
  claim if result {
    @figures is some(figures)
      and figures.standing == standing_of(game.copies)
      and every die: Die { figures.duels[Int(die)] == game.copies.duel_of(die) }
  }

  copies = game.copies
  if @figures is not none or not is_complete(copies) or @shapes != game.shapes { return false }
  @figures = Figures {
    standing: standing_of(copies),
    duels: [copies.duel_of(:coral), copies.duel_of(:honey), copies.duel_of(:sky)],
  }

  true
}
