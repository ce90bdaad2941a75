// The player's records in the browser's storage. Each has a key of its own, so that clearing one is
// a removal, which needs no room and leaves the others alone.
import ../rules/dice { Die }
import ../rules/game { Game, Records, Shapes }
import ../rules/tally { Duel }
import ./record_text { record_in, stored_record }

pub const prefix = "throws/"

// What this tab last read or wrote under each die's key.
var known = stored_texts()

fn key_of(die: Die) -> Text { "{prefix}{die.name}" }

fn stored_texts() -> List<Text?> { Die.all.map(die => Storage.get(:local, key_of(die))) }

pub fn look_again() { @known = stored_texts() }

// A record that can't be read, or that was made with other shapes, is 0–0.
pub fn records_for(shapes: Shapes) -> Records {
  var records = [Duel {}; 3]
  for die in Die.all {
    text = @known[Int(die)] else continue
    if record_in(text, die, shapes) is some(duel) { records[Int(die)] = duel }
  }

  records
}

pub fn store(game: Game) {
  for die in Die.all {
    write(die, stored_record(game.player.duel_of(die), die, game.shapes))
  }
}

// Removes both of a die's records, or they would come back when its old shape did.
pub fn forget(die: Die) {
  for first in [die, die.previous()] { write(first, none) }
}

pub fn forget_all() {
  for die in Die.all { write(die, none) }
}

fn write(die: Die, take text: Text?) {
  if Storage.set(:local, key_of(die), text) { @known[Int(die)] = text }
}
