// The player's records in the browser's storage. Each has a key of its own, so that clearing one is
// a removal, which needs no room and leaves the others alone.
import widgets/toasts
import ../rules/dice { Die }
import ../rules/game { Game, Records, Shapes }
import ../rules/tally { Duel }
import ./record_text { record_in, stored_record }

pub const prefix = "throws/"

// What this tab last read or wrote under each die's key.
var known = stored_texts()

var has_warned = false

fn key_of(die: Die) -> Text { "{prefix}{die.name}" }

fn stored_texts() -> List<Text?> { Die.all.map(die => Storage.get(:local, key_of(die))) }

// A record that can't be read, or that was made with other shapes, is 0–0.
pub fn records_for(shapes: Shapes) -> Records {
  var records = [Duel {}; 3]
  for die in Die.all {
    text = @known[Int(die)] else continue
    if record_in(text, die, shapes) is some(duel) { records[Int(die)] = duel }
  }

  records
}

// The records as they're now stored. Where that hasn't changed, the game's own record stands, since
// it may have throws that there was no room for.
pub fn latest_records(game: Game) -> Records {
  before = replace(edit @known, stored_texts())
  var records = records_for(game.shapes)
  for die in Die.all {
    (at, ours) = (Int(die), game.player.duel_of(die))
    if @known[at] == before[at] and ours != Duel {} { records[at] = ours }
  }

  records
}

// Returns false if there wasn't room for them all.
pub fn store(game: Game) -> Bool {
  var has_room = true
  for die in Die.all {
    if not write(die, stored_record(game.player.duel_of(die), die, game.shapes)) {
      has_room = false
    }
  }

  has_room
}

// It's said only once, so it stays until it's dismissed.
pub fn warn_of_no_room() {
  if replace(edit @has_warned, true) { return }
  toasts.show(
    "This browser has no room, so your throws won't be remembered.",
    kind: :error,
    duration: 0s,
  )
}

// Removes both of a die's records, or they would come back when its old shape did.
pub fn forget(die: Die) {
  for first in [die, die.previous()] { _ = write(first, none) }
}

pub fn forget_all() {
  for die in Die.all { _ = write(die, none) }
}

fn write(die: Die, take text: Text?) -> Bool {
  if not Storage.set(:local, key_of(die), text) { return false }
  @known[Int(die)] = text
  true
}
