// The sets that are on the shelf. Each is stored under a key of its own, so that neither damage nor
// another tab's work on one set can cost another. The page shows only what has been stored.
import page
import storage
import widgets/toasts
import ../rules/shelf { DiceSet, Place, Refusal, new_set, opened_set, renamed }
import ../rules/standing { is_complete }
import ./session
import ./set_text { contents_of_file, set_in, stored_set }

// A set's key is "set/NUMBER/UUID", where a newer set has a higher number.
const prefix = "set/"

// Checking a set's dice takes a while, so that's done again only if its text has changed.
data Reading { text: Text, place: Place }

var readings = read_shelf([])
live other_tabs = storage.watch(prefix, on.outside_change: look_again())

// The newest is first.
pub live places = @readings.map(reading => reading.place)

fn number_in(id: Str) -> Int {
  digits = id[prefix.size..].cut('/').0
  u32.of(digits.to_int() else 0) else 0
}

fn read_shelf(known: [Reading]) -> List<Reading> {
  ids = Storage.keys(:unsent).filter(id => id.starts_with(prefix))
  ids.sorted_by(id => -number_in(id)).filter_map(id => {
    text = try Storage.get(:unsent, id)
    known.first_where(reading => reading.place.id == id and reading.text == text)
      else Reading { text, place: Place { id, set: set_in(text) } }
  })
}

// Each change begins with this too, since a tab may not have heard of another's latest.
fn look_again() { @readings = read_shelf(@readings) }

fn store(id: Str, set: DiceSet) {
  if not Storage.set(:unsent, id, stored_set(set)) { fail Refusal.no_room }
  look_again()
}

// If the copies are in already, the figures are stored with the set. Were they to follow it,
// another tab could hear of the set in between, and store figures of its own.
fn add(set: DiceSet) {
  var measured = set
  _ = measured.measure(session.game)
  number = if @places.first() is some(newest) { number_in(newest.id) + 1 } else { 1 }
  store("{prefix}{number}/{page.uuid()}", measured)
}

// Returns the name that the dice were kept under.
pub fn keep(typed: Str) -> Text {
  look_again()
  set = new_set(@places, typed, session.game.shapes)
  add(set)
  set.name
}

// Puts the set that's in a file's text on the shelf, and returns the name that it got.
pub fn open(text: Str) -> Text {
  (given, shapes) = contents_of_file(text)
  look_again()
  set = opened_set(@places, given, shapes)
  add(set)
  set.name
}

pub fn rename(id: Str, typed: Str) {
  look_again()
  set = @places.first_where(place => place.id == id)?.set else fail Refusal.gone
  store(id, renamed(@places, id, set, typed))
}

// Returns false if the browser wouldn't.
pub fn remove(id: Str) -> Bool {
  was_removed = Storage.set(:unsent, id, none)
  look_again()
  was_removed
}

task measure {
  run while is_complete(session.game.copies)
  restart on @places.map(place => place.id)

  look_again()
  for place in copy @places {
    var set = place.set else continue
    if not set.measure(session.game) { continue }
    store(place.id, set) catch Refusal(_) {
      toasts.show("This browser has no room for the figures of “{set.name}”.", kind: :error)
    }
  }
}
