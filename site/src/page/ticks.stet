// The puzzles that have been ticked in this browser.
import json { Json }
import storage
import ../rules/puzzles { Puzzle }

const key = "solved"

data Solved { names: List<Text> = [] }
Solved is Json

live saved = storage.slot(key, Solved {})

pub live ticked = Puzzle.all.filter(puzzle => @saved.value.names.has(puzzle.name))

pub fn add(puzzle: Puzzle) { store(@saved.value.names + [puzzle.name]) }

// Stores any ticks that there was no room for.
pub fn try_again() {
  if @saved.has_failed { store(copy @saved.value.names) }
}

// A slot whose save has failed no longer hears of other tabs, so this reads their ticks itself.
fn store(names: [Text]) {
  stored = json.try_decode<Solved>(Storage.get(:local, key) else "") else Solved {}
  @saved.set(Solved { names: stored.names + names.filter(name => not stored.names.has(name)) })
}
