// Throws copies of the dice where nobody sees them. They're tossed together in a tray of their own,
// just as Toss does it, since the walls, the other dice and a die's place in the hand all change
// its odds. They take no dents, so that every throw is a trial of the same dice.
import random { Rng }
import ../putty/mesh { Vector }
import ../putty/shape { Shape }
import ../rules/tally { Round }
import ./tray { Event, Tray, gathering_place, toss_speed }

// `dice` has the points of each die's shape, since a Shape itself can't be passed to Wasm.
export fn throw_rounds(dice: [List<Vector>], count: Size, seed: Int) -> List<Round> {
  shapes = dice.map(points => Frozen.of(Shape.restored(points) else panic("these were a shape's")))
  var tray = Tray(shapes), rng = random.new(seed), rounds = List<Round>()
  for _ in 0..count { rounds.push(toss(edit tray, edit rng)) }
  rounds
}

fn toss(edit tray: Tray, edit rng: Rng) -> Round {
  var events = List<Event>()
  tray.scoop(gathering_place)
  while not tray.is_gathered() { tray.advance(edit events) }
  tray.fling_across(toss_speed, edit rng)
  loop {
    tray.advance(edit events)
    if events.last() is some(:settled(round)) { return round }
  }
}
