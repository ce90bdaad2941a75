// The state of the tray, and what joins it to the game: dents go one way and new shapes the other.
import random { Rng }
import ../physics/body { tick }
import ../physics/solid { feet_of }
import ../physics/tray { Event, Knock, Tray, gathering_place }
import ../putty/mesh { Vector }
import ../putty/molding { knocked }
import ../rules/dice { Die }
import ../rules/tally { Round }
import ./session
import ./thuds

pub var tray = Tray(session.game.shapes)

// The editions of the shapes that are in the tray.
var editions = session.game.editions

// How the last throw came out, for as long as its dice still lie as they fell.
pub var result: Round? = none

// The dice that the last throw dented.
pub var dented: List<Die> = []

// Whether the last throw was cut short by a die being molded.
pub var was_spoiled = false

// How fast the dice are to be thrown, while Toss or Hurl is gathering them.
var chosen_speed: F64? = none

var rng = random.new(Random.below(1 << 48))

// Time that has passed, but that's too short for a tick.
var spare_seconds = 0.0

// The dice in the tray roll on the very shapes that their throws are tallied for.
tested claim @editions != session.game.editions or Die.all.all(die => {
  @tray.pieces[Int(die)].solid.feet == feet_of(session.game.shape_of(die).value)
})

pub live needs_frames = @tray.is_moving() or @editions != session.game.editions

pub fn grab(place: Vector) {
  @tray.scoop(place)
  (@result, @dented, @was_spoiled, @chosen_speed) = (none, [], false, none)
}

pub fn move_hand(place: Vector) { @tray.move_hand(place) }

pub fn release(velocity: Vector) {
  thuds.warm_up()
  @tray.release(velocity, edit @rng)
}

pub fn drop() { @tray.drop() }

// Gathers the dice at the left of the tray, and throws them across it.
pub fn throw_for_me(speed: F64) {
  thuds.warm_up()
  grab(gathering_place)
  @chosen_speed = speed
}

// This is given the vars, since a proof can't tell that one is the same each time that it's read.
fn throw_if_gathered(edit dice: Tray, edit chosen: F64?, edit luck: Rng) {
  if dice.is_gathered() and chosen.take() is some(speed) { dice.fling_across(speed, edit luck) }
}

pub fn advance(seconds: F64) {
  take_up_new_shapes()
  @spare_seconds += seconds
  while @spare_seconds >= tick {
    @spare_seconds -= tick
    throw_if_gathered(edit @tray, edit @chosen_speed, edit @rng)
    var events = List<Event>()
    @tray.advance(edit events)
    for event in events {
      match event {
        :knock(knock) => suffer(knock)
        :settled(round) => {
          session.record_throw(@editions, round)
          @result = round
        }
      }
    }
  }
}

fn take_up_new_shapes() {
  for die in Die.all {
    if @editions[Int(die)] == session.game.edition_of(die) { continue }
    if @tray.phase == :thrown { @was_spoiled = true }
    @tray.remold(die, session.game.shape_of(die).value)
    (@result, @dented) = (none, [])
  }

  @editions = session.game.editions
}

// All the dents of one throw are one step for Undo.
fn suffer(knock: Knock) {
  thuds.play(knock)
  depth = knock.dent() else return
  shape = knocked(session.game.shape_of(knock.die).value, knock.direction, depth)
  if not session.reshape(knock.die, shape, begins_step: @dented.is_empty()) { return }

  @tray.dent(knock.die, shape)
  @editions = session.game.editions
  if not @dented.has(knock.die) { @dented.push(knock.die) }
}
