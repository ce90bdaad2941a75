// The tray that the player throws the dice in.
import random { Rng }
import vectors { vec3 }
import ../putty/mesh { Vector }
import ../putty/shape { Shape }
import ../rules/dice { Die }
import ../rules/tally { Round }
import ./body { Body, Turn, at_most, floor, longest_throw, random_vector, tick }
import ./hand { Hand, carried_height, hand_height }
import ./piece { Piece }
import ./solid { Plane }

pub const half_width = 7.0
pub const half_depth = 5.4

// The walls go up forever, though only a low rim is drawn, so no die can be lost.
const sides = [
  floor,
  Plane { normal: vec3(1.0, 0.0, 0.0), offset: -half_width },
  Plane { normal: vec3(-1.0, 0.0, 0.0), offset: -half_width },
  Plane { normal: vec3(0.0, 1.0, 0.0), offset: -half_depth },
  Plane { normal: vec3(0.0, -1.0, 0.0), offset: -half_depth },
]

// A toss is too gentle to dent a die, and a hurl is hard enough.
pub const toss_speed = 13.0
pub const hurl_speed = 48.0
const fastest_fling = 52.0

// Toss and Hurl gather the dice at the left of the tray, and take this long to do it. That's 0.35
// seconds of the tray's own time, which passes more slowly on a slow device.
pub const gathering_place = vec3(-3.6, -1.0, hand_height)
const gathering_ticks = 84

// The hand carries the dice no further than this from the middle, so that they clear the walls.
const room = vec3(half_width - 3.0, half_depth - 3.0, 100.0)

// Dice are `shifting` when they're moving but weren't thrown, so how they land doesn't count.
pub type Phase = resting | held(Hand) | thrown | shifting

// `direction` is in the die's own frame, and points at what it hit.
pub data Knock { die: Die, direction: Vector, speed: F64 }

// How deep a dent this leaves, if it's hard enough to leave one.
pub fn Knock.dent(self) -> F64? {
  if @speed > 28.0 { min(@speed * 0.011, 0.5) } else { none }
}

pub type Event = knock(Knock) | settled(Round)

pub type Tray {
  pub readonly pieces: List<Piece>,
  pub readonly phase: Phase,
  // The time since the dice were last let go or disturbed.
  seconds: F64 = 0.0,
}

// The dice start a little above the felt, and drop onto it.
pub fn Tray.new(shapes: [Frozen<Shape>]) -> Tray {
  pieces = List.filled_by(shapes.size, at => {
    place = F64(at) - 1.0
    position = vec3(4.0 * place, 1.0 - 2.0 * place.abs(), 3.0 + 0.5 * place)
    turn = Turn.from_rotation_vector(vec3(0.0, 0.0, 0.15 - 0.4 * place))
    Piece(shapes[at].value, Body { position, turn })
  })

  Tray { pieces, phase: :shifting }
}

pub fn Tray.is_moving(self) -> Bool {
  @phase != :resting or @pieces.any(piece => not piece.jiggle.is_over())
}

// Scoops up the dice. A throw that was under way is abandoned.
pub fn Tray.scoop(edit self, place: Vector) {
  // The hand starts afresh, even if another had the dice.
  claim @phase is :held(hand) and identical(hand.place, place) and hand.ticks == 0

  @phase = :held(Hand { place })
}

// Moves the hand, if the dice are held.
pub fn Tray.move_hand(edit self, place: Vector) {
  claim if (old @phase) is :held(_) { @phase is :held(_) } else { identical(@phase, old @phase) }

  if edit @phase is :held(hand) { hand.place = place }
}

// Lets go of the dice, if they're held.
pub fn Tray.release(edit self, velocity: Vector, edit rng: Rng) {
  claim if (old @phase) is :held(_) { @phase is :thrown } else { identical(self, old self) }

  if @phase is :held(_) { @fling(velocity, edit rng) }
}

// The dice always get a hop and a spin, so that they can't be placed on a chosen face.
pub fn Tray.fling(edit self, velocity: Vector, edit rng: Rng) {
  // Each throw gets its own six seconds.
  claim @phase is :thrown and @seconds == 0.0

  middle = (@pieces[0].body.position + @pieces[1].body.position + @pieces[2].body.position) / 3.0
  for edit piece in @pieces {
    // They fan out, so that flat ones don't all land in a heap.
    away = (piece.body.position - middle).normalize_or_zero()
    scatter = away * 3.0 + random_vector(edit rng).normalize_or_zero() * 1.5
    piece.body.velocity = at_most(velocity, fastest_fling) + scatter + hop_from(piece.body.position)
    piece.body.angular_momentum =
      random_vector(edit rng).normalize_or_zero() * (6.0 + 5.0 * rng.float())
  }

  @start(:thrown)
}

pub fn Tray.is_gathered(self) -> Bool { @phase is :held(hand) and hand.ticks == gathering_ticks }

// Flings the dice toward the far side, as Toss and Hurl do once they've gathered them.
pub fn Tray.fling_across(edit self, speed: F64, edit rng: Rng) {
  // How long the dice were held changes their odds, so it has to be the same for every toss.
  proved require @is_gathered()

  @fling(vec3(speed, speed * (0.4 * rng.float() - 0.05), 0.0), edit rng)
}

// A die that's let go before it has been lifted hops higher, so that it has as long to tumble.
fn hop_from(position: Vector) -> Vector {
  vec3(0.0, 0.0, 6.0 + 3.0 * max(0.0, carried_height - position.z))
}

// Lets the dice come to rest without counting how they land.
pub fn Tray.drop(edit self) {
  claim @phase == :shifting

  @start(:shifting)
}

fn Tray.start(edit self, phase: Phase) {
  (@phase, @seconds) = (phase, 0.0)
  for edit piece in @pieces { piece.body.stillness = 0.0 }
}

// Gives a die the shape that a knock has left it in, and lets its throw go on.
pub fn Tray.dent(edit self, die: Die, shape: Shape) {
  claim identical(@phase, old @phase) and identical(@seconds, old @seconds)

  edit piece = @pieces[Int(die)]
  piece = Piece { ..Piece(shape, piece.body), jiggle: piece.jiggle, last_bump: piece.last_bump }
}

// Gives a die a shape that was molded by hand, which spoils a throw that's under way.
pub fn Tray.remold(edit self, die: Die, shape: Shape) {
  claim @phase != :thrown

  @dent(die, shape)
  if @phase is not :held(_) { @drop() }
}

spec fn verdicts_in(events: [Event]) -> Int { events.count(event => event is :settled(_)) }

// Moves on by one tick, and adds what happened to `events`.
pub fn Tray.advance(edit self, edit events: List<Event>) {
  // A throw is read once, as it ends, and dice that weren't thrown are never read.
  spec was_thrown = (old @phase) is :thrown
  claim verdicts_in(events) - verdicts_in(old events)
    == if was_thrown and @phase is :resting { 1 } else { 0 }
  claim if was_thrown { @phase is :thrown | :resting } else { @phase is not :thrown }

  // It ends when all the dice are still, or after six seconds.
  claim if was_thrown {
    (@phase is :resting) == (@seconds >= 6.0 or @pieces.all(piece => piece.body.stillness >= 0.25))
  }

  for edit piece in @pieces {
    piece.jiggle.advance(tick)
    piece.last_bump *= 0.97
  }

  if @phase == :resting { return }
  for die in Die.all {
    for plane in sides { @bounce(die, plane, edit events) }
    for other in [die.next(), die.previous()] { @collide(die, other, edit events) }
  }

  @move_pieces()
  @seconds += tick
  is_over = @seconds >= longest_throw or @pieces.all(piece => piece.body.is_still())
  if is_over and @phase is not :held(_) {
    if @phase == :thrown { events.push(:settled(@round())) }
    @phase = :resting
  }
}

fn Tray.move_pieces(edit self) {
  if edit @phase is :held(hand) { hand.ticks += 1 }
  for at, edit piece in @pieces {
    if @phase is :held(hand) { hand.carry(edit piece.body, at, room) }

    // A die that's reshaped into its neighbor would otherwise shoot across the tray.
    if @phase == :shifting { piece.body.calm() }
    piece.body.fall(piece.solid)
  }
}

fn Tray.bounce(edit self, die: Die, plane: Plane, edit events: List<Event>) {
  claim verdicts_in(events) == verdicts_in(old events) and identical(@phase, old @phase)

  edit piece = @pieces[Int(die)]
  contact = piece.body.touching(piece.solid, plane) else return
  speed = -piece.body.velocity.dot(contact.normal)
  piece.body.rebound(piece.solid, contact)
  @feel(die, contact.normal, speed, edit events)
}

// Each pair comes here both ways round, and gets part of its push from each.
fn Tray.collide(edit self, die: Die, other: Die, edit events: List<Event>) {
  claim verdicts_in(events) == verdicts_in(old events) and identical(@phase, old @phase)

  (ours, theirs) = (@pieces[Int(die)], @pieces[Int(other)])
  contact = ours.touching(theirs) else return
  speed = (theirs.body.velocity - ours.body.velocity).dot(contact.normal)
  shove = contact.shove(
    ours.body.velocity_at(ours.solid, contact.point)
      - theirs.body.velocity_at(theirs.solid, contact.point),
    ours.body.spin(ours.solid) - theirs.body.spin(theirs.solid),
  )

  @pieces[Int(die)].body.receive(shove.times(0.4))
  @pieces[Int(other)].body.receive(shove.times(-0.4))
  @feel(die, contact.normal, speed, edit events)
  @feel(other, -contact.normal, speed, edit events)
}

fn Tray.feel(edit self, die: Die, normal: Vector, speed: F64, edit events: List<Event>) {
  edit piece = @pieces[Int(die)]
  if piece.feel(normal, speed) and @phase == :thrown {
    events.push(:knock(Knock { die, direction: piece.body.turn.inverse().rotate(-normal), speed }))
  }
}

fn Tray.round(self) -> Round {
  var round = Round { landings: [none, none, none] }
  for at, piece in @pieces { round.landings[at] = piece.body.landing(piece.solid) }
  round
}
