// The hand that carries the dice above the tray before they're flung.
import math { tau }
import vectors { vec3 }
import ../putty/mesh { Vector }
import ./body { Body, at_most, tick }

pub const hand_height = 3.0

// The dice's weight keeps them a little below the hand.
pub const carried_height = hand_height - 0.15

// How quickly, in parts a second, the hand's trail catches up with it, and the dice do.
const trail_rate = 18.0
const carry_rate = 22.0

// `trail` lags behind `place`, and the gap between them tells how fast the hand has been moving.
// `ticks` is how long it has held the dice.
pub data Hand { place: Vector, trail: Vector, ticks: Size = 0 }

pub fn Hand.new(place: Vector) -> Hand { Hand { place, trail: place } }

pub fn Hand.advance(edit self) {
  @trail = @trail.mix(@place, trail_rate * tick)
  @ticks += 1
}

// The dice leave a little slower than the hand, so that it takes a real flick to dent them.
pub fn Hand.velocity(self) -> Vector { (@place - @trail) * (0.7 * trail_rate) }

// Draws a die toward its seat in the hand, where it tumbles slowly. `room` limits how far the seats
// follow the hand from the origin.
pub fn Hand.carry(self, edit body: Body, seat: Int, room: Vector) {
  angle = tau * (0.25 - F64(seat) / 3.0)
  outward = vec3(angle.cos(), angle.sin(), 0.0)
  goal = @place.max(-room).min(room) + outward * 1.9
  wanted = at_most((goal - body.position) * (carry_rate / 2.0), 45.0)
  body.velocity = body.velocity.mix(wanted, 2.0 * carry_rate * tick)
  body.angular_momentum = body.angular_momentum.mix(outward * 1.5 + 0.6, 6.0 * tick)
}
