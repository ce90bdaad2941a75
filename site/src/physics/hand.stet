// The hand that carries the dice above the tray before they're flung.
import math { tau }
import vectors { vec3 }
import ../putty/mesh { Vector }
import ./body { Body, at_most, tick }

pub const hand_height = 3.0

// The dice's weight keeps them a little below the hand.
pub const carried_height = hand_height - 0.15

// How quickly, in parts a second, the dice catch up with the hand.
const carry_rate = 22.0

// `ticks` is how long it has held the dice.
pub data Hand { place: Vector, ticks: Size = 0 }

// Draws a die toward its seat in the hand, where it tumbles slowly. `room` limits how far the seats
// follow the hand from the origin.
pub fn Hand.carry(self, edit body: Body, seat: Int, room: Vector) {
  angle = tau * (0.25 - F64(seat) / 3.0)
  outward = vec3(angle.cos(), angle.sin(), 0.0)
  goal = @place.max(-room).min(room) + outward * 1.9
  wanted = at_most((goal - body.position) * (carry_rate / 2.0), 45.0)
  body.velocity = body.velocity.mix(wanted, 2.0 * carry_rate * tick)
  body.angular_momentum = body.angular_momentum.mix(outward * 1.5 + 0.6, 6.0 * tick)
}
