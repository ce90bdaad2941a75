// How putty takes the light. A color is a vector of red, green and blue, each from 0 to 255.
import vectors { vec3 }
import ../putty/mesh { Vector }
import ../rules/dice { Die }
import ./camera { Spot }
import ./numerals { distance_to_numeral }

// Putty glows a little, so its shadows are a deeper hue and not a gray.
data Putty { lit: Vector, shaded: Vector, ink: Vector }

const cream = vec3(255.0, 249.0, 235.0)
const cocoa = vec3(84.0, 44.0, 18.0)

// These are in the order of `Die.all`.
const putties = [
  Putty { lit: vec3(255.0, 124.0, 106.0), shaded: vec3(150.0, 36.0, 58.0), ink: cream },
  Putty { lit: vec3(255.0, 206.0, 84.0), shaded: vec3(178.0, 98.0, 22.0), ink: cocoa },
  Putty { lit: vec3(96.0, 186.0, 250.0), shaded: vec3(34.0, 70.0, 156.0), ink: cream },
]

// The lamp is over the viewer's left shoulder, and a surface that faces `glint` reflects it.
const lamp: Vector = vec3(-0.45, 0.62, 0.64).normalize_or_zero()
const glint: Vector = (lamp + vec3(0.0, 0.0, 1.0)).normalize_or_zero()

// Half the width of a numeral's stroke.
const stroke = 0.085

// The color at `place` on a face. `normal` is in the camera's frame, where z is toward the viewer.
pub fn color_of(die: Die, number: Int, place: Spot, normal: Vector) -> Vector {
  putty = putties[Int(die)]
  light = ramp(normal.dot(lamp), -0.45, 1.05)
  distance = distance_to_numeral(number, place.x, place.y)

  // The numeral lies in a groove, whose walls are in shade.
  groove = 1.0 - ramp(distance, stroke, stroke + 0.06)
  ink = 1.0 - ramp(distance, stroke - 0.012, stroke + 0.006)
  body = putty.shaded.mix(putty.lit, light * (1.0 - 0.45 * groove))
  sheen = ramp(normal.dot(glint), 0.86, 1.0)
  body.mix(putty.ink * (0.72 + 0.28 * light), ink).mix(cream, 0.24 * sheen * sheen)
}

// Rises smoothly from 0 to 1 as `value` goes from `low` to `high`.
fn ramp(value: F64, low: F64, high: F64) -> F64 {
  share = ((value - low) / (high - low)).clamp(0.0, 1.0)
  share * share * (3.0 - 2.0 * share)
}
