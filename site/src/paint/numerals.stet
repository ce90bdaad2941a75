// The numerals that are pressed into the dice. Each is kept as a map of distances from its strokes,
// so that it stays sharp however far the putty stretches it.
import vectors { vec2 }
import ./camera { Spot }

type Stroke = List<Spot>

// A map has this many samples each way, and covers this much of its face each way from the middle.
const samples = 40
const extent = 0.75
const steps_per_unit = 400.0

const maps: List<List<u8>> = List.filled_by(9, at => map_of(strokes_of(at + 1)))

// How far a place on a face is from the middle of the nearest stroke of a number from 1 to 9.
pub fn distance_to_numeral(number: Int, across: F64, up: F64) -> F64 {
  if across.abs() >= extent or up.abs() >= extent { return 1.0 }

  per_unit = F64(samples - 1) / (2.0 * extent)
  (x, y) = ((across + extent) * per_unit, (up + extent) * per_unit)
  (column, row) = (x.to_int_clamped(0, samples - 2), y.to_int_clamped(0, samples - 2))
  map = maps[number - 1]
  at = row * samples + column
  low = mix(F64(map[at]), F64(map[at + 1]), x - F64(column))
  high = mix(F64(map[at + samples]), F64(map[at + samples + 1]), x - F64(column))
  mix(low, high, y - F64(row)) / steps_per_unit
}

fn mix(from: F64, to: F64, share: F64) -> F64 { from + (to - from) * share }

fn strokes_of(number: Int) -> List<Stroke> {
  // A dot tells a 6 from a 9, whichever way up it lies.
  dot = line([(0.46, -0.45), (0.461, -0.45)])
  match number {
    1 => [line([(-0.18, 0.27), (0.05, 0.45), (0.05, -0.45)])]
    2 => [arc(0.2, 0.25, 165.0, -40.0) + line([(-0.26, -0.45), (0.28, -0.45)])]
    3 => [arc(0.235, 0.215, 155.0, -95.0), arc(-0.21, 0.24, 95.0, -160.0)]
    4 => [line([(0.15, -0.45), (0.15, 0.45), (-0.33, -0.19), (0.33, -0.19)])]
    5 => [line([(0.22, 0.45), (-0.17, 0.45)]) + arc(-0.17, 0.28, 138.0, -150.0)]
    6 => [arc(-0.18, 0.27, 0.0, 360.0), line([(0.11, 0.45), (-0.22, -0.025)]), dot]
    7 => [line([(-0.27, 0.45), (0.28, 0.45), (-0.08, -0.45)])]
    8 => [arc(0.245, 0.205, 0.0, 360.0), arc(-0.205, 0.245, 0.0, 360.0)]
    else => [arc(0.18, 0.27, 0.0, 360.0), line([(-0.11, -0.45), (0.22, 0.025)]), dot]
  }
}

fn line(places: [(F64, F64)]) -> Stroke { places.map(((x, y)) => vec2(x, y)) }

// Part of a circle whose center is `height` above the middle of the face. Angles are in degrees.
fn arc(height: F64, radius: F64, from: F64, to: F64) -> Stroke {
  List.filled_by(17, step => {
    angle = mix(from, to, F64(step) / 16.0).to_radians()
    vec2(angle.cos() * radius, height + angle.sin() * radius)
  })
}

fn map_of(strokes: [Stroke]) -> List<u8> {
  List.filled_by(samples * samples, at => {
    place = vec2(F64(at % samples), F64(at / samples)) * (2.0 * extent / F64(samples - 1)) - extent
    var nearest = 1.0
    for stroke in strokes {
      for end in 1..stroke.size {
        nearest = min(nearest, distance_to_segment(place, stroke[end - 1], stroke[end]))
      }
    }

    u8((nearest * steps_per_unit).round().to_int_clamped(0, 255))
  })
}

fn distance_to_segment(place: Spot, from: Spot, to: Spot) -> F64 {
  share = ((place - from).dot(to - from) / (to - from).length_squared()).clamp(0.0, 1.0)
  (place - from.mix(to, share)).length()
}
