// How fast the player's pointer is moving. This goes by the times at which the browser saw it, and
// knows nothing of frames or of the tray's ticks, so a slow page can't change it.
import ../putty/mesh { Vector }

// How quickly, in parts a second, an earlier speed is forgotten.
const forgetting_rate = 18.0

// A pointer is reported only now and then, so it isn't taken to have stopped for this many seconds.
const longest_silence = 0.05

// Where the pointer was at some time, in seconds, and how it had lately been moving.
data Sighting { place: Vector, time: F64, velocity: Vector = Vector.zero() }

// Between two sightings the pointer is taken to have moved steadily, which is the gentlest way.
fn Sighting.then(self, place: Vector, time: F64) -> Sighting {
  seconds = time - @time
  if seconds <= 0.0 { return Sighting { ..self, place } }
  steady = (place - @place) / seconds
  Sighting { place, time, velocity: steady.mix(@velocity, share_left_after(seconds)) }
}

fn share_left_after(seconds: F64) -> F64 { (-forgetting_rate * seconds).exp() }

pub type Stroke { earlier: Sighting, latest: Sighting }

pub fn Stroke.new(place: Vector, time: F64) -> Stroke {
  claim identical(result.latest.velocity, Vector.zero())

  Stroke { earlier: Sighting { place, time }, latest: Sighting { place, time } }
}

// Moves that a coarse clock gives the same time count as one.
pub fn Stroke.extend(edit self, place: Vector, time: F64) {
  if time > @latest.time { @earlier = @latest }
  @latest = @earlier.then(place, max(time, @latest.time))
}

// The dice leave a little slower than the hand, so that it takes a real flick to dent them.
pub fn Stroke.fling_at(self, time: F64) -> Vector {
  @latest.velocity * (0.7 * share_left_after(max(0.0, time - @latest.time - longest_silence)))
}
