import random
import vectors { vec3 }

fn across(x: F64) -> Vector { vec3(x, 0.0, 3.0) }

// A pointer that rests for a second, and then crosses half the tray steadily in this many moves.
fn carried(seconds: F64, moves: Int) -> Stroke {
  var stroke = Stroke(across(-4.0), 0.0)
  for move in 1..=moves {
    share = F64(move) / F64(moves)
    stroke.extend(across(8.0 * share - 4.0), 1.0 + seconds * share)
  }

  stroke
}

test "the dice leave at seven tenths of a steady hand's speed, however often it's reported" {
  fling = carried(0.4, each(3, 6, 24, 400)).fling_at(1.4)
  expect fling.x.is_near(14.0, 0.2) and fling.y == 0.0 and fling.z == 0.0
}

test "a hand keeps its speed until its next report is overdue, and then loses it" {
  stroke = carried(0.15, 9)
  expect stroke.fling_at(1.15).x.is_near(34.0, 0.5)
  expect stroke.fling_at(1.19) == stroke.fling_at(1.15)
  expect stroke.fling_at(1.3).x < 6.0 and stroke.fling_at(1.6).x < 0.1
}

test "a move that's heard of all at once, after a rest or with no time to it, is gentle" {
  expect carried(0.05, 1).fling_at(1.05).x < 6.0
  var stroke = Stroke(across(-4.0), 7.0)
  for time in [7.0, 6.9] { stroke.extend(across(4.0), time) }
  expect stroke.fling_at(7.0) == Vector.zero()
}

test "moves that have the same time count as one" {
  var stroke = carried(0.4, 4), plain = carried(0.4, 4)
  for x in [4.5, 5.0, 6.0] { stroke.extend(across(x), 1.5) }
  plain.extend(across(6.0), 1.5)
  expect stroke.fling_at(1.5) == plain.fling_at(1.5)
}

test "no fling is faster than the hand ever went, whichever of its moves are heard" (seed: Int) {
  var rng = random.new(seed), place = across(0.0), time = 1000.0 * rng.float()
  var stroke = Stroke(place, time)
  one_in = 1 + rng.below(30)
  for _ in 0..200 {
    seconds = 0.02 * rng.float()
    way = vec3(1.0 + rng.normal(), rng.normal(), 0.0).normalize_or_zero()
    (place, time) = (place + way * (20.0 * seconds), time + seconds)
    if rng.below(one_in) == 0 { stroke.extend(place, time) }
    expect stroke.fling_at(time).length() <= 14.001
  }
}
