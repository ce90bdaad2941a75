import random { Rng }
import ../putty/molding { pinched, thumbed }
import ../rules/dice { Face }
import ./body { random_vector }
import ./helpers { random_turn }

// A slow, plain search for where two dice touch, which tries every foot against every plane.
fn plain_contact(ours: Piece, theirs: Piece) -> Contact? {
  var patch = Patch(), way_out = Vector.zero()
  for foot in ours.solid.feet {
    point = theirs.body.turn.inverse().rotate(ours.body.to_world(foot) - theirs.body.position)
    exit = theirs.wrapping.min_by(plane => plane.depth_of(point)) else panic("a die has feet")
    depth = exit.depth_of(point)
    if depth <= 0.0 or point.length() > theirs.solid.radius { continue }
    patch.add(foot, depth)
    way_out += exit.normal * depth.powi(3)
  }

  patch.contact(ours.body, theirs.body.turn.rotate(try way_out.normalize()))
}

// The same for a die and the felt or a wall.
fn plain_contact_with(piece: Piece, plane: Plane) -> Contact? {
  body = piece.body
  normal = body.turn.inverse().rotate(plane.normal)
  var patch = Patch()
  for foot in piece.solid.feet {
    depth = plane.depth_of(body.position) - foot.dot(normal)
    if depth > 0.0 { patch.add(foot, depth) }
  }

  patch.contact(body, plane.normal)
}

fn molded_piece(edit rng: Rng, strokes: Int) -> Piece {
  var shape = Shape.cube()
  for _ in 0..strokes {
    grip = shape.points[rng.below(shape.points.size)]
    shape = pinched(shape, Face.all[rng.below(6)], grip, 0.6 * rng.normal())
    spot = shape.points[rng.below(shape.points.size)]
    shape = thumbed(shape, spot, random_vector(edit rng) * 0.5)
  }

  Piece(shape, Body { position: Vector.zero(), turn: random_turn(edit rng) })
}

test "the shortcuts find exactly the contacts that trying every foot does" {
  set_time_limit(120s)
  seed = each(0..8)
  var rng = random.new(seed), touches = 0
  var ours = molded_piece(edit rng, seed % 4), theirs = molded_piece(edit rng, seed / 2)
  for _ in 0..100 {
    direction = random_vector(edit rng).normalize_or_zero()
    ours.body = Body {
      position: direction * (1.0 + 3.0 * rng.float()),
      turn: random_turn(edit rng),
    }

    theirs.body.turn = random_turn(edit rng)
    expect ours.touching(theirs) == plain_contact(ours, theirs)
    if ours.touching(theirs) is not none { touches += 1 }

    wall = Plane { normal: direction, offset: 1.0 }
    expect ours.body.touching(ours.solid, wall) == plain_contact_with(ours, wall)
  }

  expect 20 <= touches <= 80
}
