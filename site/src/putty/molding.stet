// The ways that putty gives. Each one proposes new points, and `Shape` decides whether they'll do.
import ../rules/dice { Axis, Face }
import ./mesh { Vector }
import ./shape { Shape, thinnest }

// A thumb drags the putty that's within this distance of it.
pub const thumb_radius = 1.05

// The line along which a pinch on `face` closes. It runs between that face and its opposite.
pub fn pinch_axis(shape: Shape, face: Face) -> Vector {
  (shape.normal_of(face) - shape.normal_of(face.opposite())).normalize_or_zero()
}

// Where a pinch is thinnest, and how much it tapers, from 0 for a slab to 1 for a wedge.
pub data Taper { thin_end: Vector, amount: F64 }

// A grip in the middle of a face makes a slab, and one at its edge makes a wedge.
pub fn taper_at(shape: Shape, face: Face, grip: Vector) -> Taper {
  axis = pinch_axis(shape, face)
  off_center = grip - axis * grip.dot(axis)
  thin_end = off_center.normalize() else return Taper { thin_end: Vector.zero(), amount: 0.0 }
  Taper {
    thin_end,
    amount: ((off_center.length() / shape.reach(thin_end) - 0.5) / 0.2).clamp(0.0, 1.0),
  }
}

// Pinches `face` and its opposite together, by `depth` where the fingers are. A negative depth
// draws them apart.
pub fn pinched(shape: Shape, face: Face, grip: Vector, depth: F64) -> Shape {
  axis = pinch_axis(shape, face)
  taper = taper_at(shape, face, grip)
  (height, length) = (shape.reach(axis), max(shape.reach(taper.thin_end), thinnest))
  strain = (depth / height).clamp(-1.5, 0.9)

  as_far_as_it_gives(shape, share => shape.points.map(point => {
    level = point.dot(axis)
    squash =
      strain * share * (1.0 - taper.amount * (1.0 - point.dot(taper.thin_end) / length) / 2.0)

    // What's squeezed out bulges at the sides, most of all halfway between the fingers.
    bulge = 1.0 + 0.1 * squash * (1.0 - (level / height).powi(2))
    (point - axis * level) * bulge + axis * (level * (1.0 - squash))
  }))
}

// Flattens a pair of faces just a little.
pub fn patted(shape: Shape, axis: Axis) -> Shape {
  face = Face.all[2 * axis]
  pinched(shape, face, Vector.zero(), 0.05 * shape.reach(pinch_axis(shape, face)))
}

// Drags the putty at `spot` along `push`, which leaves a dent if that's inward and a lump if not.
pub fn thumbed(shape: Shape, spot: Vector, push: Vector) -> Shape {
  // Moving in short strokes lets the putty flow ahead of the thumb instead of folding over.
  strokes = 8
  as_far_as_it_gives(shape, share => {
    stroke = push * (share / F64(strokes))
    var points = shape.points
    for done in 0..strokes {
      thumb = spot + stroke * F64(done)
      for edit point in points {
        nearness = max(0.0, 1.0 - (point - thumb).length_squared() / thumb_radius.powi(2))
        point += stroke * nearness.powi(2)
      }
    }

    points
  })
}

// Flattens whatever sticks out furthest along `direction`, as hitting a wall would.
pub fn knocked(shape: Shape, direction: Vector, depth: F64) -> Shape {
  tip = shape.reach(direction)
  as_far_as_it_gives(shape, share => shape.points.map(point => {
    nearness = max(0.0, 1.0 - (tip - point.dot(direction)) / (2.3 * depth))
    point - direction * (depth * share * nearness.powi(2))
  }))
}

// `mold` gives the points after some share of a change. If the whole change would ruin the die,
// the putty stiffens, and goes only as far as it can.
fn as_far_as_it_gives(shape: Shape, mold: fn(F64) -> List<Vector>) -> Shape {
  if Shape.molded_from(mold(1.0)) is some(whole) { return whole }

  var best = shape, share = 0.0, step = 0.5
  for _ in 0..6 {
    if Shape.molded_from(mold(share + step)) is some(further) {
      best = further
      share += step
    }

    step /= 2.0
  }

  best
}
