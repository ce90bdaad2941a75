// Works out what a drag over the close-up of a die does to it.
import vectors { vec2, vec3 }
import ../paint/camera { Camera, Spot }
import ../physics/body { Turn }
import ../putty/mesh { Vector, mesh }
import ../putty/molding { pinch_axis, pinched, taper_at, thumbed }
import ../putty/shape { Shape }
import ../rules/dice { Face }

// The close-up is a square of this size.
pub const picture_size = 290.0
pub const close_up: Camera = Camera(30.0, 18.0, 56.0, vec2(picture_size, picture_size) / 2.0)

// A die starts with a corner toward the viewer, so that all three of its numbers show.
pub const first_turn: Turn = Turn.from_rotation_vector(vec3(0.0, 0.0, -0.66))

// A drag has to go this far before it molds, so that a click or a slip doesn't clear the tallies.
const slack = 3.0

pub table Tool | label: Str | hint: Str {
  pinch        | "Pinch"    | "Drag a face inward for a slab, an edge for a wedge, or outward for a bar."
  thumb        | "Thumb"    | "Drag any spot inward for a dent, or outward for a lump."
}

// A place where a die is held. `point` and `outward` are in the die's own frame.
pub data Grip { tool: Tool, face: Face, point: Vector, outward: Vector }

// The part of the die that's under `spot`, if any is.
pub fn grip_at(tool: Tool, shape: Shape, turn: Turn, spot: Spot) -> Grip? {
  ray = close_up.ray_through(spot)
  points = shape.points.map(point => turn.rotate(point))
  var nearest = F64.infinity(), grip: Grip? = none
  for face in Face.all {
    for triangle in mesh.faces[Int(face)] {
      (a, b, c) = (points[triangle.a.point], points[triangle.b.point], points[triangle.c.point])
      distance = ray.intersect_triangle(a, b, c) else continue
      if distance >= nearest { continue }

      nearest = distance
      outward = match tool {
        :pinch => pinch_axis(shape, face)
        :thumb => triangle.facing(shape.points).normalize_or_zero()
      }

      grip = Grip { tool, face, point: turn.inverse().rotate(ray.at(distance)), outward }
    }
  }

  grip
}

// Two fingers take hold of the pair of faces that lies most nearly along the line between them.
pub fn grip_between(shape: Shape, turn: Turn, line: Spot) -> Grip {
  face = Face.all.max_by(face => close_up.flatten(turn.rotate(pinch_axis(shape, face))).dot(line))
    else panic("a die has faces")
  Grip { tool: :pinch, face, point: Vector.zero(), outward: pinch_axis(shape, face) }
}

// The way to drag in the picture to pull a grip outward. If it faces the viewer squarely there's no
// such way, so up stands in for it.
pub fn Grip.way_out(self, turn: Turn) -> Spot {
  way = close_up.flatten(turn.rotate(@outward))
  if way.length() < 0.25 { vec2(0.0, -1.0) } else { way / way.length() }
}

// What pushing here would make.
pub fn Grip.promise(self, shape: Shape) -> Str {
  if @tool == :thumb { return "dent" }
  if taper_at(shape, @face, @point).amount < 0.5 { "slab" } else { "wedge" }
}

pub fn Grip.dragged(self, shape: Shape, turn: Turn, drag: Spot) -> Shape {
  way = @way_out(turn)
  pull = drag.dot(way)
  match @tool {
    :pinch if pull.abs() > slack => {
      // A die's odds are sensitive to a pinch, so it moves less than the pointer does.
      pinched(shape, @face, @point, -0.75 * (pull - slack.copysign(pull)) / close_up.zoom)
    }
    :thumb if drag.length() > slack => {
      sideways = turn.inverse().rotate(close_up.across(drag - way * pull))
      thumbed(shape, @point, @outward * (pull / close_up.zoom) + sideways)
    }
    else => shape
  }
}

// Rolls the die as if it were a ball under the pointer.
pub fn turned(turn: Turn, drag: Spot) -> Turn {
  roll = Turn.from_rotation_vector(close_up.back.cross(close_up.across(drag)) * 0.7)
  roll.times(turn).normalize() else turn
}
