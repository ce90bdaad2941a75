// Draws the dice in their tray.
import browser
import math { tau }
import vectors { vec2, vec3 }
import ../physics/piece { Piece }
import ../physics/tray { Tray, half_depth, half_width }
import ../putty/mesh { Vector }
import ../putty/shape { Shape }
import ../rules/dice { Die }
import ./camera { Camera }
import ./canvas { Pen, draw_die, trace_outline, wipe }
import ./felt { draw_near_rim, draw_tray }

// There's room above the tray for dice that are in the air.
pub const scene_width = 600.0
pub const scene_height = 480.0
pub const overview: Camera = Camera(60.0, 42.0, 35.5, vec2(300.0, 262.0))

pub fn draw_scene(pen: Pen, tray: Tray, shapes: [Frozen<Shape>]) {
  lens = overview.enlarged(F64(pen.canvas.width) / scene_width)
  wipe(pen)
  draw_tray(pen, lens, () => {
    for piece in tray.pieces { draw_shadow(pen, piece, lens) }
  })

  for die in Die.all.sorted_by(die => tray.pieces[Int(die)].body.position.dot(lens.back)) {
    draw_die(pen, die, points_of(tray.pieces[Int(die)], shapes[Int(die)].value), lens)
  }

  draw_near_rim(pen, lens)
}

// Where a die's points are to be drawn, with its jiggle.
fn points_of(piece: Piece, shape: Shape) -> List<Vector> {
  // A die jiggles about its foot, so that it doesn't lift off the felt when it squashes.
  body = piece.body
  foot = vec3(0.0, 0.0, -piece.solid.reach(body.turn.inverse().rotate(vec3(0.0, 0.0, -1.0))))
  middle = body.position + vec3(0.0, 0.0, foot.z - piece.jiggle.bend(foot).z)
  shape.points.map(point => flattened(middle + piece.jiggle.bend(body.turn.rotate(point))))
}

// Whatever has sunk into the felt or a wall is drawn as squashed against it.
fn flattened(point: Vector) -> Vector {
  inside = point.max(vec3(-half_width, -half_depth, 0.0)).min(vec3(half_width, half_depth, 100.0))
  inside.mix(point, 0.1)
}

fn draw_shadow(pen: Pen, piece: Piece, lens: Camera) {
  cast = piece.solid.feet.map(foot => {
    point = piece.body.to_world(foot)
    vec3(point.x + 0.22 * point.z, point.y + 0.04 * point.z, 0.0)
  })

  outline = List.filled_by(20, step => {
    angle = tau * F64(step) / 20.0
    direction = vec3(angle.cos(), angle.sin(), 0.0)
    cast.max_by(point => point.dot(direction)) else panic("a die has feet")
  })

  // Not every browser can blur a shape, so this draws it off the canvas and keeps just its shadow.
  height = piece.body.position.z
  away = 2 * pen.canvas.width
  pen.save()
  pen.translate(-away, 0)
  pen.shadow_offset_x = away
  pen.shadow_blur = lens.zoom * (0.2 + 0.12 * height)
  pen.shadow_color = "rgb(4 24 22 / {0.7 / (1.0 + 0.2 * height)})"
  pen.fill_style = "black"
  pen.begin_path()
  trace_outline(pen, outline, lens)
  pen.fill()
  pen.restore()
}
