// Draws the tray itself: a wooden rim around green felt.
import browser
import math { pi }
import vectors { vec3 }
import ../physics/tray { half_depth, half_width }
import ../putty/mesh { Vector }
import ./camera { Camera }
import ./canvas { Pen, trace_outline }

const rim_height = 0.9
const rim_width = 0.6

// The tray's outline at some height, `margin` outside its walls.
fn outline(margin: F64, height: F64) -> List<Vector> {
  inset = 0.5
  var points = List<Vector>()
  for quarter, (x, y) in [(1.0, 1.0), (-1.0, 1.0), (-1.0, -1.0), (1.0, -1.0)] {
    corner = vec3(x * (half_width - inset), y * (half_depth - inset), height)
    for step in 0..=8 {
      angle = (F64(quarter) + F64(step) / 8.0) * pi / 2.0
      points.push(corner + vec3(angle.cos(), angle.sin(), 0.0) * (inset + margin))
    }
  }

  points
}

fn begin_outline(pen: Pen, camera: Camera, margin: F64, height: F64) {
  pen.begin_path()
  trace_outline(pen, outline(margin, height), camera)
}

// Draws all that's behind the dice. `shadows` is called to draw on the felt.
pub fn draw_tray(pen: Pen, camera: Camera, shadows: fn()) {
  // The outside of the tray is a stack of its outlines.
  pen.fill_style = "#8a5a33"
  for layer in 0..6 {
    begin_outline(pen, camera, rim_width, 0.2 * F64(layer) - 0.3)
    pen.fill()
  }

  pen.save()
  begin_outline(pen, camera, 0.05, rim_height)
  pen.fill_style = "#7a4d2b"
  pen.fill()
  pen.clip()
  draw_felt(pen, camera)
  shadows()
  pen.restore()
  draw_rim(pen, camera)
}

fn draw_felt(pen: Pen, camera: Camera) {
  (x, y) = (camera.center.x, camera.center.y)
  felt = pen.create_radial_gradient(x - camera.zoom, y, camera.zoom, x, y, 9.5 * camera.zoom)
  felt.add_color_stop(0, "#34786a")
  felt.add_color_stop(1, "#1b4a44")
  begin_outline(pen, camera, 0.0, 0.0)
  pen.fill_style = felt
  pen.fill()

  // A line of stitches runs around the edge.
  begin_outline(pen, camera, -0.4, 0.0)
  pen.set_line_dash([0.25 * camera.zoom, 0.2 * camera.zoom])
  pen.line_width = 0.04 * camera.zoom
  pen.stroke_style = "rgb(255 245 220 / 0.2)"
  pen.stroke()
}

fn draw_rim(pen: Pen, camera: Camera) {
  wood = pen.create_linear_gradient(0, 0, pen.canvas.width, pen.canvas.height)
  wood.add_color_stop(0, "#e0b27d")
  wood.add_color_stop(1, "#bf8950")
  begin_outline(pen, camera, rim_width, rim_height)
  trace_outline(pen, outline(0.0, rim_height), camera)
  pen.fill_style = wood
  pen.fill(:evenodd)
}

// The near side of the rim hides the foot of a die that's against it, so it's drawn again last.
pub fn draw_near_rim(pen: Pen, camera: Camera) {
  edge = camera.project(vec3(0.0, -half_depth, rim_height)).y.floor()
  pen.save()
  pen.begin_path()
  pen.rect(0, edge, pen.canvas.width, 0.4 * camera.zoom)
  pen.clip()
  draw_rim(pen, camera)
  pen.restore()
}
