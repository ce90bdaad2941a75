// Puts dice and outlines on a canvas.
import browser
import ../putty/mesh { Vector }
import ../rules/dice { Die }
import ./camera { Camera }
import ./sprite { sprite_of }

pub type Pen = CanvasRenderingContext2D

pub fn wipe(pen: Pen) { pen.clear_rect(0, 0, pen.canvas.width, pen.canvas.height) }

// Putting pixels straight on the canvas would erase what's around the die, so they go by way of a
// scratch canvas.
pub fn draw_die(pen: Pen, die: Die, points: [Vector], camera: Camera) {
  sprite = sprite_of(die, points, camera)
  scratch = OffscreenCanvas(sprite.width, sprite.height)
  scratch_pen = scratch.get_context("2d") else return
  pixels = ImageData(Uint8ClampedArray(sprite.pixels), sprite.width, sprite.height)
  scratch_pen.put_image_data(pixels, 0, 0)
  pen.draw_image(scratch, sprite.left, sprite.top)
}

// Adds a closed shape in the world to the pen's path.
pub fn trace_outline(pen: Pen, points: [Vector], camera: Camera) {
  for at, point in points {
    spot = camera.project(point)
    if at == 0 { pen.move_to(spot.x, spot.y) } else { pen.line_to(spot.x, spot.y) }
  }

  pen.close_path()
}
