// The close-up picture of a die, and the cue that's drawn over it.
import browser
import vectors { vec2, vec3 }
import extra/space
import ../paint/camera { Camera, Spot }
import ../paint/canvas { Pen, draw_die, wipe }
import ../physics/body { Turn }
import ../physics/jiggle { Jiggle }
import ../rules/dice { Die }
import ../rules/game { Shapes }
import ./handling { close_up, first_turn, picture_size }
import ./session

// The canvas has this many pixels to each of the picture's, which smooths the die's edges.
const sharpness = 2.0

pub view Portrait(die: Die, turn: Turn, is_held: Bool) {
  var pen: Pen? = none
  var jiggle = Jiggle()
  var last_wobbled = session.game.edition_of(die)

  live edition = session.game.edition_of(die)

  // A die wobbles when it has been reshaped, as soon as nobody is holding it.
  task wobble {
    restart on @edition, is_held

    @jiggle = Jiggle()
    if is_held or @last_wobbled == @edition { return }
    @last_wobbled = @edition
    if Window.matches_media("(prefers-reduced-motion: reduce)") { return }

    @jiggle.bump(vec3(0.0, 0.0, 1.0), 6.0)
    var last_frame = await Window.next_frame()
    while not @jiggle.is_over() {
      now = await Window.next_frame()
      @jiggle.advance(min(now - last_frame, 35.0) / 1000.0)
      last_frame = now
    }
  }

  task repaint {
    restart on @pen is none, turn, @edition, @jiggle

    ready = @pen else return
    points = session.game.shape_of(die).points.map(point => @jiggle.bend(turn.rotate(point)))
    wipe(ready)
    draw_die(ready, die, points, close_up.enlarged(sharpness))
  }

  <canvas
    width={picture_size * sharpness}
    height={picture_size * sharpness}
    role="img"
    aria-label="The {die.label} die"
    on.mount={@pen = element.get_context("2d")}
  ></canvas>
}

// Each die in a snapshot has a square of this many pixels.
const snapshot_size = 168.0

// A small picture of three dice side by side, each as its close-up first shows it.
pub view Snapshot(shapes: Shapes, label: Str) {
  var pen: Pen? = none

  task repaint {
    restart on @pen is none, shapes

    ready = @pen else return
    wipe(ready)
    for die in Die.all {
      center = vec2(F64(Int(die)) + 0.5, 0.5) * snapshot_size
      camera = Camera { ..close_up.enlarged(snapshot_size / picture_size), center }
      draw_die(ready, die, shapes[Int(die)].points.map(point => first_turn.rotate(point)), camera)
    }
  }

  <canvas
    width={3.0 * snapshot_size}
    height={snapshot_size}
    role="img"
    aria-label={label}
    on.mount={@pen = element.get_context("2d")}
  ></canvas>
}

// An arrow that presses on the die where the pointer is, and a word for what that would make.
pub view Cue(spot: Spot, way_out: Spot, promise: Str) {
  live word = spot + way_out * 56.0

  <svg class="cue" viewBox="0 0 {picture_size} {picture_size}" aria-hidden="true">
    <path
      transform="translate({spot.x} {spot.y}) rotate({space.angle_of(way_out).to_degrees()})"
      d="M 4 0 L 18 -10 V -4 H 34 V 4 H 18 V 10 Z"
    />
    <text x={@word.x} y={@word.y}>{promise}</text>
  </svg>
}
