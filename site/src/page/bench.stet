// One die, held up close to be turned and molded.
import browser
import vectors { vec2, vec3 }
import ../paint/camera { Camera, Spot }
import ../paint/canvas { Pen, draw_die, wipe }
import ../physics/body { Turn }
import ../rules/dice { Die }
import ./session

// The picture is a square of this size, and its canvas has two pixels to each of those.
const size = 290.0
const close_up: Camera = Camera(30.0, 18.0, 56.0, vec2(size / 2.0, size / 2.0))

// A die starts with a corner toward the viewer, so that all three of its numbers show.
const first_turn: Turn = Turn.from_rotation_vector(vec3(0.0, 0.0, -0.66))

// Rolls the die as if it were a ball under the pointer.
fn turned(turn: Turn, drag: Spot) -> Turn {
  roll = Turn.from_rotation_vector(close_up.back.cross(close_up.across(drag)) * 0.7)
  roll.times(turn).normalize() else turn
}

pub view Bench(die: Die) {
  var pen: Pen? = none
  var turn = first_turn
  var is_turning = false

  task repaint {
    restart on @pen is none, @turn, session.game.edition_of(die)

    ready = @pen else return
    pose = @turn
    wipe(ready)
    points = session.game.shape_of(die).points.map(point => pose.rotate(point))
    draw_die(ready, die, points, close_up.enlarged(2.0))
  }

  <div class="bench">
    <canvas
      width="580"
      height="580"
      role="img"
      aria-label="The {die.label} die"
      on.mount={@pen = element.get_context("2d")}
      on.pointerdown={@is_turning = true}
      on.pointermove={if @is_turning { @turn = turned(@turn, vec2(event.dx, event.dy)) }}
      on.pointerup={@is_turning = false}
      on.pointercancel={@is_turning = false}
    ></canvas>
  </div>
}
