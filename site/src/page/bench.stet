// One die, held up close to be turned and molded.
import browser
import vectors { vec2, vec3 }
import extra/space
import ../paint/camera { Spot }
import ../paint/canvas { Pen, draw_die, wipe }
import ../physics/body { Turn }
import ../putty/shape { Shape }
import ../rules/dice { Die }
import ./handling { Grip, Tool, close_up, grip_at, picture_size, turned }
import ./session

// A die starts with a corner toward the viewer, so that all three of its numbers show.
const first_turn: Turn = Turn.from_rotation_vector(vec3(0.0, 0.0, -0.66))

// A press has to move this far before it molds, so that a click doesn't clear the tallies.
const slack = 3.0

// A drag that molds a die always works from the shape that it began with. `edition` is the one that
// it last saw, so it can let go if something else reshapes the die.
data Hold { grip: Grip, from: Spot, shape: Frozen<Shape>, edition: Size, has_molded: Bool = false }

type Gesture = turning | molding(Hold)

fn spot_of(event: PointerEvent) -> Spot { vec2(event.x, event.y) * (picture_size / event.width) }

pub view Bench(die: Die, tool: Tool) {
  var pen: Pen? = none
  var turn = first_turn
  var gesture: Gesture? = none
  var pointer_id = 0
  var pointer: Spot? = none

  live edition = session.game.edition_of(die)

  // What a press would take hold of.
  var offer: Grip? = none

  fn shape() -> Frozen<Shape> { session.game.shape_of(die) }

  fn press(event: PointerEvent) {
    if event.button != 0 or @gesture is not none { return }
    from = spot_of(event)
    (@pointer_id, @pointer, @offer) = (event.id, from, none)
    @gesture = match grip_at(tool, shape().value, @turn, from) {
      some(grip) => :molding(Hold { grip, from, shape: shape(), edition: @edition })
      none => :turning
    }
  }

  fn move(event: PointerEvent) {
    if @gesture is not none and event.id != @pointer_id { return }
    spot = spot_of(event)
    match @gesture {
      none => @offer = grip_at(tool, shape().value, @turn, spot)
      some(:turning) => @turn = turned(@turn, spot - (@pointer else spot))
      some(:molding(hold)) => mold(hold, spot - hold.from)
    }

    @pointer = spot
  }

  fn mold(hold: Hold, drag: Spot) {
    if hold.edition != @edition or (not hold.has_molded and drag.length() < slack) { return }
    molded = hold.grip.dragged(hold.shape.value, @turn, drag)
    if session.reshape(die, molded, begins_step: not hold.has_molded) {
      @gesture = :molding(Hold { ..hold, edition: @edition, has_molded: true })
    }
  }

  fn release(event: PointerEvent) {
    if event.id == @pointer_id { @gesture = none }
  }

  task repaint {
    restart on @pen is none, @turn, @edition

    ready = @pen else return
    pose = @turn
    wipe(ready)
    draw_die(ready, die, shape().points.map(point => pose.rotate(point)), close_up.enlarged(2.0))
  }

  <div class="bench" class.held={@gesture is not none} class.offering={@offer is not none}>
    <canvas
      width={picture_size * 2.0}
      height={picture_size * 2.0}
      role="img"
      aria-label="The {die.label} die"
      on.mount={@pen = element.get_context("2d")}
      on.pointerdown={press(event)}
      on.pointermove={move(event)}
      on.pointerup={release(event)}
      on.pointercancel={release(event)}
      on.pointerleave={@offer = none}
    ></canvas>
    if @offer is some(grip) and @pointer is some(spot) {
      <Cue spot={spot} way_out={grip.way_out(@turn)} promise={grip.promise(shape().value)}/>
    }
  </div>
}

// An arrow that presses on the die where the pointer is, and a word for what that would make.
view Cue(spot: Spot, way_out: Spot, promise: Str) {
  live word = spot + way_out * 56.0

  <svg class="cue" viewBox="0 0 {picture_size} {picture_size}" aria-hidden="true">
    <path
      transform="translate({spot.x} {spot.y}) rotate({space.angle_of(way_out).to_degrees()})"
      d="M 4 0 L 18 -10 V -4 H 34 V 4 H 18 V 10 Z"
    />
    <text x={@word.x} y={@word.y}>{promise}</text>
  </svg>
}
