// One die, held up close to be turned and molded.
import browser
import vectors { vec2 }
import ../paint/camera { Spot }
import ../putty/shape { Shape }
import ../rules/dice { Die }
import ./handling { Grip, Tool, first_turn, grip_at, grip_between, picture_size, turned }
import ./portrait { Cue, Portrait }
import ./session

// How far one press of a key drags.
const key_step = 14.0
const middle = vec2(picture_size / 2.0, picture_size / 2.0)

// A drag that molds a die always works from the shape that it began with. `edition` is the one that
// it last saw, so it can let go if something else reshapes the die.
data Hold { grip: Grip, shape: Frozen<Shape>, edition: Size, has_molded: Bool = false }

// One pointer drags from a spot, and two squeeze from the distance that they began apart.
type Gesture = turning | dragging(from: Spot) | squeezing(gap: F64)

fn spot_of(event: PointerEvent) -> Spot { vec2(event.x, event.y) * (picture_size / event.width) }

pub view Bench(die: Die, tool: Tool) {
  var turn = first_turn
  var gesture: Gesture? = none
  var hold: Hold? = none

  // The pointers that are down, of which there are at most two.
  var pointers = Map<Int, Spot>()

  // Where the pointer is hovering, or the keys are aimed.
  var aim: Spot? = none

  live edition = session.game.edition_of(die)
  live shape = session.game.shape_of(die)

  // What a press at the aim would take hold of.
  live offer = if @aim is some(spot) { grip_at(tool, @shape.value, @turn, spot) } else { none }

  fn take_hold(grip: Grip) { @hold = Hold { grip, shape: @shape, edition: @edition } }

  fn press(event: PointerEvent) {
    if event.button != 0 or @pointers.size == 2 { return }
    spot = spot_of(event)
    @pointers[event.id] = spot
    @aim = none
    if @pointers.values() is [first, second] {
      take_hold(grip_between(@shape.value, @turn, second - first))
      @gesture = :squeezing((second - first).length())
    } else if grip_at(tool, @shape.value, @turn, spot) is some(grip) {
      take_hold(grip)
      @gesture = :dragging(spot)
    } else {
      @gesture = :turning
    }
  }

  fn move(event: PointerEvent) {
    spot = spot_of(event)
    if @pointers.is_empty() { @aim = spot }
    last = @pointers.get(event.id) else return
    @pointers[event.id] = spot
    match @gesture {
      some(:turning) => @turn = turned(@turn, spot - last)
      some(:dragging(from)) => mold(spot - from)
      some(:squeezing(gap)) => squeeze(gap)
      none => {}
    }
  }

  fn squeeze(first_gap: F64) {
    [first, second] = @pointers.values() else return
    way_out = @hold?.grip.way_out(@turn) else return
    mold(way_out * (0.7 * ((second - first).length() - first_gap)))
  }

  fn mold(drag: Spot) {
    held = @hold else return
    if held.edition != @edition { return }
    molded = held.grip.dragged(held.shape.value, @turn, drag)
    if session.reshape(die, molded, begins_step: not held.has_molded) {
      @hold = Hold { ..held, edition: @edition, has_molded: true }
    }
  }

  // Lifting either finger ends a squeeze, and the other does nothing until it's lifted too.
  fn release(event: PointerEvent) {
    if @pointers.swap_remove(event.id) is not none { (@gesture, @hold) = (none, none) }
  }

  // The arrow keys turn the die, and Enter works on whatever part of it is in the middle.
  fn press_key(event: KeyEvent) {
    if @gesture is not none or event.ctrl or event.alt or event.meta { return }
    match event.key {
      "ArrowLeft" => @turn = turned(@turn, vec2(-key_step, 0.0))
      "ArrowRight" => @turn = turned(@turn, vec2(key_step, 0.0))
      "ArrowUp" => @turn = turned(@turn, vec2(0.0, -key_step))
      "ArrowDown" => @turn = turned(@turn, vec2(0.0, key_step))
      "Enter" => nudge(if event.shift { key_step } else { -key_step })
      else => return
    }

    event.prevent_default()
    @aim = middle
  }

  fn nudge(outward: F64) {
    grip = grip_at(tool, @shape.value, @turn, middle) else return
    _ = session.reshape(die, grip.dragged(@shape.value, @turn, grip.way_out(@turn) * outward))
  }

  <div
    class="bench"
    class.held={@gesture is not none}
    class.offering={@offer is not none}
    role="application"
    tabindex="0"
    aria-label="Mold {die.label}"
    aria-describedby="keys"
    on.pointerdown={press(event)}
    on.pointermove={move(event)}
    on.pointerup={release(event)}
    on.pointercancel={release(event)}
    on.pointerleave={@aim = none}
    on.blur={@aim = none}
    on.keydown={press_key(event)}
  >
    <Portrait die={die} turn={@turn} is_held={@gesture is not none}/>
    if (@aim, @offer) is (some(spot), some(grip)) {
      <Cue spot={spot} way_out={grip.way_out(@turn)} promise={grip.promise(@shape.value)}/>
    }
  </div>
}
