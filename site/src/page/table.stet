// The tray, where the player throws the dice.
import browser
import icons { Icon }
import vectors { vec2 }
import ../paint/camera { Spot }
import ../paint/canvas { Pen }
import ../paint/scene { draw_scene, overview, scene_height, scene_width }
import ../physics/body { floor }
import ../physics/hand { hand_height }
import ../physics/stroke { Stroke }
import ../physics/tray { hurl_speed, toss_speed }
import ../putty/mesh { Vector }
import ../rules/dice { Die }
import ../rules/landing { Landing }
import ./results { Results }
import ./session
import ./throwing
import ./thuds

// Where the hand is when the pointer is here.
fn place_of(event: PointerEvent) -> Vector {
  inside = vec2(event.x.clamp(0.0, event.width), event.y.clamp(0.0, event.height))
  ray = overview.ray_through(inside * (scene_width / event.width))
  distance = ray.intersect_plane(floor.normal * hand_height, floor.normal)
    else panic("the camera looks down at the whole tray")
  ray.at(distance)
}

fn time_of(event: PointerEvent) -> F64 { event.time_stamp / 1000.0 }

// A browser reports a pointer once a frame, but most can also list the moves that led up to that.
fn moves_in(event: PointerEvent) -> List<PointerEvent> {
  report = browser.event_of(event.handle)?.as<browser.PointerEvent>() else return [event]
  moves = report.get_coalesced_events() catch BrowserError(_) { return [event] }
  if moves.size < 2 { return [event] }
  moves.map(move => PointerEvent {
    ..event,
    x: event.x + move.client_x - event.client_x,
    y: event.y + move.client_y - event.client_y,
    client_x: move.client_x,
    client_y: move.client_y,
    time_stamp: move.time_stamp,
  })
}

// A finger has set off once it has gone this many pixels. Chromium decides whether to scroll by 15,
// and the page mustn't scoop up the dice before that.
const longest_tap = 16.0

fn spot_in_window(event: PointerEvent) -> Spot { vec2(event.client_x, event.client_y) }

// The pointer that's down on the tray, and how it has moved. A finger may have come to scroll, so
// it leaves the dice alone, `waiting_at` where it came down, until it's lifted or sets off
// sideways.
data Holder { id: Int, stroke: Stroke, waiting_at: Spot? = none }

fn Holder.has_dice(self) -> Bool { @waiting_at is none }

pub view Table() {
  var pen: Pen? = none
  var holder: Holder? = none

  task animate {
    run while @pen is not none and throwing.needs_frames

    var last_frame = await Window.next_frame()
    loop {
      now = await Window.next_frame()

      // A hidden tab gets no frames, so a long gap counts as a short one.
      throwing.advance(min(now - last_frame, 50.0) / 1000.0)
      last_frame = now
      if @pen is some(ready) { draw_scene(ready, throwing.tray, session.game.shapes) }
    }
  }

  fn press(event: PointerEvent) {
    if event.button != 0 or @holder is not none { return }
    stroke = Stroke(place_of(event), time_of(event))

    // A browser scrolls for a pen as it does for a finger.
    if event.touch or event.pen {
      @holder = Holder { id: event.id, stroke, waiting_at: spot_in_window(event) }
    } else {
      @holder = Holder { id: event.id, stroke }
      throwing.grab(place_of(event))
    }
  }

  fn follow(move: PointerEvent) {
    var held = @holder else return
    if held.id != move.id { return }
    held.stroke.extend(place_of(move), time_of(move))
    if held.waiting_at is some(start) {
      travel = spot_in_window(move) - start
      if travel.length() >= longest_tap {
        if travel.y.abs() > travel.x.abs() {
          @holder = none
          return
        }

        held.waiting_at = none
        throwing.grab(place_of(move))
      }
    } else {
      throwing.move_hand(place_of(move))
    }

    @holder = held
  }

  fn let_go(event: PointerEvent) {
    held = @holder else return
    if held.id != event.id { return }
    @holder = none
    if not held.has_dice() { throwing.grab(place_of(event)) }
    throwing.release(held.stroke.fling_at(time_of(event)))
  }

  // This is also what happens when the browser takes a finger, to scroll.
  fn cancel(event: PointerEvent) {
    held = @holder else return
    if held.id != event.id { return }
    @holder = none
    if held.has_dice() { throwing.drop() }
  }

  fn throw_at(speed: F64) {
    @holder = none
    throwing.throw_for_me(speed)
  }

  <div class="tools">
    <div class="row">
      <button class="primary" on.click={throw_at(toss_speed)}>
        <Icon name={icons.dices}/>"Toss"
      </button>
      <button on.click={throw_at(hurl_speed)}><Icon name={icons.zap}/>"Hurl"</button>
      <button
        class="ghost icon end"
        aria-label="Sound"
        aria-pressed={thuds.is_on}
        on.click={thuds.toggle()}
      >
        <Icon name={if thuds.is_on { icons.volume_2 } else { icons.volume_x }}/>
      </button>
    </div>
    <p class="muted">
      "Or press on the tray to scoop up the dice, and fling them. "
      "By finger, set off sideways, since up or down scrolls. Hard knocks leave dents."
    </p>
  </div>
  <div class="tray" class.held={@holder is some(held) and held.has_dice()}>
    <canvas
      width={scene_width * 2.0}
      height={scene_height * 2.0}
      role="img"
      aria-label="The tray"
      on.mount={@pen = element.get_context("2d")}
      on.pointerdown={press(event)}
      on.pointermove={
        if @holder is not none {
          for move in moves_in(event) { follow(move) }
        }
      }
      on.pointerup={let_go(event)}
      on.pointercancel={cancel(event)}
    ></canvas>
    for die in Die.all {
      landing = throwing.result?.of(die) else continue
      <Tag die={die} landing={landing} position={throwing.tray.pieces[Int(die)].body.position}/>
    }
  </div>
  <Results/>
}

// Says how a die has landed, just above it.
view Tag(die: Die, landing: Landing, position: Vector) {
  live spot = overview.project(position)

  <span
    class="tag {die.name}"
    class.cocked={landing is :cocked(_)}
    style.left="{100.0 * @spot.x / scene_width}%"
    style.top="{100.0 * @spot.y / scene_height - 13.0}%"
  >
    match landing {
      :on(face) => "{die.number_on(face)}"
      :cocked(_) => "cocked"
    }
  </span>
}
