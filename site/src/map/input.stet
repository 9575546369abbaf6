// What a mouse, a finger or a key does on the map. Each event starts here.
// - A click, a tap or an arrow key moves the aim, in aiming.stet.
// - A drag, a pinch or the wheel moves the view, in viewport.stet.
// - The mouse's place goes to mouse.stet, from which the readout takes it.
import extra/gestures
import ../aiming
import ../game
import ../launch { Dial }
import ./mouse
import ./readout
import ./spot { Spot, launch_at }
import ./viewport

// An arrow key moves the aim by this share of the view.
const key_step = 0.01

const main_button = 0

var pointers = gestures.Pointers.new()

pub fn enter(event: PointerEvent) { mouse.track_if_moved(event) }

pub fn leave() { mouse.forget() }

pub fn press(event: PointerEvent) {
  mouse.track(event)
  if event.button == main_button { @pointers.press(event) }
}

pub fn move(event: PointerEvent) {
  // Pointing never moves the aim, lands a coin, clears a tray or saves anything.
  claim game.launch == old game.launch and identical(game.phase, old game.phase)
  claim never uses Storage.set

  mouse.track_if_moved(event)
  if @pointers.move(event) is some(motion) { viewport.follow(motion, event.width) }
}

pub fn lift(event: PointerEvent) {
  if @pointers.count() == 0 { return }
  is_click_or_tap = @pointers.lift(event)
  if is_click_or_tap {
    aiming.aim(launch_at(Spot.of(event)))
  } else if not event.touch {
    aiming.finish_map_drag()
  }

  // This comes after the aim has moved, so that the readout stays with the mouse.
  mouse.track(event)
}

pub fn cancel(event: PointerEvent) { @pointers.cancel(event) }

pub fn turn_wheel(event: PointerEvent) {
  viewport.follow(gestures.wheel(event, always_zooms: true), event.width)

  // Once the whole map shows, the wheel goes back to scrolling the page.
  if viewport.can_zoom_out { event.prevent_default() }
}

pub fn press_key(event: KeyEvent) {
  if event.alt or event.ctrl or event.meta or event.shift { return }
  match event.key {
    "ArrowLeft" => nudge_aim(:speed, -1.0)
    "ArrowRight" => nudge_aim(:speed, 1.0)
    "ArrowUp" => nudge_aim(:spin, 1.0)
    "ArrowDown" => nudge_aim(:spin, -1.0)
    else => return
  }

  event.prevent_default()
}

fn nudge_aim(dial: Dial, way: F64) {
  aiming.nudge(dial, way * max(viewport.region.side * key_step, 1.0).round())
  readout.speak_aim()
}
