// Which part of the map is in view, and the gestures that move it or aim in it.
import extra/gestures { Motion }
import extra/zoomable/zoom { Extent, Zoom }
import ../aiming
import ../game
import ../launch { Dial, Launch }
import ../saving
import ./layers { dot_radius }
import ./mouse { Spot }
import ./readout
import ./region { Region }

pub const deepest_zoom = 64.0

// An arrow key moves the aim by this share of the view.
const key_step = 0.01

const main_button = 0

pub var view_zoom = Zoom()
pub live region = Region.shown_by(@view_zoom)

var pointers = gestures.Pointers.new()

live dot_launches = saving.journal.entries_on(game.surface).map(entry => entry.attempt.launch)

// What a click would aim at, while a mouse is over the map.
pub live under_mouse: Launch? = mouse.spot.map(spot => pick(spot, @region, @dot_launches))

fn pick(spot: Spot, shown: Region, launches: [Launch]) -> Launch {
  shown.pick(spot.at / spot.width, launches, dot_radius / spot.width)
}

pub fn press(event: PointerEvent) {
  mouse.point(event)
  if event.button == main_button { @pointers.press(event) }
}

pub fn cancel(event: PointerEvent) { @pointers.cancel(event) }

pub fn move(event: PointerEvent) {
  // Pointing never moves the aim, lands a coin, clears a tray or saves anything.
  claim game.launch == old game.launch and identical(game.phase, old game.phase)
  claim never uses Storage.set

  mouse.move(event)
  if @pointers.move(event) is some(motion) { follow(motion, event.width) }
}

pub fn lift(event: PointerEvent) {
  if @pointers.count() == 0 { return }
  if @pointers.lift(event) {
    aiming.aim(pick(Spot.of(event), @region, @dot_launches))
  } else if not event.touch {
    aiming.finish_map_drag()
  }

  mouse.point(event)
}

pub fn turn_wheel(event: PointerEvent) {
  follow(gestures.wheel(event, always_zooms: true), event.width)

  // Once the whole map shows, the wheel goes back to scrolling the page.
  if @view_zoom.scale > 1.0 { event.prevent_default() }
}

fn follow(motion: Motion, pixels: F64) {
  @view_zoom.follow(motion, Extent(pixels, pixels), Extent(pixels, pixels), deepest_zoom)
}

// Multiplies the zoom, and brings the aim as near to the middle as the map's edges allow.
pub fn zoom_on_aim(factor: F64) {
  scale = (@view_zoom.scale * factor).clamp(1.0, deepest_zoom)
  margin = 0.5 / scale
  aim = Region.shown_by(Zoom()).place(game.launch.speed, game.launch.spin)
  @view_zoom =
    Zoom(scale: scale, x: aim.x.clamp(margin, 1.0 - margin), y: aim.y.clamp(margin, 1.0 - margin))
}

pub fn press_key(event: KeyEvent) {
  if event.alt or event.ctrl or event.meta or event.shift { return }
  match event.key {
    "ArrowLeft" => nudge_aim(:speed, -1.0)
    "ArrowRight" => nudge_aim(:speed, 1.0)
    "ArrowUp" => nudge_aim(:spin, 1.0)
    "ArrowDown" => nudge_aim(:spin, -1.0)
    else => return
  }

  event.prevent_default()
}

fn nudge_aim(dial: Dial, way: F64) {
  aiming.nudge(dial, way * max(@region.side * key_step, 1.0).round())
  readout.speak_aim()
}

task keep_aim_in_view {
  restart on game.launch

  from_middle = @region.place(game.launch.speed, game.launch.spin) - 0.5
  if from_middle.max_abs_component() > 0.5 { zoom_on_aim(1.0) }
}
