// Where a mouse is pointing on the map.
import page
import vectors { Vec2, vec2 }
import ../game
import ../launch { Launch }

// A press may slip a little way off the map and still be a click, so the map's rim counts as on it.
const rim_pixels = 6.0

// A place in pixels from the top left of a map that's `width` wide.
pub data Spot { at: Vec2<F64>, width: F64 }

pub fn Spot.of(event: PointerEvent) -> Spot {
  Spot { at: vec2(event.x, event.y), width: event.width }
}

fn Spot.is_on_map(self) -> Bool {
  (@at - @width / 2.0).max_abs_component() <= @width / 2.0 + rim_pixels
}

// The aim is the one that the mouse last found, or set by a click.
data Hover { in_window: Vec2<F64>, spot: Spot, aim: Launch, is_set_aside: Bool = false }

var hover: Hover? = none

pub live spot: Spot? = if @hover is some(it) and not it.is_set_aside and it.spot.is_on_map() {
  it.spot
} else {
  none
}

// A browser may report a move of no distance, which mustn't take the point back from the aim.
pub fn move(event: PointerEvent) {
  if @hover?.in_window != some(vec2(event.client_x, event.client_y)) { point(event) }
}

pub fn point(event: PointerEvent) {
  if event.touch or event.pen { return set_aside() }
  @hover = Hover {
    in_window: vec2(event.client_x, event.client_y),
    spot: Spot.of(event),
    aim: game.launch,
  }
}

pub fn leave() { @hover = none }

// The mouse counts as off the map until it next moves or clicks.
pub fn set_aside() {
  if edit @hover is some(it) { it.is_set_aside = true }
}

// A mouse that's on the map can aim only by a click, so any other change is a key's or a finger's.
task give_way_to_aim {
  restart on game.launch

  if @hover?.aim != some(game.launch) { set_aside() }
}

// The map can move under a mouse that's still, and then there's no pointer event.
pub fn measure_again() {
  if edit @hover is some(it) and page.rect("#map") is some(map) {
    it.spot = Spot { at: it.in_window - vec2(map.x, map.y), width: map.width }
  }
}

task follow_the_window {
  run while @hover is not none

  loop {
    await Window.wait_for(["scroll", "resize"])
    measure_again()
  }
}
