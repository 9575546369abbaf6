// Where a mouse is on the map, for the readout.
import page
import vectors { Vec2, vec2 }
import ../game
import ../launch { Launch }
import ./spot { Spot, launch_at }

// The aim is the one that the mouse last found, or set by a click.
data Hover { in_window: Vec2<F64>, spot: Spot, aim: Launch, is_set_aside: Bool = false }

var hover: Hover? = none

// What a click would aim at, while a mouse is over the map.
pub live target: Launch? = if @hover is some(it) and not it.is_set_aside and it.spot.is_on_map() {
  launch_at(it.spot)
} else {
  none
}

// A browser may report a move of no distance, which mustn't take the point back from the aim.
pub fn track_if_moved(event: PointerEvent) {
  if @hover?.in_window != some(vec2(event.client_x, event.client_y)) { track(event) }
}

pub fn track(event: PointerEvent) {
  if event.touch or event.pen { return set_aside() }
  @hover = Hover {
    in_window: vec2(event.client_x, event.client_y),
    spot: Spot.of(event),
    aim: game.launch,
  }
}

pub fn forget() { @hover = none }

// The mouse counts as off the map until it next moves or clicks.
pub fn set_aside() {
  if edit @hover is some(it) { it.is_set_aside = true }
}

// A mouse that's on the map can aim only by a click, so any other change is a key's or a finger's.
task give_way_to_aim {
  restart on game.launch

  if @hover?.aim != some(game.launch) { set_aside() }
}

// The map can move under a mouse that's still, and then there's no pointer event.
pub fn measure_again() {
  if edit @hover is some(it) and page.rect("#map") is some(map) {
    it.spot = Spot { at: it.in_window - vec2(map.x, map.y), width: map.width }
  }
}

task follow_the_window {
  run while @hover is not none

  loop {
    await Window.wait_for(["scroll", "resize"])
    measure_again()
  }
}
