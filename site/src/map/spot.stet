// A place on the map's canvas, and what a click or a tap there aims at.
import vectors { Vec2, vec2 }
import ../game
import ../launch { Launch }
import ../saving
import ./layers { dot_radius }
import ./viewport

// A press may slip a little way off the map and still be a click, so the map's rim counts as on it.
const rim_pixels = 6.0

live dot_launches = saving.journal.entries_on(game.surface).map(entry => entry.attempt.launch)

// It's measured in pixels from the top left of a map that's `width` wide.
pub data Spot { at: Vec2<F64>, width: F64 }

pub fn Spot.of(event: PointerEvent) -> Spot {
  Spot { at: vec2(event.x, event.y), width: event.width }
}

pub fn Spot.is_on_map(self) -> Bool {
  (@at - @width / 2.0).max_abs_component() <= @width / 2.0 + rim_pixels
}

// A click and the readout both ask this, so they agree.
pub fn launch_at(spot: Spot) -> Launch {
  viewport.region.pick(spot.at / spot.width, @dot_launches, dot_radius / spot.width)
}
