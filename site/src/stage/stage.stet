// The canvas on which the coin is tossed.
import browser
import ../canvas { Blank, Canvas }
import ../flight
import ../game
import ../launch { Surface }
import ./engraving
import ./scene { draw_bare_table, draw_scene }
import ./solid_coin { Faces }
import ./textures { paint_tile }

// Scrolls no further than it takes. The styles leave room for both on the screen at once.
pub fn bring_into_view() {
  for id in ["toss-button", "stage-frame"] { Window.scroll_into_view(id) }
}

pub view Stage() {
  var faces = Faces { heads: engraving.heads(), tails: engraving.tails() }
  var tiles = Map<Surface, OffscreenCanvas>()

  live is_bare = game.tray is not none

  fn tile_of(surface: Surface) -> OffscreenCanvas {
    tile = @tiles.get(surface) else paint_tile(surface)
    @tiles[surface] = tile
    tile
  }

  fn paint(blank: Blank) {
    tile = tile_of(game.surface)
    if @is_bare {
      return draw_bare_table(blank.pen, blank.size, flight.toss, tile)
    }

    draw_scene(blank.pen, blank.size, flight.toss, flight.time, tile, @faces)
  }

  <Canvas
    id="stage"
    role="img"
    aria-label="{if @is_bare { "A tray" } else { "A thick coin" }}, on a table of {game.surface.name}"
    subject={(game.surface, game.launch, flight.time, @is_bare)}
    on.paint={paint(value)}
  />
}
