// The canvas on which the coin is tossed.
import browser
import vectors { vec2 }
import ../drawing { fresh_pen, size_of }
import ../game
import ./engraving
import ./scene { draw_bare_table, draw_scene }
import ./solid_coin { Faces }
import ./textures { paint_tile }
import ../launch { Surface }

// Scrolls no further than it takes. The styles leave room for both on the screen at once.
pub fn bring_into_view() {
  for id in ["toss-button", "stage-frame"] { Window.scroll_into_view(id) }
}

pub view Stage() {
  var size = vec2(0.0, 0.0)
  var faces = Faces { heads: engraving.heads(), tails: engraving.tails() }
  var tiles = Map<Surface, OffscreenCanvas>()

  live is_bare = game.tray is not none

  fn tile_of(surface: Surface) -> OffscreenCanvas {
    tile = @tiles.get(surface) else paint_tile(surface)
    @tiles[surface] = tile
    tile
  }

  task paint {
    restart on @size, game.surface, game.launch, game.time, @is_bare, drawing.restorations

    await next_draw()
    canvas = document.element("canvas#stage")
    pen = fresh_pen(canvas, @size) else return
    if @is_bare {
      return draw_bare_table(pen, @size, game.toss, tile_of(game.surface))
    }

    draw_scene(pen, @size, game.toss, game.time, tile_of(game.surface), @faces)
  }

  <canvas
    id="stage"
    role="img"
    aria-label="{if @is_bare { "A tray" } else { "A thick coin" }}, on a table of {game.surface.name}"
    on.mount={ResizeObserver(_ => @size = size_of(element)).observe(element)}
  ></canvas>
}
