// A square of each surface, painted so that it can be tiled.
import browser
import math { tau }
import random
import ../drawing { Brush, brush_for }
import ../launch { Surface }

pub const tile_pixels = 640.0

pub fn paint_tile(surface: Surface) -> OffscreenCanvas {
  tile = OffscreenCanvas(tile_pixels, tile_pixels)
  brush = brush_for(tile)
  match surface {
    :felt => {
      cover(brush, "#1f6b4b")
      speckle(brush, 24000, 1.0, 0.09)
    }
    :wood => {
      cover(brush, "#70401f")
      paint_grain(brush)
      for y in [0.0, tile_pixels / 2.0] { cut_joint(brush, y, tile_pixels, 3.0) }
    }
    :stone => {
      cover(brush, "#6b6f76")
      speckle(brush, 2000, 9.0, 0.06)
      speckle(brush, 9000, 2.2, 0.26)
      cut_joint(brush, 0.0, tile_pixels, 4.0)
      cut_joint(brush, 0.0, 4.0, tile_pixels)
    }
  }

  tile
}

fn cover(brush: Brush, color: Str) {
  brush.fill_style = color
  brush.fill_rect(0, 0, tile_pixels, tile_pixels)
}

fn cut_joint(brush: Brush, top: F64, width: F64, height: F64) {
  brush.global_alpha = 0.4
  brush.fill_style = "black"
  brush.fill_rect(0, top, width, height)
}

fn speckle(brush: Brush, count: Int, largest: F64, opacity: F64) {
  var dice = random.new(count)
  for i in 0..count {
    brush.fill_style = if i % 2 == 0 { "white" } else { "black" }
    brush.global_alpha = opacity * (0.3 + dice.float())
    (x, y) = (dice.float() * tile_pixels, dice.float() * tile_pixels)
    size = largest * (0.3 + 0.7 * dice.float())
    brush.begin_path()
    brush.ellipse(x, y, size * 1.6, size * 0.8, dice.float() * tau, 0, tau)
    brush.fill()
  }
}

// Each line makes a whole number of waves, so it meets itself in the next tile.
fn paint_grain(brush: Brush) {
  var dice = random.new(7)
  for i in 0..520 {
    y = dice.float() * tile_pixels
    brush.stroke_style = if i % 3 == 0 { "#c98a4b" } else { "#2e1608" }
    brush.global_alpha = 0.05 + 0.17 * dice.float()
    brush.line_width = 0.6 + 2.4 * dice.float()
    brush.begin_path()
    for point in 0..=32 {
      share = F64(point) / 32.0
      wave = 7.0 * (share * tau + y / 45.0).sin() + 2.5 * (3.0 * share * tau + y / 17.0).sin()
      brush.line_to(share * tile_pixels, y + wave)
    }

    brush.stroke()
  }
}
