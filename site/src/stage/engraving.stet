// The pictures on the coin's two faces, which have the colors of their stripes on the map.
import browser
import math { tau }
import ../drawing { Brush, brush_for }

const picture_pixels = 512.0

// The emblems are SVG paths, on a face whose radius is 100.
const crowned_head = "M-30 40C-20 30-18 22-22 12C-36 2-38-20-28-36L22-36C25-30 26-25 24-19L35-1L26 3L28 9L24 12L27 15L23 19C26 29 16 31 6 28C5 33 8 38 14 43C0 48-18 47-30 40ZM-29-41L-37-68L-18-55L-3-75L12-55L31-68L23-41Z"
const whale_tail = "M-15 30C-8 14-7 0-12-9C-34-10-58-24-60-52C-44-38-14-52 0-31C14-52 44-38 60-52C58-24 34-10 12-9C7 0 8 14 15 30ZM-54 36Q-40 25-27 33Q-13 41 0 33Q13 25 27 33Q40 41 54 31Q42 49 27 41Q13 33 0 41Q-13 49-27 41Q-40 33-54 36Z"

data Metal { bright: Str, plain: Str, dark: Str }

pub fn heads() -> OffscreenCanvas {
  engrave("HEADS", crowned_head, Metal { bright: "#ffe7a8", plain: "#dda445", dark: "#8a5a18" })
}

pub fn tails() -> OffscreenCanvas {
  engrave("TAILS", whale_tail, Metal { bright: "#cfe8fa", plain: "#3f80b4", dark: "#193d5c" })
}

fn engrave(word: Str, emblem: Str, metal: Metal) -> OffscreenCanvas {
  picture = OffscreenCanvas(picture_pixels, picture_pixels)
  brush = brush_for(picture)
  brush.scale(picture_pixels / 200.0, picture_pixels / 200.0)
  brush.translate(100, 100)

  sheen = brush.create_radial_gradient(-35, -40, 40, 0, 0, 150)
  sheen.add_color_stop(0, metal.plain)
  sheen.add_color_stop(1, metal.dark)
  brush.fill_style = sheen
  brush.arc(0, 0, 100, 0, tau)
  brush.fill()

  // The design is drawn over its own shadow, to look raised.
  brush.translate(1, 2.5)
  draw_design(brush, word, emblem, metal.dark)
  brush.translate(-1, -2.5)
  draw_design(brush, word, emblem, metal.bright)
  picture
}

fn draw_design(brush: Brush, word: Str, emblem: Str, color: Str) {
  brush.fill_style = color
  brush.fill(Path2D(emblem), :nonzero)
  brush.font = "bold 23px Georgia, serif"
  brush.text_align = :center
  brush.fill_text(word, 0, 69, 84)

  brush.stroke_style = color
  brush.line_width = 4
  brush.begin_path()
  brush.arc(0, 0, 95, 0, tau)
  brush.stroke()
  for bead in 0..60 {
    angle = F64(bead) * tau / 60.0
    brush.begin_path()
    brush.arc(87.0 * angle.cos(), 87.0 * angle.sin(), 1.6, 0, tau)
    brush.fill()
  }
}
