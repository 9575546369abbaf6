// Draws the layers of the map.
import browser
import math { tau }
import vectors { Vec2, vec2 }
import ../colors { Color, chalk, mint, night }
import ../drawing { Pen, trace_circle, trace_line }
import ../handful { Hand, Handful, Tray }
import ../journal { Entry }
import ../launch { Launch }
import ../patch { Patch }
import ./region { Region }

pub const dot_radius = 7.0

// A pen, and the region that its square canvas shows.
pub data Sheet { pen: Pen, region: Region, pixels: F64 }

// A survey's picture, ready to draw. The speed and spin are those of its top left pixel.
pub data Chart { image: OffscreenCanvas, speed: Int, spin: Int, spacing: Int, sample_count: Int }

fn Sheet.place(self, speed: Int, spin: Int) -> Vec2<F64> { @region.place(speed, spin) * @pixels }

fn Sheet.length(self, steps: Int) -> F64 { F64(steps) / @region.side * @pixels }

pub fn Sheet.draw_grid(self) {
  @pen.fill_style = night.css()
  @pen.fill_rect(0, 0, @pixels, @pixels)
  @pen.fill_style = chalk.css(0.07)
  for speed in @region.speed_ticks() { @pen.fill_rect(@place(speed, 0).x - 0.5, 0, 1, @pixels) }
  for spin in @region.spin_ticks() { @pen.fill_rect(0, @place(0, spin).y - 0.5, @pixels, 1) }
}

// Draws the chart where it shows through the patches. The newest is only `opened` of its full size.
pub fn Sheet.draw_patches(self, patches: [Patch], opened: F64, chart: Chart?) {
  @pen.save()
  @pen.begin_path()
  for i, patch in patches {
    center = @place(patch.center.speed, patch.center.spin)
    radius = @length(patch.radius) * (if i == patches.size - 1 { opened } else { 1.0 })
    @pen.move_to(center.x + radius, center.y)
    @pen.arc(center.x, center.y, radius, 0, tau)
  }

  // The fill covers the outlines where patches overlap, which leaves one around them all.
  @pen.stroke_style = chalk.css(0.45)
  @pen.line_width = 3
  @pen.stroke()
  @pen.fill_style = night.css()
  @pen.fill()
  @pen.clip()
  if chart is some(ready) { @draw_chart(ready) }
  @pen.restore()
}

fn Sheet.draw_chart(self, chart: Chart) {
  pixel = @length(chart.spacing)
  corner = @place(chart.speed, chart.spin) - pixel / 2.0
  side = pixel * F64(chart.image.width)
  @pen.image_smoothing_enabled = pixel < 3.0
  @pen.draw_image(chart.image, corner.x, corner.y, side, side)
}

pub fn Sheet.draw_dots(self, entries: [Entry]) {
  for entry in entries {
    center = @place(entry.attempt.launch.speed, entry.attempt.launch.spin)
    for (radius, color) in [(dot_radius, chalk), (6.0, night), (4.5, colors.of_face(entry.face))] {
      @pen.fill_style = color.css()
      trace_circle(@pen, center, radius)
      @pen.fill()
    }
  }
}

// The ground that handfuls have shown. It's one path, so a repeated outline gets no brighter.
pub fn Sheet.draw_seen(self, handfuls: [Handful]) {
  @pen.begin_path()
  for handful in handfuls { @trace_reach(handful.aim, handful.hand) }
  @pen.line_width = 1
  @pen.stroke_style = chalk.css(0.4)
  @pen.stroke()
}

pub fn Sheet.draw_reach(self, aim: Launch, hand: Hand) {
  @pen.begin_path()
  @trace_reach(aim, hand)
  for (width, color) in [(3.5, night), (1.5, mint)] {
    @pen.line_width = width
    @pen.stroke_style = color.css()
    @pen.stroke()
  }
}

// Each setting has a square, so the outline is half a step outside the outermost coins.
fn Sheet.trace_reach(self, aim: Launch, hand: Hand) {
  side = @length(2 * hand.reach() + 1)
  corner = @place(aim.speed, aim.spin) - side / 2.0
  @pen.rect(corner.x, corner.y, side, side)
}

// Marks are square, where dots are round. All their dark borders go first, since the marks may be
// too close together to have one each.
pub fn Sheet.draw_marks(self, tray: Tray) {
  side = (0.6 * @length(tray.handful.hand.gap)).clamp(1.5, 9.0)
  coins = tray.slots.filter_map(slot => slot)
  for coin in coins { @fill_square(coin.launch, side + 2.0, night) }
  for coin in coins { @fill_square(coin.launch, side, colors.of_face(coin.face)) }
}

fn Sheet.fill_square(self, middle: Launch, side: F64, color: Color) {
  corner = @place(middle.speed, middle.spin) - side / 2.0
  @pen.fill_style = color.css()
  @pen.fill_rect(corner.x, corner.y, side, side)
}

// The crosshair has a dark outline, so that it shows on any stripe.
pub fn Sheet.draw_aim(self, aim: Launch) {
  center = @place(aim.speed, aim.spin)
  @pen.line_cap = :round
  for (width, color) in [(4.5, night), (2.0, mint)] {
    @pen.line_width = width
    @pen.stroke_style = color.css()
    trace_circle(@pen, center, 11.0)
    @pen.stroke()
    for way in [vec2(1.0, 0.0), vec2(-1.0, 0.0), vec2(0.0, 1.0), vec2(0.0, -1.0)] {
      trace_line(@pen, [center + way * 11.0, center + way * 19.0])
      @pen.stroke()
    }
  }
}
