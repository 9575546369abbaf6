// Draws one moment of a toss.
import browser
import vectors { Vec2, Vec3, vec2, vec3 }
import ../coin { Coin, half_thickness, radius }
import ../colors { chalk, night }
import ../drawing { Pen, trace_line }
import ../replay { coin_at, end_time }
import ../toss { Toss, release_height }
import ./camera { Camera }
import ./solid_coin { Faces, draw_coin, enter_plane }
import ./textures { tile_pixels }

const tile_meters = 0.2
const lamplight_meters = 0.32
const trail_steps = 160
const trail_step_seconds = 0.003

pub fn draw_scene(
  pen: Pen,
  size: Vec2<F64>,
  toss: Toss,
  time: F64,
  tile: OffscreenCanvas,
  faces: Faces,
) {
  camera = Camera.following(toss, time, size)
  coin = coin_at(toss, time)
  draw_table(pen, camera, tile)
  draw_height_marks(pen, camera)
  draw_shadow(pen, camera, coin)
  draw_plunger(pen, camera, time)
  draw_trail(pen, camera, toss, time)
  draw_coin(pen, camera, coin, faces)
}

// The table from close up, for a tray to lie on.
pub fn draw_bare_table(pen: Pen, size: Vec2<F64>, toss: Toss, tile: OffscreenCanvas) {
  draw_table(pen, Camera.following(toss, end_time(toss), size), tile)
}

fn draw_table(pen: Pen, camera: Camera, tile: OffscreenCanvas) {
  pattern = pen.create_pattern(tile, "repeat") else return
  unit = tile_meters / tile_pixels
  corner = vec3(-0.06, 0.0, -0.05)
  pen.save()
  pen.begin_path()
  pen.rect(0, 0, camera.size.x, camera.size.y)
  enter_plane(pen, camera, corner, vec3(unit, 0.0, 0.0), vec3(0.0, 0.0, unit))
  pen.fill_style = pattern
  pen.fill()

  lit = (camera.focus - corner).xz() / unit
  dusk = pen.create_radial_gradient(lit.x, lit.y, 0, lit.x, lit.y, lamplight_meters / unit)
  for (share, darkness) in [(0.08, 0.0), (0.35, 0.5), (0.65, 0.88), (1.0, 1.0)] {
    dusk.add_color_stop(share, night.css(darkness))
  }

  pen.fill_style = dusk
  pen.fill()
  pen.restore()
}

fn draw_height_marks(pen: Pen, camera: Camera) {
  pen.font = "11px system-ui, sans-serif"
  for centimeters in 10..=100 by 10 {
    y = camera.project(vec3(camera.focus.x, F64(centimeters) / 100.0, 0.0)).y
    if y < 10.0 { break }
    pen.fill_style = chalk.css(0.08)
    pen.fill_rect(58, y, camera.size.x, 1)
    pen.fill_style = chalk.css(0.5)
    pen.fill_text("{centimeters} cm", 12, y + 4.0)
  }
}

// The shadow spreads and fades as the coin rises.
fn draw_shadow(pen: Pen, camera: Camera, coin: Coin) {
  blur = 0.007 + 0.06 * coin.center.y
  half_width = radius * coin.angle.cos().abs() + half_thickness * coin.angle.sin().abs()
  below = vec3(coin.center.x + 0.001, 0.0, 0.0)
  pen.save()
  enter_plane(pen, camera, below, vec3(half_width + blur, 0.0, 0.0), vec3(0.0, 0.0, radius + blur))
  shade = pen.create_radial_gradient(0, 0, 0, 0, 0, 1)
  shade.add_color_stop(0.6, night.css(0.8 / (1.0 + 12.0 * coin.center.y)))
  shade.add_color_stop(1, night.css(0.0))
  pen.fill_style = shade
  pen.fill_rect(-1, -1, 2, 2)
  pen.restore()
}

// The rod that the coin waits on. It sinks into the table before the coin can come back.
fn draw_plunger(pen: Pen, camera: Camera, time: F64) {
  height = release_height - half_thickness - time
  if height <= 0.0 { return }

  trace_line(pen, [camera.project(Vec3.zero()), camera.project(vec3(0.0, height, 0.0))])
  pen.line_cap = :round
  for (meters, color) in [(0.005, "#3d434c"), (0.003, "#737b87"), (0.001, "#b6bdc7")] {
    pen.line_width = meters * camera.scale
    pen.stroke_style = color
    pen.stroke()
  }
}

// The trail has the color of the face that was up, so each half turn leaves a stripe. It fades with
// age, and is gone by the end.
fn draw_trail(pen: Pen, camera: Camera, toss: Toss, time: F64) {
  strength = min((end_time(toss) - time) * 10.0, 0.9)
  pen.line_width = 3
  pen.line_cap = :butt
  var from = camera.project(Vec3.of(coin_at(toss, time).center, 0.0))
  for age in 1..trail_steps {
    coin = coin_at(toss, time - F64(age) * trail_step_seconds)
    to = camera.project(Vec3.of(coin.center, 0.0))
    color = colors.of_face(if coin.angle.cos() > 0.0 { :heads } else { :tails })
    pen.stroke_style = color.css(strength * (1.0 - F64(age) / F64(trail_steps)))
    trace_line(pen, [from, to])
    pen.stroke()
    from = to
  }
}
