// Draws the coin as a lit cylinder with a milled rim.
import browser
import math { tau }
import vectors { Vec3, vec3 }
import ../coin { Coin, half_thickness, radius }
import ../drawing { Pen, trace_line }
import ./camera { Camera, toward_viewer }

const rim_strips = 120
const toward_lamp = vec3(-0.45, 0.75, 0.48)
const axle = vec3(0.0, 0.0, 1.0)

pub data Faces { heads: OffscreenCanvas, tails: OffscreenCanvas }

pub fn draw_coin(pen: Pen, camera: Camera, coin: Coin, faces: Faces) {
  center = Vec3.of(coin.center, 0.0)
  heads_way = vec3(-coin.angle.sin(), coin.angle.cos(), 0.0)
  draw_rim(pen, camera, center, heads_way)
  if heads_way.dot(toward_viewer) > 0.0 {
    draw_face(pen, camera, center, heads_way, faces.heads)
  } else {
    draw_face(pen, camera, center, -heads_way, faces.tails)
  }
}

// Makes the pen draw on a plane of the scene, with these vectors as its units of x and y.
pub fn enter_plane(pen: Pen, camera: Camera, origin: Vec3<F64>, x: Vec3<F64>, y: Vec3<F64>) {
  (across, down, at) = (camera.project_offset(x), camera.project_offset(y), camera.project(origin))
  pen.transform(across.x, across.y, down.x, down.y, at.x, at.y)
}

fn draw_rim(pen: Pen, camera: Camera, center: Vec3<F64>, heads_way: Vec3<F64>) {
  depth = heads_way * half_thickness
  pen.line_width = 0.6
  for strip in 0..rim_strips {
    (start, end) = (spoke(heads_way, strip), spoke(heads_way, strip + 1))
    if (start + end).dot(toward_viewer) <= 0.0 { continue }

    (a, b) = (center + start * radius, center + end * radius)
    trace_line(pen, [a + depth, b + depth, b - depth, a - depth].map(it => camera.project(it)))
    color = silver(start, is_groove: strip % 2 == 0)
    pen.fill_style = color
    pen.fill()

    // The outline hides the seams between the strips.
    pen.stroke_style = color
    pen.stroke()
  }
}

fn spoke(heads_way: Vec3<F64>, strip: Int) -> Vec3<F64> {
  angle = F64(strip) * tau / F64(rim_strips)
  heads_way.cross(axle) * angle.cos() + axle * angle.sin()
}

fn silver(outward: Vec3<F64>, is_groove: Bool = false) -> Text {
  light = (outward.dot(toward_lamp) + 1.0) / 2.0
  lightness = 26.0 + 92.0 * light * light
  "hsl(215 10% {(min(lightness, 97.0) * (if is_groove { 0.76 } else { 1.0 })).to_fixed(0)}%)"
}

fn draw_face(
  pen: Pen,
  camera: Camera,
  center: Vec3<F64>,
  outward: Vec3<F64>,
  picture: OffscreenCanvas,
) {
  pen.save()
  enter_plane(
    pen,
    camera,
    center + outward * half_thickness,
    outward.cross(axle) * radius,
    axle * radius,
  )
  pen.image_smoothing_quality = :high
  pen.draw_image(picture, -1, -1, 2, 2)

  pen.global_alpha = (0.4 - 0.55 * outward.dot(toward_lamp)).clamp(0.0, 0.55)
  pen.fill_style = "black"
  pen.begin_path()
  pen.arc(0, 0, 1, 0, tau)
  pen.fill()
  pen.restore()
}
