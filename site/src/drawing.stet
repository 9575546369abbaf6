// Small helpers for a 2D canvas.
import browser
import math { tau }
import vectors { Vec2 }

// A pen draws on the page, and a brush paints a picture that's kept off it.
pub type Pen = CanvasRenderingContext2D
pub type Brush = OffscreenCanvasRenderingContext2D

// These pictures are painted once and kept. A canvas that expects to be read stays off the GPU,
// where a reset of the browser's graphics would wipe it.
pub fn brush_for(picture: OffscreenCanvas) -> Brush {
  picture.get_context("2d", will_read_frequently: true) else panic("a new canvas has a 2D context")
}

pub fn trace_line(pen: Pen, points: [Vec2<F64>]) {
  pen.begin_path()
  for point in points { pen.line_to(point.x, point.y) }
}

pub fn trace_circle(pen: Pen, center: Vec2<F64>, radius: F64) {
  pen.begin_path()
  pen.arc(center.x, center.y, radius, 0, tau)
}
