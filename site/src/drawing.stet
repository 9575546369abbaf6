// Small helpers for a 2D canvas.
import browser
import math { tau }
import vectors { Vec2, vec2 }

pub type Pen = CanvasRenderingContext2D

// When the browser resets its graphics, it hands each canvas back blank. So whatever paints one has
// to restart on this.
pub var restorations = 0

// That event doesn't bubble.
task count_restorations {
  document.on_contextrestored(_ => @restorations += 1, capture: true)
}

pub fn size_of(element: Element) -> Vec2<F64> {
  vec2(F64(element.client_width), F64(element.client_height))
}

// Wipes a canvas and gives it the screen's resolution. The pen measures in CSS pixels.
pub fn fresh_pen(canvas: HTMLCanvasElement, size: Vec2<F64>) -> Pen? {
  if size.x < 1.0 or size.y < 1.0 { return none }
  ratio = window.device_pixel_ratio
  width = (size.x * ratio).round().to_int_clamped()
  height = (size.y * ratio).round().to_int_clamped()
  if canvas.width != width or canvas.height != height {
    canvas.width = width
    canvas.height = height
  }

  pen = try canvas.get_context("2d")
  pen.reset()
  pen.scale(ratio, ratio)
  pen
}

// These pictures are painted once and kept. A canvas that expects to be read stays off the GPU,
// where a reset would wipe it.
pub fn offscreen_pen(canvas: OffscreenCanvas) -> OffscreenCanvasRenderingContext2D {
  canvas.get_context("2d", will_read_frequently: true) else panic("a new canvas has a 2D context")
}

pub fn trace_line(pen: Pen, points: [Vec2<F64>]) {
  pen.begin_path()
  for point in points { pen.line_to(point.x, point.y) }
}

pub fn trace_circle(pen: Pen, center: Vec2<F64>, radius: F64) {
  pen.begin_path()
  pen.arc(center.x, center.y, radius, 0, tau)
}
