// A canvas that keeps itself painted.
import browser
import vectors { Vec2, vec2 }
import ./drawing { Pen }

// A canvas that has just been wiped. The pen and the size both measure in CSS pixels.
pub data Blank { pen: Pen, size: Vec2<F64> }

// Asks to be painted whenever `subject` or its own size changes. It also asks after the browser
// resets its graphics, which hands each canvas back blank.
pub view Canvas<T: Equal + Copy + Owned>(subject: T, on.paint: Blank, ...canvas) {
  var mounted: HTMLCanvasElement? = none
  var size = vec2(0.0, 0.0)

  fn watch(element: HTMLCanvasElement) {
    @mounted = element
    ResizeObserver(_ => @size = size_of(element)).observe(element)
    element.on_contextrestored(_ => repaint.restart())
  }

  task repaint {
    restart on subject, @size

    await next_draw()
    element = @mounted else return
    if wipe(element, @size) is some(blank) { await on.paint(blank) }
  }

  <canvas on.mount={watch(element)} ...></canvas>
}

fn size_of(element: Element) -> Vec2<F64> {
  vec2(F64(element.client_width), F64(element.client_height))
}

// This also gives the canvas the screen's resolution.
fn wipe(canvas: HTMLCanvasElement, size: Vec2<F64>) -> Blank? {
  if size.x < 1.0 or size.y < 1.0 { return none }
  ratio = window.device_pixel_ratio
  width = (size.x * ratio).round().to_int_clamped()
  height = (size.y * ratio).round().to_int_clamped()
  if canvas.width != width or canvas.height != height {
    canvas.width = width
    canvas.height = height
  }

  pen = try canvas.get_context("2d")
  pen.reset()
  pen.scale(ratio, ratio)
  Blank { pen, size }
}
