// Keeps a canvas sharp at whatever size the page gives it.
import browser
import ./pen { Pen }

// Gives the canvas a pixel for each of the screen's. Returns how many make one unit of a picture
// that's `width` by `height`.
pub fn fit_to_screen(canvas: HTMLCanvasElement, width: F64, height: F64) -> F64 {
  scale = F64(canvas.client_width) * window.device_pixel_ratio / width
  across = (width * scale).to_int_clamped(1)
  if canvas.width != across {
    canvas.width = across
    canvas.height = (height * scale).to_int_clamped(1)
  }

  scale
}

pub fn pen_for(canvas: HTMLCanvasElement, scale: F64) -> Pen {
  context = canvas.get_context("2d") else panic("this browser has no 2D canvas")
  context.set_transform(scale, 0, 0, scale, 0, 0)
  context.line_cap = :round
  context.line_join = :round
  Pen { context }
}

// A picture that's painted once, and copied into each frame.
pub type Backdrop { canvas: HTMLCanvasElement, pub readonly scale: F64 }

pub fn Backdrop.new(width: F64, height: F64, scale: F64, draw: fn(Pen)) -> Backdrop {
  canvas = document.create_element("canvas")
  canvas.width = (width * scale).to_int_clamped(1)
  canvas.height = (height * scale).to_int_clamped(1)
  draw(pen_for(canvas, scale))
  Backdrop { canvas, scale }
}

// When the browser resets its graphics, it empties each canvas and undoes what `pen_for` set.
// Asking the canvas itself misses no reset, whichever canvases were hit and whenever that was.
pub fn Backdrop.is_wiped(self) -> Bool { @canvas.get_context("2d")?.line_cap != some(:round) }

pub fn Backdrop.draw(self, pen: Pen) {
  pen.at(0.0, 0.0, size: 1.0 / @scale, () => pen.context.draw_image(@canvas, 0, 0))
}
