// The canvas, and the pointer's work on it.
import browser
import ./art/pen { Pen }
import ./art/picture { draw_picture }
import ./session

pub view Stage() {
  <canvas
    id="kitchen"
    role="img"
    aria-label="The farm kitchen"
    on.mount={await paint(element)}
  ></canvas>
}

fn paint(canvas: HTMLCanvasElement) {
  context = canvas.get_context("2d") else return
  loop {
    now = await Window.next_frame()
    scale = fit_to_screen(canvas)
    context.set_transform(scale, 0, 0, scale, 0, 0)
    context.line_cap = :round
    context.line_join = :round
    draw_picture(Pen { context }, session.game, now / 1000.0)
  }
}

// Gives the canvas a pixel for each of the screen's, and returns how many make one unit of floor.
fn fit_to_screen(canvas: HTMLCanvasElement) -> F64 {
  scale = F64(canvas.client_width) * window.device_pixel_ratio / picture.width
  across = (picture.width * scale).to_int_clamped(1)
  if canvas.width != across {
    canvas.width = across
    canvas.height = (picture.height * scale).to_int_clamped(1)
  }

  scale
}
