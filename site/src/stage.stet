// The canvas, and what keeps it painted.
import browser
import ./picture/brush { Pen }
import ./picture/frame
import ./picture/stonework
import ./picture/yard
import ./rules/crypt { Crypt }

// This is how many of a canvas's pixels there are to each unit of the picture.
var sharpness = best_sharpness()

fn best_sharpness() -> F64 {
  (F64(Window.size().0) * window.device_pixel_ratio / frame.width).clamp(1.0, 2.0)
}

task follow_window {
  loop {
    await Window.wait_for(["resize"])
    @sharpness = best_sharpness()
  }
}

// Returns a pen for a blank canvas, which draws in the picture's units.
fn blank(canvas: HTMLCanvasElement) -> Pen? {
  width = (frame.width * @sharpness).to_int_clamped()
  if canvas.width != width {
    canvas.width = width
    canvas.height = (frame.height * @sharpness).to_int_clamped()
  }

  pen = try canvas.get_context("2d")
  pen.set_transform(@sharpness, 0, 0, @sharpness, 0, 0)
  pen.clear_rect(0, 0, frame.width, frame.height)
  pen
}

fn paint_backdrop(canvas: HTMLCanvasElement, crypt: Crypt) {
  pen = blank(canvas) else return
  stonework.draw(pen, crypt)
  yard.draw(pen)
}

pub view Stage(crypt: Crypt) {
  <div class="stage">
    <canvas
      id="backdrop"
      aria-hidden="true"
      key={@sharpness.to_fixed(3)}
      on.mount={paint_backdrop(element, crypt)}
    ></canvas>
  </div>
}
