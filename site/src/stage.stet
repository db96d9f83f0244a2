// The canvas, and what keeps it painted.
import browser
import ./controls { Handle }
import ./picture/brothers
import ./picture/brush { Pen }
import ./picture/casks
import ./picture/flood
import ./picture/frame
import ./picture/guides
import ./picture/scene { Scene, Tide }
import ./picture/stonework
import ./picture/yard
import ./rules/game { Game }
import ./session

// This is how many of a canvas's pixels there are to each unit of the picture.
var sharpness = best_sharpness()

fn best_sharpness() -> F64 {
  (F64(Window.size().0) * window.device_pixel_ratio / frame.width).clamp(1.0, 2.0)
}

task follow_window {
  loop {
    await Window.wait_for(["resize"])
    @sharpness = best_sharpness()
  }
}

// Returns a pen for a blank canvas, which draws in the picture's units.
fn blank(canvas: HTMLCanvasElement) -> Pen? {
  width = (frame.width * @sharpness).to_int_clamped()
  if canvas.width != width {
    canvas.width = width
    canvas.height = (frame.height * @sharpness).to_int_clamped()
  }

  pen = try canvas.get_context("2d")
  pen.set_transform(@sharpness, 0, 0, @sharpness, 0, 0)
  pen.clear_rect(0, 0, frame.width, frame.height)
  pen
}

// The masonry has a canvas of its own, so that it needn't be laid again for every frame.
task follow_crypt {
  restart on session.level, @sharpness

  await next_draw()
  canvas = document.element("canvas#backdrop")
  paint_backdrop(canvas)

  // A browser wipes its canvases when its graphics are reset.
  canvas.on_contextrestored(_ => paint_backdrop(canvas))
}

fn paint_backdrop(canvas: HTMLCanvasElement) {
  pen = blank(canvas) else return
  stonework.draw(pen, session.level.crypt)
  yard.draw(pen)
}

fn tide() -> Tide {
  if session.phase != :playing { return :still }
  if session.is_flooding { :flooding } else { :ebbing }
}

fn animate(canvas: HTMLCanvasElement) {
  var scene = Scene {}
  var last_frame = await Window.next_frame()
  loop {
    if blank(canvas) is some(pen) { paint(pen, session.game, scene) }
    now = await Window.next_frame()
    scene.advance((now - last_frame) / 1000.0, tide(), session.game.barrels)
    last_frame = now

    // Holding the scene's clock still stops the ripples and the spray, and not the game.
    scene.is_still = Window.matches_media("(prefers-reduced-motion: reduce)")
    if scene.is_still { scene.seconds = 0.0 }
  }
}

fn paint(pen: Pen, game: Game, scene: Scene) {
  casks.draw(pen, game, scene)
  flood.draw(pen, game.water, scene)

  // A second coat keeps the barrels easy to see under water.
  pen.global_alpha = 0.45
  casks.draw(pen, game, scene)
  pen.global_alpha = 1
  guides.draw_bands(pen, game, scene)
  casks.draw_bursts(pen, game, scene)
  brothers.draw(pen, game, scene)
  guides.draw_signs(pen, game, scene)
}

pub view Stage() {
  <Handle>
    <div class="stage">
      <canvas id="backdrop" aria-hidden="true"></canvas>
      <canvas
        id="crypt"
        role="img"
        aria-label="The crypt, seen from the side"
        on.mount={await animate(element)}
      ></canvas>
      if session.phase == :ready {
        <Banner title="Float the cider to the door">
          "Hold Space, or press here, to flood the crypt. Let go to drain it."
        </Banner>
      } else if session.phase == :paused {
        <Banner title="Paused">"Not a drop moves until you're back."</Banner>
      }
    </div>
  </Handle>
}

view Banner(title: Str, children: view()) {
  <div class="banner"><strong>{title}</strong><span>children()</span></div>
}
