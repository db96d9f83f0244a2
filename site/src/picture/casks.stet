// The barrels.
import browser
import ../rules/barrels { Kind }
import ../rules/game { Game }
import ./brush { Pen }
import ./flood
import ./frame
import ./scene { Scene }

const half_length = F64(Kind.plain.length) / 2.0 - 0.8
pub const half_height = F64(Kind.plain.height()) / 2.0

pub fn draw(pen: Pen, game: Game, scene: Scene) {
  at_each_barrel(pen, game, scene, () => draw_one(pen))
}

pub fn trace_outlines(pen: Pen, game: Game, scene: Scene) {
  pen.begin_path()
  at_each_barrel(pen, game, scene, () => trace_outline(pen))
}

fn at_each_barrel(pen: Pen, game: Game, scene: Scene, paint: fn()) {
  for barrel in game.barrels {
    if not barrel.is_in_crypt() { continue }
    (x, keel) = (frame.x(barrel.x), barrels.keel_height(game.water, barrel))
    is_afloat = keel == barrels.level_at(game.water, barrel.x) - barrel.kind.draft
    slope = flood.ripple(x + 12.0, scene) - flood.ripple(x - 12.0, scene)
    brush.at(pen, x, frame.y(keel) - half_height, () => {
      if is_afloat { pen.rotate(slope / 40.0) }
      paint()
    })
  }
}

// Draws a barrel on its side, around the origin.
pub fn draw_one(pen: Pen) {
  pen.begin_path()
  trace_outline(pen)
  pen.fill_style = brush.fade(pen, -half_height, half_height, "#e3a558", "#96521f")
  pen.fill()
  brush.stroke(pen, 1.6, "#2c180b")
  for seam in [-0.62, -0.22, 0.22, 0.62] {
    pen.begin_path()
    trace_stave(pen, seam, 1.0)
    brush.stroke(pen, 0.9, "rgb(70 35 10 / 0.5)")
  }

  for (x, half) in [(-19.0, 15.0), (-11.5, 17.6), (11.5, 17.6), (19.0, 15.0)] {
    brush.box(pen, x - 1.6, -half, 3.2, half * 2.0, "#3b3841")
    brush.box(pen, x - 1.6, -half + 3.0, 3.2, 6.0, "#8b8894")
  }

  // The abbey's mark is an apple.
  brush.disc(pen, 0.0, -7.0, 4.2, "#b52f26")
  brush.line(pen, [(0.0, -10.5), (2.6, -13.4)], 1.8, "#3f6b2a")
}

fn trace_outline(pen: Pen) {
  pen.move_to(-half_length, 0)
  trace_stave(pen, -1.0, 1.0)
  trace_stave(pen, 1.0, -1.0)
  pen.close_path()
}

// `across` goes from -1 at the barrel's top to 1 at its bottom. `direction` is 1 for left to right.
fn trace_stave(pen: Pen, across: F64, direction: F64) {
  end = (half_height - 6.0) * across
  pen.line_to(-half_length * direction, end)
  pen.quadratic_curve_to(0, (half_height + 5.0) * across, half_length * direction, end)
}
