// The barrels.
import browser
import ../rules/barrels { Barrel, Kind }
import ../rules/game { Game }
import ./brush { Pen }
import ./flood
import ./frame
import ./scene { Scene }

// Every kind is drawn at a plain barrel's size, with the pen stretched to its own.
const half_length = F64(Kind.plain.length) / 2.0 - 0.8
const half_height = F64(Kind.plain.height()) / 2.0

// On a phone a barrel is only a few pixels, so the kinds differ in color as well as in size.
data Colors { top: Literal, bottom: Literal, hoop: Literal, glint: Literal }

table colors_of(kind: Kind) -> Colors {
  :plain => Colors { top: "#e3a558", bottom: "#96521f", hoop: "#3b3841", glint: "#8b8894" }
  :tun => Colors { top: "#b5453c", bottom: "#6b1d20", hoop: "#d9a842", glint: "#ffe9a8" }
  :keg => Colors { top: "#fff6dc", bottom: "#dcc391", hoop: "#77763a", glint: "#a8a35c" }
}

pub fn draw(pen: Pen, game: Game, scene: Scene) {
  at_each_barrel(pen, game, scene, barrel => draw_one(pen, barrel))
}

pub fn trace_outlines(pen: Pen, game: Game, scene: Scene) {
  pen.begin_path()
  at_each_barrel(pen, game, scene, barrel => at_size_of(pen, barrel.kind, () => trace_outline(pen)))
}

fn at_each_barrel(pen: Pen, game: Game, scene: Scene, paint: fn(Barrel)) {
  for barrel in game.barrels {
    if not barrel.is_in_crypt() { continue }
    (x, keel) = (frame.x(barrel.x), barrels.keel_height(game.water, barrel))
    is_afloat = keel == barrels.level_at(game.water, barrel.x) - barrel.kind.draft
    slope = flood.ripple(x + 12.0, scene) - flood.ripple(x - 12.0, scene)
    brush.at(pen, x, middle_y(barrel.kind, keel), () => {
      if is_afloat { pen.rotate(slope / 40.0) }
      paint(barrel)
    })
  }
}

pub fn middle_y(kind: Kind, keel: Int) -> F64 { frame.y(keel) - F64(kind.height()) / 2.0 }

fn at_size_of(pen: Pen, kind: Kind, paint: fn()) {
  pen.save()
  pen.scale(F64(kind.length) / F64(Kind.plain.length), F64(kind.height()) / F64(Kind.plain.height()))
  paint()
  pen.restore()
}

// Draws a barrel on its side, around the origin.
pub fn draw_one(pen: Pen, barrel: Barrel) {
  at_size_of(pen, barrel.kind, () => draw_cask(pen, barrel.kind))
}

fn draw_cask(pen: Pen, kind: Kind) {
  colors = colors_of(kind)
  pen.begin_path()
  trace_outline(pen)
  pen.fill_style = brush.fade(pen, -half_height, half_height, colors.top, colors.bottom)
  pen.fill()
  brush.stroke(pen, 1.6, "#2c180b")
  for seam in [-0.62, -0.22, 0.22, 0.62] {
    pen.begin_path()
    trace_stave(pen, seam, 1.0)
    brush.stroke(pen, 0.9, "rgb(70 35 10 / 0.5)")
  }

  for (x, half) in [(-19.0, 15.0), (-11.5, 17.6), (11.5, 17.6), (19.0, 15.0)] {
    if kind == :keg and x.abs() < 19.0 { continue }
    brush.box(pen, x - 1.6, -half, 3.2, half * 2.0, colors.hoop)
    brush.box(pen, x - 1.6, -half + 3.0, 3.2, 6.0, colors.glint)
  }

  // The abbey's mark is an apple. A keg goes without, so that its first crack shows.
  if kind == :keg { return }
  brush.disc(pen, 0.0, -7.0, 4.2, if kind == :tun { colors.hoop } else { "#b52f26" })
  brush.line(pen, [(0.0, -10.5), (2.6, -13.4)], 1.8, "#3f6b2a")
}

fn trace_outline(pen: Pen) {
  pen.move_to(-half_length, 0)
  trace_stave(pen, -1.0, 1.0)
  trace_stave(pen, 1.0, -1.0)
  pen.close_path()
}

// `across` goes from -1 at the barrel's top to 1 at its bottom. `direction` is 1 for left to right.
fn trace_stave(pen: Pen, across: F64, direction: F64) {
  end = (half_height - 6.0) * across
  pen.line_to(-half_length * direction, end)
  pen.quadratic_curve_to(0, (half_height + 5.0) * across, half_length * direction, end)
}
