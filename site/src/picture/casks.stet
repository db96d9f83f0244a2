// The barrels.
import browser
import math { tau }
import ../rules/barrels { Barrel, Kind, bursting_strain }
import ../rules/game { Game }
import ./brush { Pen, scatter }
import ./flood
import ./frame
import ./scene { Scene }

// Every kind is drawn at a plain barrel's size, with the pen stretched to its own.
const half_length = F64(Kind.plain.length) / 2.0 - 0.8
const half_height = F64(Kind.plain.height()) / 2.0

const crack_count = 6
const splinter_count = 16
const splinter_seconds = 0.9

// On a phone a barrel is only a few pixels, so the kinds differ in color as well as in size.
data Colors { top: Literal, bottom: Literal, hoop: Literal, glint: Literal }

table colors_of(kind: Kind) -> Colors {
  :plain => Colors { top: "#e3a558", bottom: "#96521f", hoop: "#3b3841", glint: "#8b8894" }
  :tun   => Colors { top: "#b5453c", bottom: "#6b1d20", hoop: "#d9a842", glint: "#ffe9a8" }
  :keg   => Colors { top: "#fff6dc", bottom: "#dcc391", hoop: "#77763a", glint: "#a8a35c" }
}

pub fn draw(pen: Pen, game: Game, scene: Scene) {
  at_each_barrel(pen, game, scene, barrel => draw_one(pen, barrel))
}

pub fn trace_outlines(pen: Pen, game: Game, scene: Scene) {
  pen.begin_path()
  at_each_barrel(pen, game, scene, barrel => {
    stretch(pen, barrel.kind)
    trace_outline(pen)
  })
}

fn at_each_barrel(pen: Pen, game: Game, scene: Scene, paint: fn(Barrel)) {
  for barrel in game.barrels {
    if not barrel.is_in_crypt() { continue }
    (x, keel) = (frame.x(barrel.x), barrels.keel_height(game.water, barrel))
    is_afloat = keel == barrels.level_at(game.water, barrel.x) - barrel.kind.draft
    slope = flood.ripple(x + 12.0, scene) - flood.ripple(x - 12.0, scene)
    brush.at(pen, x, middle_y(barrel.kind, keel), () => {
      if is_afloat { pen.rotate(slope / 40.0) }
      paint(barrel)
    })
  }
}

pub fn middle_y(kind: Kind, keel: Int) -> F64 { frame.y(keel) - F64(kind.height()) / 2.0 }

fn stretch(pen: Pen, kind: Kind) {
  pen.scale(
    F64(kind.length) / F64(Kind.plain.length),
    F64(kind.height()) / F64(Kind.plain.height()),
  )
}

// Draws a barrel on its side, around the origin. It leaves the pen stretched.
pub fn draw_one(pen: Pen, barrel: Barrel) {
  stretch(pen, barrel.kind)
  draw_cask(pen, barrel.kind)
  if barrel.strain > 0 { draw_cracks(pen, F64(barrel.strain) / F64(bursting_strain)) }
}

fn draw_cask(pen: Pen, kind: Kind) {
  colors = colors_of(kind)
  pen.begin_path()
  trace_outline(pen)
  pen.fill_style = brush.fade(pen, -half_height, half_height, colors.top, colors.bottom)
  pen.fill()
  brush.stroke(pen, 1.6, "#2c180b")
  for seam in [-0.62, -0.22, 0.22, 0.62] {
    pen.begin_path()
    trace_stave(pen, seam, 1.0)
    brush.stroke(pen, 0.9, "rgb(70 35 10 / 0.5)")
  }

  for (x, half) in [(-19.0, 15.0), (-11.5, 17.6), (11.5, 17.6), (19.0, 15.0)] {
    if kind == :keg and x.abs() < 19.0 { continue }
    brush.box(pen, x - 1.6, -half, 3.2, half * 2.0, colors.hoop)
    brush.box(pen, x - 1.6, -half + 3.0, 3.2, 6.0, colors.glint)
  }

  // The abbey's mark is an apple. A keg goes without, so that its first crack shows.
  if kind == :keg { return }
  brush.disc(pen, 0.0, -7.0, 4.2, if kind == :tun { colors.hoop } else { "#b52f26" })
  brush.line(pen, [(0.0, -10.5), (2.6, -13.4)], 1.8, "#3f6b2a")
}

// They grow in number, length and width as `harm` goes from 0 to 1.
fn draw_cracks(pen: Pen, harm: F64) {
  for crack in 0..2 + (harm * F64(crack_count - 2)).round().to_int_clamped() {
    heading = F64(crack) * 2.4 + 0.9
    points = List.filled_by(5, step => {
      along = F64(step) / 4.0 * (0.4 + 0.5 * harm)
      angle = heading + if step % 2 == 0 { 0.16 } else { -0.16 }
      (angle.cos() * along * half_length, angle.sin() * along * half_height)
    })

    brush.line(pen, points, 1.6 + 1.6 * harm, "#4a0f08")
  }
}

pub fn draw_bursts(pen: Pen, game: Game, scene: Scene) {
  for i, keg in game.barrels {
    age = scene.gone_for(i) else continue
    if not keg.is_burst() or age >= splinter_seconds { continue }

    // With reduced motion, the splinters are one still picture.
    progress = if scene.is_still { 0.3 } else { age / splinter_seconds }
    for wall in game.water.crypt.walls.filter(it => keg.is_crossing(it)) {
      y = middle_y(keg.kind, wall.arch - keg.kind.height())
      brush.at(pen, frame.x(keg.x), y, () => draw_splinters(pen, progress))
    }
  }
}

fn draw_splinters(pen: Pen, progress: F64) {
  pen.global_alpha = min(2.0 - 2.0 * progress, 1.0)
  brush.glow(pen, 0.0, 0.0, 30.0 + 50.0 * progress, "255 190 70", 0.8)
  for splinter in 0..splinter_count {
    seed = F64(splinter)
    angle = tau * (seed + scatter(seed)) / F64(splinter_count)
    distance = 8.0 + (25.0 + 55.0 * scatter(seed + 0.5)) * progress.sqrt()
    fall = 30.0 * progress * progress
    brush.at(pen, angle.cos() * distance, angle.sin() * distance + fall, () => {
      pen.rotate(angle + progress * 9.0 * scatter(seed + 0.2))
      brush.polygon(pen, [(-8.0, -2.5), (9.0, 0.0), (-5.0, 2.5)], colors_of(:keg).top)
    })
  }
}

fn trace_outline(pen: Pen) {
  pen.move_to(-half_length, 0)
  trace_stave(pen, -1.0, 1.0)
  trace_stave(pen, 1.0, -1.0)
  pen.close_path()
}

// `across` goes from -1 at the barrel's top to 1 at its bottom. `direction` is 1 for left to right.
fn trace_stave(pen: Pen, across: F64, direction: F64) {
  end = (half_height - 6.0) * across
  pen.line_to(-half_length * direction, end)
  pen.quadratic_curve_to(0, (half_height + 5.0) * across, half_length * direction, end)
}
