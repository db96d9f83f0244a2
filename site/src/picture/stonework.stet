// Everything underground that doesn't move.
import browser
import math { pi }
import ../rules/barrels { Kind }
import ../rules/crypt { Crypt, Wall, brim, door_x }
import ./brush { Pen, Stone, box, glow, masonry }
import ./frame { Rect, floor, half_wall, vault_crown, vault_foot }

const foundations = Stone { hue: 250.0, lightness: 12.0, length: 60.0, course: 26.0 }
const back_wall = Stone { hue: 18.0, lightness: 17.0, length: 44.0, course: 20.0 }
const dressed = Stone { hue: 32.0, lightness: 54.0, length: 28.0, course: 16.0 }
const coping = "#dccba6"
const hollow = "#08090f"

pub const threshold = frame.y(brim) - 4.0

pub fn draw(pen: Pen, crypt: Crypt) {
  depth = frame.height - frame.ground
  masonry(pen, Rect { x: 0.0, y: frame.ground, width: frame.width, height: depth }, foundations)
  for chamber in 0..crypt.chamber_count() {
    (from, to) = frame.sides(crypt, chamber)
    draw_chamber(pen, from, to)
  }

  draw_stairs(pen)
  for wall in crypt.walls { draw_wall(pen, wall) }
  draw_drains(pen, crypt)
}

// A wide chamber is roofed by several vaults, with a column between each two.
fn draw_chamber(pen: Pen, from: F64, to: F64) {
  vaults = max(((to - from) / 150.0).round().to_int_clamped(), 1)
  span = (to - from) / F64(vaults)
  for vault in 0..vaults { draw_rib(pen, from + span * F64(vault), span) }
  for vault in 0..vaults { draw_vault(pen, from + span * F64(vault), span) }
  for vault in 1..vaults { draw_column(pen, from + span * F64(vault)) }
}

fn trace_vault(pen: Pen, from: F64, span: F64) {
  pen.begin_path()
  pen.ellipse(from + span / 2.0, vault_foot, span / 2.0, vault_foot - vault_crown, 0, pi, 0)
}

fn draw_rib(pen: Pen, from: F64, span: F64) {
  pen.save()
  trace_vault(pen, from, span)
  brush.stroke(pen, 22.0, "#4b4137")
  pen.set_line_dash([15.0, 1.5])
  brush.stroke(pen, 20.0, "#7c6f5c")
  pen.restore()
}

fn draw_vault(pen: Pen, from: F64, span: F64) {
  pen.save()
  trace_vault(pen, from, span)
  pen.line_to(from + span, floor)
  pen.line_to(from, floor)
  pen.clip()

  height = floor - vault_crown
  masonry(pen, Rect { x: from, y: vault_crown, width: span, height }, back_wall)
  pen.fill_style =
    brush.fade(pen, vault_crown, vault_foot, "rgb(6 5 12 / 0.75)", "rgb(6 5 12 / 0.1)")
  pen.fill_rect(from, vault_crown, span, height)
  has_door = from + span > frame.x(door_x)
  if not has_door { draw_candle(pen, from + span / 2.0, vault_foot) }
  pen.restore()
}

fn draw_candle(pen: Pen, x: F64, y: F64) {
  brush.opening(pen, x, y - 38.0, y, 12.0, "#160f0d")
  glow(pen, x, y - 18.0, 190.0, "255 160 70", 0.26)
  box(pen, x - 15.0, y, 30.0, 4.0, "#74604a")
  box(pen, x - 2.5, y - 14.0, 5.0, 14.0, "#f0e2c0")
  glow(pen, x, y - 19.0, 22.0, "255 205 120", 0.8)
  brush.polygon(
    pen,
    [(x, y - 25.0), (x + 2.6, y - 17.5), (x, y - 14.5), (x - 2.6, y - 17.5)],
    "#fff3c4",
  )
}

// Columns are dim, so that nobody takes one for a wall.
fn draw_column(pen: Pen, x: F64) {
  box(pen, x - 7.0, vault_foot, 14.0, floor - vault_foot, "#3a302a")
  box(pen, x + 2.0, vault_foot, 5.0, floor - vault_foot, "#2a221f")
  box(pen, x - 11.0, floor - 10.0, 22.0, 10.0, "#3a302a")
  brush.at(pen, x, vault_foot, () => {
    brush.polygon(pen, [(-14.0, -3.0), (14.0, -3.0), (7.0, 13.0), (-7.0, 13.0)], "#5d5143")
  })
}

// The stairs climb away from the viewer, and so meet the water at whatever height it stands.
fn draw_stairs(pen: Pen) {
  x = frame.x(door_x)
  steps = 20
  rise = (floor - threshold) / F64(steps)
  for step in 0..steps {
    y = threshold + rise * F64(step)
    half = 33.0 + 1.4 * F64(step)
    lightness = 44.0 - 1.3 * F64(step)
    box(pen, x - half, y, half * 2.0, rise, "hsl(28 22% {lightness * 0.66}%)")
    box(pen, x - half, y, half * 2.0, 3.5, "hsl(34 32% {lightness}%)")
  }

  top = threshold - 82.0
  brush.trace_opening(pen, x, top, threshold, 27.0)
  brush.stroke(pen, 12.0, "#97825f")
  pen.fill_style = brush.fade(pen, top, threshold, "#fff0bd", "#f2a446")
  pen.fill()
  glow(pen, x, threshold - 30.0, 130.0, "255 190 90", 0.4)
}

fn draw_wall(pen: Pen, wall: Wall) {
  (x, top, arch) = (frame.x(wall.x()), frame.y(wall.top), frame.y(wall.arch))
  (side, width) = (x - half_wall, half_wall * 2.0)
  draw_archway(pen, x, arch, top)
  draw_ledge(pen, x, top)
  masonry(pen, Rect { x: side, y: vault_foot, width, height: arch - vault_foot }, dressed)
  box(pen, side - 4.0, vault_foot - 7.0, width + 8.0, 8.0, "#a8987c")
  box(pen, side, arch - 13.0, width, 13.0, coping)
  masonry(pen, Rect { x: side, y: top, width, height: floor - top }, dressed)
  pen.fill_style = brush.fade(pen, floor - 70.0, floor, "rgb(30 52 30 / 0)", "rgb(30 52 30 / 0.55)")
  pen.fill_rect(side, top, width, floor - top)
  box(pen, side, top, width, 6.0, coping)
}

// The arch is turned to face the viewer, behind the slice through its keystone and its sill.
fn draw_archway(pen: Pen, x: F64, crown: F64, sill: F64) {
  pen.save()
  brush.trace_opening(pen, x, crown, sill, 30.0)
  brush.stroke(pen, 24.0, "#241d19")
  pen.set_line_dash([11.0, 1.5])
  brush.stroke(pen, 22.0, "#5b4e41")
  pen.fill_style = "#110e11"
  pen.fill()
  pen.restore()
}

// A tun can be stranded with only an inch over the wall, and all of it rests on this ledge.
fn draw_ledge(pen: Pen, x: F64, sill: F64) {
  reach = F64(Kind.tun.reach() + Kind.tun.length / 2)
  for course, color in ["#97876c", "#6f624f", "#5b4e41", "#4d4237"] {
    half = reach - 11.0 * F64(course)
    box(pen, x - half, sill + 6.0 * F64(course), half * 2.0, 6.0, color)
  }
}

fn draw_drains(pen: Pen, crypt: Crypt) {
  drain = frame.drain
  box(pen, frame.left, floor, frame.right - frame.left, 8.0, "#6a5e4d")
  box(pen, drain.x - 3.0, drain.y - 3.0, drain.width + 6.0, drain.height + 6.0, "#3a3644")
  box(pen, drain.x, drain.y, drain.width, drain.height, hollow)
  for chamber in crypt.grates {
    x = frame.grate_x(crypt, chamber)
    box(pen, x - 11.0, floor, 22.0, drain.y - floor, hollow)
    for bar in 0..4 {
      box(pen, x - 10.5 + 6.0 * F64(bar), floor, 3.0, 7.0, "#9aa0ab")
    }
  }

  lip = frame.y(brim) - 4.0
  overflow = [(frame.right, lip), (frame.overflow_x, lip), (frame.overflow_x, drain.y)]
  brush.line(pen, overflow, 12.0, hollow)
}
