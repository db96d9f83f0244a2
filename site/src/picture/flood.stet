// The water, wherever it's standing or falling.
import browser
import ../rules/crypt { Crypt, Wall, bay, brim }
import ../rules/water { Water }
import ./brush { Pen, box, scatter }
import ./frame { Rect, floor, half_wall }
import ./scene { Scene }

const foam = "rgb(205 242 248 / 0.9)"
const falling = "rgb(120 205 228 / 0.72)"

pub fn draw(pen: Pen, water: Water, scene: Scene) {
  draw_tank(pen, frame.cistern, F64(water.cistern) / F64(water.total))
  draw_tank(pen, frame.drain, F64(water.drain) / F64(water.total))
  if scene.inflow > 0.0 { draw_inflow(pen, water, scene) }
  if scene.outflow > 0.0 { draw_outflow(pen, water, scene) }

  pen.save()
  clip_to_open_space(pen, water.crypt)
  for chamber, level in water.levels {
    if level > 0 { draw_chamber(pen, water.crypt, chamber, level, scene) }
  }

  pen.restore()
  draw_nameplate(pen, frame.cistern, "Cistern")
  draw_nameplate(pen, frame.drain, "Drain")
}

fn surface_of(tank: Rect, share: F64) -> F64 { tank.y + tank.height * (1.0 - share) }

fn drain_surface(water: Water) -> F64 {
  surface_of(frame.drain, F64(water.drain) / F64(water.total))
}

fn draw_tank(pen: Pen, tank: Rect, share: F64) {
  (surface, bottom) = (surface_of(tank, share), tank.y + tank.height)
  pen.fill_style = brush.fade(pen, tank.y, bottom, "#3a9cba", "#1a5878")
  pen.fill_rect(tank.x, surface, tank.width, bottom - surface)
  box(pen, tank.x, surface, tank.width, min(1.5, bottom - surface), foam)
}

// It's solid and goes on last, so that no surface, stream or spray runs through the name.
fn draw_nameplate(pen: Pen, tank: Rect, name: Str) {
  brush.at(pen, tank.x + tank.width / 2.0, tank.y + tank.height / 2.0, () => {
    pen.begin_path()
    pen.round_rect(-44, -13, 88, 26, 5)
    pen.fill_style = "#17121b"
    pen.fill()
    brush.stroke(pen, 1.5, "#8a6f45")
    brush.label(pen, name, 0.0, 1.0, 19, "#efe4cd")
  })
}

fn clip_to_open_space(pen: Pen, crypt: Crypt) {
  pen.begin_path()
  for chamber in 0..crypt.chamber_count() {
    (from, to) = frame.sides(crypt, chamber)
    pen.rect(from, 0, to - from, floor)
  }

  for wall in crypt.walls {
    pen.rect(
      frame.x(wall.x()) - half_wall,
      frame.y(wall.arch),
      half_wall * 2.0,
      wall.arch - wall.top,
    )
  }

  pen.clip()
}

// How far the surface is from its true level. It's small, so that the level can be judged by eye.
pub fn ripple(x: F64, scene: Scene) -> F64 {
  waves = (x * 0.05 - scene.seconds * 3.0).sin() + 0.5 * (x * 0.13 + scene.seconds * 2.1).sin()
  waves * (0.7 + 0.5 * scene.inflow)
}

fn draw_chamber(pen: Pen, crypt: Crypt, chamber: Int, level: Int, scene: Scene) {
  (from, to) = (frame.x(crypt.start_bay(chamber) * bay), frame.x(crypt.end_bay(chamber) * bay))
  surface = frame.y(level)
  pen.begin_path()
  for inches in 0..=crypt.width(chamber) * bay by 10 {
    x = from + F64(inches)
    pen.line_to(x, surface + ripple(x, scene))
  }

  brush.stroke(pen, 2.5, foam)
  pen.line_to(to, floor)
  pen.line_to(from, floor)
  pen.fill_style =
    brush.fade(pen, surface, surface + 200.0, "rgb(60 175 210 / 0.45)", "rgb(14 70 120 / 0.72)")
  pen.fill()
  draw_motes(pen, Rect { x: from, y: surface, width: to - from, height: F64(level) }, scene)
}

// Specks in the water show which way the current runs.
fn draw_motes(pen: Pen, pool: Rect, scene: Scene) {
  for mote in 0..(pool.width / 12.0).to_int_clamped() {
    seed = pool.x + F64(mote)
    height = scatter(seed) * F64(brim)
    if height > pool.height - 5.0 { continue }
    along = scatter(seed + 0.3) * pool.width + scene.seconds * (8.0 + 22.0 * scatter(seed + 0.6))
    box(
      pen,
      pool.x + along.floor_mod(pool.width - 5.0),
      floor - height,
      5.0,
      1.2,
      "rgb(190 235 250 / 0.25)",
    )
  }
}

fn draw_inflow(pen: Pen, water: Water, scene: Scene) {
  surfaces = water.levels.map(level => frame.y(level))
  draw_stream(pen, frame.spout_x, frame.spout_y, surfaces[0], 15.0 * scene.inflow, scene)
  for i in water.spilling_walls() {
    draw_spill(pen, water.crypt.walls[i], surfaces[i + 1], scene)
  }

  if water.levels.all(level => level == brim) {
    lip = frame.y(brim) - 3.0
    box(pen, frame.right, lip, frame.overflow_x - frame.right, 5.0, falling)
    draw_stream(pen, frame.overflow_x, lip, drain_surface(water), 9.0 * scene.inflow, scene)
  }
}

fn draw_spill(pen: Pen, wall: Wall, landing: F64, scene: Scene) {
  (x, top, thickness) = (frame.x(wall.x()), frame.y(wall.top), 9.0 * scene.inflow)
  lip = x + half_wall
  pen.begin_path()
  pen.move_to(x - half_wall - 8.0, top)
  pen.quadratic_curve_to(lip + thickness, top - thickness, lip + thickness, top + 4.0)
  pen.line_to(lip, top)
  pen.fill_style = foam
  pen.fill()
  draw_stream(pen, lip + thickness / 2.0, top, landing, thickness, scene)
}

fn draw_outflow(pen: Pen, water: Water, scene: Scene) {
  for chamber in water.crypt.grates {
    if water.levels[chamber] == 0 { continue }
    x = frame.grate_x(water.crypt, chamber)
    draw_stream(pen, x, floor + 7.0, drain_surface(water), 6.0 * scene.outflow, scene)
  }
}

fn draw_stream(pen: Pen, x: F64, top: F64, bottom: F64, width: F64, scene: Scene) {
  drop = max(bottom - top, 1.0)
  box(pen, x - width / 2.0, top, width, drop, falling)
  for streak in 0..(drop / 14.0).to_int_clamped() {
    seed = x + F64(streak)
    fallen = drop * (scatter(seed) + scene.seconds * 2.2).floor_mod(1.0)
    box(
      pen,
      x + (scatter(seed + 0.4) - 0.55) * width * 0.9,
      top + fallen,
      1.4,
      min(14.0, drop - fallen),
      foam,
    )
  }

  // Each drop of spray flies in an arc from where the stream lands.
  for spray in 0..14 {
    seed = x + F64(spray) * 1.7
    age = (scatter(seed) + scene.seconds * 2.4).floor_mod(1.0)
    across = (scatter(seed + 0.2) - 0.5) * width * 4.4 * age
    up = age * (1.0 - age) * width * (3.0 + 6.0 * scatter(seed + 0.7))
    brush.disc(pen, x + across, bottom - up, (1.0 - age * 0.7) * width * 0.22, foam)
  }
}
