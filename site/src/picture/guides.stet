// Marks that show what each wall needs. They differ in shape as well as in color.
import browser
import ../rules/barrels { Kind, Passage }
import ../rules/crypt { Wall }
import ../rules/game { Game }
import ./brush { Pen }
import ./casks
import ./frame
import ./scene { Scene }

const band_reach = 84.0

table light(passage: Passage) -> Str {
  :too_shallow => "255 200 90"
  :clear       => "120 240 150"
  :too_high    => "255 110 95"
}

pub fn draw_bands(pen: Pen, game: Game, scene: Scene) {
  // The bands go over the water, but around the barrels.
  pen.save()
  casks.trace_outlines(pen, game, scene)
  pen.rect(0, 0, frame.width, frame.height)
  pen.clip(:evenodd)
  for i, wall in game.water.crypt.walls {
    draw_band(pen, wall, game.band_kind(wall), game.passage(i) == :clear)
  }

  pen.restore()

  // A queue can hide a whole band, so its edges carry on across the barrels as dots.
  pen.save()
  casks.trace_outlines(pen, game, scene)
  pen.clip()
  for wall in game.water.crypt.walls { draw_dotted_edges(pen, wall, game.band_kind(wall)) }
  pen.restore()
}

fn draw_dotted_edges(pen: Pen, wall: Wall, kind: Kind) {
  x = frame.x(wall.x())
  pen.set_line_dash([3.0, 5.0])
  for level in [kind.lowest_level(wall), kind.highest_level(wall)] {
    y = frame.y(level)
    brush.line(pen, [(x - band_reach, y), (x + band_reach, y)], 2.0, "rgb({light(:clear)})")
  }
}

// That kind of barrel can cross the wall while the surface is inside this band.
fn draw_band(pen: Pen, wall: Wall, kind: Kind, is_clear: Bool) {
  (top, bottom) = (frame.y(kind.highest_level(wall)), frame.y(kind.lowest_level(wall)))
  (from, to) = (frame.x(wall.x()) - band_reach, frame.x(wall.x()) + band_reach)
  strength = if is_clear { 1.0 } else { 0.7 }
  green = pen.create_linear_gradient(from, 0, to, 0)
  for (along, opacity) in [(0.0, 0.0), (0.2, strength), (0.8, strength), (1.0, 0.0)] {
    green.add_color_stop(along, "rgb({light(:clear)} / {opacity})")
  }

  pen.fill_style = green
  for edge in [top, bottom] { pen.fill_rect(from, edge - 1.0, to - from, 2) }
  pen.global_alpha = 0.2
  pen.fill_rect(from, top, to - from, bottom - top)
  pen.global_alpha = 1
}

pub fn draw_signs(pen: Pen, game: Game, scene: Scene) {
  for i, wall in game.water.crypt.walls {
    passage = game.passage(i)
    is_urgent = passage != :clear and (game.next_to_cross(wall)?.is_crossing(wall) else false)
    size = if is_urgent { 1.25 + 0.12 * (scene.seconds * 7.0).sin() } else { 0.85 }
    brush.at(pen, frame.x(wall.x()), frame.vault_foot + 24.0, () => {
      pen.scale(size, size)
      if is_urgent or passage == :clear { brush.glow(pen, 0.0, 0.0, 48.0, light(passage), 0.7) }
      draw_sign(pen, passage)
    })
  }
}

// An arrow points the way that the water has to go.
fn draw_sign(pen: Pen, passage: Passage) {
  color = "rgb({light(passage)})"
  brush.disc(pen, 0.0, 0.0, 13.0, "#17131a")
  brush.stroke(pen, 2.0, color)
  match passage {
    :too_shallow => brush.polygon(pen, [(0.0, -8.0), (7.5, 5.0), (-7.5, 5.0)], color)
    :too_high => brush.polygon(pen, [(0.0, 8.0), (7.5, -5.0), (-7.5, -5.0)], color)
    :clear => brush.disc(pen, 0.0, 0.0, 7.0, color)
  }
}
