// Everything above ground that doesn't move.
import browser
import ./brush { Pen, Stone, box, disc, glow, masonry, polygon, scatter }
import ./frame { Rect, ground }

const silhouette = "#171a33"
const lamplight = "#f6c46b"
const tank_stone = Stone { hue: 32.0, lightness: 44.0, length: 24.0, course: 12.0 }

pub const stair_house_x = 1090.0

// This is the middle of the cart's bed.
pub const cart_x = 960.0
pub const cart_y = ground - 27.0

pub fn draw(pen: Pen) {
  draw_sky(pen)
  for tree in [365.0, 420.0, 790.0, 842.0, 1175.0] { draw_apple_tree(pen, tree) }
  brush.at(pen, 600.0, ground, () => draw_abbey(pen))
  brush.at(pen, stair_house_x, ground, () => draw_stair_house(pen))
  box(pen, 0.0, ground - 2.0, frame.width, 7.0, "#31492f")
  brush.at(pen, cart_x, cart_y, () => draw_cart(pen))
  draw_cistern(pen)
}

fn draw_sky(pen: Pen) {
  pen.fill_style = brush.fade(pen, 0.0, ground, "#141a3c", "#4b4673")
  pen.fill_rect(0, 0, frame.width, ground)
  for star in 1..90 {
    (seed, size) = (F64(star), scatter(F64(star) * 3.3))
    (x, y) = (scatter(seed) * frame.width, scatter(seed + 0.5) * 105.0)
    disc(pen, x, y, 0.4 + size * 0.8, "rgb(235 235 255 / {0.3 + size * 0.6})")
  }

  glow(pen, 745.0, 46.0, 95.0, "215 220 255", 0.4)
  disc(pen, 745.0, 46.0, 19.0, "#f3efd8")
  disc(pen, 739.0, 41.0, 4.5, "#e0dbc2")
  disc(pen, 752.0, 52.0, 3.0, "#e0dbc2")
  ridge = List.filled_by(41, i => (F64(i) * 30.0, 124.0 + 11.0 * (F64(i) * 0.33).sin()))
  polygon(pen, ridge + [(frame.width, ground), (0.0, ground)], "#2b2c50")
}

fn draw_apple_tree(pen: Pen, x: F64) {
  y = ground - 32.0 - 10.0 * scatter(x)
  box(pen, x - 2.5, y, 5.0, ground - y, silhouette)
  for bough in [(-12.0, 2.0), (12.0, 3.0), (0.0, -9.0)] {
    disc(pen, x + bough.0, y + bough.1, 15.0, "#1a2836")
  }

  for apple in 0..6 {
    seed = x + F64(apple)
    disc(pen, x - 18.0 + 7.0 * F64(apple), y - 12.0 + 22.0 * scatter(seed), 1.7, "#b0503f")
  }
}

fn draw_abbey(pen: Pen) {
  nave = [(-70.0, 0.0), (-70.0, -72.0), (85.0, -72.0), (102.0, -48.0), (102.0, 0.0)]
  tower = [(-108.0, 0.0), (-108.0, -92.0), (-87.0, -126.0), (-66.0, -92.0), (-66.0, 0.0)]
  apse = [(100.0, 0.0), (100.0, -44.0), (130.0, -28.0), (130.0, 0.0)]
  polygon(pen, nave, silhouette)
  polygon(pen, tower, silhouette)
  polygon(pen, apse, silhouette)
  box(pen, -88.0, -140.0, 2.0, 16.0, "#8c8aa8")
  box(pen, -92.0, -136.0, 10.0, 2.0, "#8c8aa8")
  brush.opening(pen, -87.0, -88.0, -68.0, 5.0, "#3b3a64")
  for bay in 0..5 {
    brush.opening(pen, -42.0 + 29.0 * F64(bay), -44.0, -20.0, 4.5, "#c9924e")
  }
}

fn draw_stair_house(pen: Pen) {
  masonry(
    pen,
    Rect { x: -34.0, y: -56.0, width: 68.0, height: 56.0 },
    Stone { ..tank_stone, lightness: 32.0 },
  )
  polygon(pen, [(-43.0, -54.0), (0.0, -88.0), (43.0, -54.0)], "#66372f")
  brush.opening(pen, 0.0, -44.0, 0.0, 16.0, lamplight)
  glow(pen, 0.0, -20.0, 80.0, "255 190 90", 0.35)
}

fn draw_cart(pen: Pen) {
  brush.line(pen, [(-68.0, 3.0), (-112.0, 25.0)], 3.5, "#7b5433")
  box(pen, -72.0, 0.0, 144.0, 6.0, "#94663c")
  for side in [-1.0, 1.0] {
    box(pen, side * 71.0 - 2.0, -18.0, 4.0, 20.0, "#94663c")
    brush.at(pen, side * 42.0, 13.0, () => draw_wheel(pen, 12.0))
  }
}

pub fn draw_wheel(pen: Pen, radius: F64) {
  for _ in 0..4 {
    brush.line(pen, [(-radius, 0.0), (radius, 0.0)], 1.6, "#a87c4c")
    pen.rotate(45.0.to_radians())
  }

  pen.begin_path()
  pen.arc(0, 0, radius, 0, 360.0.to_radians())
  brush.stroke(pen, 3.0, "#c0925a")
  disc(pen, 0.0, 0.0, 2.6, "#3b2a1c")
}

fn draw_cistern(pen: Pen) {
  tank = frame.cistern
  walls = Rect {
    x: tank.x - 12.0,
    y: tank.y - 8.0,
    width: tank.width + 24.0,
    height: tank.height + 20.0,
  }

  masonry(pen, walls, tank_stone)
  box(pen, walls.x - 4.0, walls.y - 5.0, walls.width + 8.0, 7.0, "#a8987c")
  box(pen, tank.x, tank.y, tank.width, tank.height, "#0d1220")
  box(pen, frame.spout_x - 9.0, tank.y + tank.height, 18.0, 76.0, "#556070")
  box(pen, frame.spout_x - 6.0, tank.y + tank.height, 3.0, 76.0, "#7d8999")
  box(pen, frame.spout_x - 12.0, frame.spout_y - 7.0, 24.0, 7.0, "#7d8999")
}
