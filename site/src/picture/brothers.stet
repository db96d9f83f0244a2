// The two monks: one works the sluice, and the other hauls each barrel out of the door.
import browser
import ../rules/barrels { Barrel, Kind }
import ../rules/crypt { door_x }
import ../rules/game { Game }
import ./brush { Pen, disc }
import ./casks
import ./frame
import ./scene { Scene }
import ./stonework { threshold }
import ./yard

const haul_seconds = 0.75
const toss_seconds = 0.6

// The door and the yard are further off than the water, so a barrel looks smaller there.
const far_scale = 0.68

pub fn draw(pen: Pen, game: Game, scene: Scene) {
  brush.at(pen, 290.0, frame.ground - 1.0, () => draw_sluice_keeper(pen, scene.inflow))
  is_hauling = any i, barrel in game.barrels {
    barrel.is_delivered() and scene.gone_for(i) is some(age) and age < haul_seconds
  }

  brush.at(pen, frame.x(door_x) + 5.0, threshold, () => {
    if is_hauling {
      draw_monk(pen, 0.16, (-10.0, -30.0))
    } else {
      draw_monk(pen, 0.0, (-13.0, -24.0))
    }
  })

  places = places_on_cart(game.barrels)
  for i, barrel in game.barrels {
    match scene.gone_for(i) {
      some(_) if barrel.is_burst() => draw_lost_place(pen, barrel, places[i])
      some(age) if age >= haul_seconds =>
        draw_toss(pen, barrel, places[i], min((age - haul_seconds) / toss_seconds, 1.0))
      some(age) => draw_haul(pen, game, barrel, age / haul_seconds)
      none => draw_empty_place(pen, barrel, places[i])
    }
  }
}

fn draw_sluice_keeper(pen: Pen, effort: F64) {
  brush.at(pen, -36.0, -34.0, () => {
    pen.rotate(effort * 1.2)
    yard.draw_wheel(pen, 17.0)
  })

  draw_monk(pen, effort * 0.2 - 0.05, (-20.0 - effort * 5.0, -44.0 + effort * 20.0))
}

// He stands on the origin and faces left.
fn draw_monk(pen: Pen, lean: F64, hand: (F64, F64)) {
  skin = "#efbe96"
  pen.rotate(lean)
  brush.polygon(pen, [(-13.0, 0.0), (-8.0, -42.0), (8.0, -42.0), (14.0, 0.0)], "#6f4728")
  disc(pen, -2.0, -24.0, 12.5, "#6f4728")
  disc(pen, 6.0, -41.0, 7.5, "#54341c")
  brush.line(pen, [(11.0, -20.0), (-13.0, -17.0), (-9.0, -17.0), (-8.0, -6.0)], 1.6, "#e8d9ae")
  disc(pen, -1.0, -49.0, 8.0, skin)
  disc(pen, -9.0, -47.5, 2.0, "#e59b7c")
  disc(pen, -5.0, -49.5, 1.0, "#2c180b")
  brush.line(pen, [(-8.0, -53.5), (2.0, -52.5), (7.5, -49.0)], 3.0, "#4a3220")
  brush.line(pen, [(1.0, -37.0), hand], 7.0, "#5a381e")
  disc(pen, hand.0, hand.1, 3.2, skin)
}

fn between(from: F64, to: F64, progress: F64) -> F64 { from + (to - from) * progress }

fn draw_barrel(pen: Pen, barrel: Barrel, x: F64, y: F64, scale: F64) {
  brush.at(pen, x, y, () => {
    pen.scale(scale, scale)
    casks.draw_one(pen, barrel)
  })
}

fn draw_haul(pen: Pen, game: Game, barrel: Barrel, progress: F64) {
  x = frame.x(door_x)
  afloat = casks.middle_y(barrel.kind, barrels.keel_height(game.water, barrel))
  y = between(afloat, threshold - 14.0, progress)
  brush.line(pen, [(x, threshold - 31.0), (x, y)], 2.0, "#e8d9ae")
  draw_barrel(pen, barrel, x, y, between(1.0, far_scale, progress))
}

// `x` and `y` are its middle.
data CartPlace { x: F64, y: F64, width: F64, height: F64 }

// Barrels are stacked on the cart in rows of four, three, two and one.
fn places_on_cart(cargo: [Barrel]) -> List<CartPlace> {
  var places = List<CartPlace>(), row_size = 4
  while places.size < cargo.size {
    below = copy places
    row = List.filled_by(row_size, i => cargo.get(below.size + i)?.kind else Kind.plain)
    var left = yard.cart_x - row.sum(width_on_cart) / 2.0
    for kind in row {
      places.push(place_on(below, kind, left))
      left += width_on_cart(kind)
    }

    row_size = max(row_size - 1, 1)
  }

  places
}

fn width_on_cart(kind: Kind) -> F64 { (F64(kind.length) * far_scale).round() + 1.0 }

// A barrel nestles into the highest of those that are under it.
fn place_on(below: [CartPlace], kind: Kind, left: F64) -> CartPlace {
  (width, height) = (width_on_cart(kind), (F64(kind.height()) * far_scale).round())
  x = left + width / 2.0
  var bed = yard.cart_y
  for other in below {
    is_under = (other.x - x).abs() < (other.width + width) * 0.4
    if is_under { bed = min(bed, other.y - other.height / 2.0 + 4.0) }
  }

  CartPlace { x, y: bed - height / 2.0, width, height }
}

fn draw_toss(pen: Pen, barrel: Barrel, place: CartPlace, progress: F64) {
  arc = 170.0 * progress * (1.0 - progress)
  draw_barrel(
    pen,
    barrel,
    between(yard.stair_house_x, place.x, progress),
    between(frame.ground - 16.0, place.y, progress) - arc,
    far_scale,
  )
}

fn draw_empty_place(pen: Pen, barrel: Barrel, place: CartPlace) {
  pen.global_alpha = 0.13
  draw_barrel(pen, barrel, place.x, place.y, far_scale)
  pen.global_alpha = 1
}

fn draw_lost_place(pen: Pen, keg: Barrel, place: CartPlace) {
  pen.global_alpha = 0.4
  draw_barrel(pen, keg, place.x, place.y, far_scale)
  pen.global_alpha = 1
  for rise in [-8.0, 8.0] {
    brush.line(
      pen,
      [(place.x - 9.0, place.y - rise), (place.x + 9.0, place.y + rise)],
      4.5,
      "#ff5040",
    )
  }
}
