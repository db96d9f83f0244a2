// These read the canvas. The floor is at y = 540, and the first crypt's wall is at x = 600.
import test_tabs { BoundingBox, BrowserTab, TestColor, css, wait }
import ./helpers { buckets, clear_first_crypt, hold_for, open_cooperage, open_game, paint_at, play }
import ./rules/barrels { Kind }
import ./rules/cellarer { Cellarer }
import ./rules/crypt { brim, door_x }
import ./rules/helpers as rule_helpers { level_number }
import ./rules/levels

with test_tabs

fn is_water(tab: BrowserTab, x: F64, y: F64) -> Bool {
  color = paint_at(tab, x, y)
  color.a > 100 and color.b > color.r + 60 and color.b > color.g
}

fn is_wood(tab: BrowserTab, x: F64, y: F64) -> Bool {
  color = paint_at(tab, x, y)
  color.a == 255 and color.r > color.b + 50
}

fn flood_and_freeze(tab: BrowserTab, time: Duration) {
  hold_for(tab, time)
  tab.hide()
  tab.show()
  wait(1s)
}

test "each chamber is drawn at its own level, and the cistern at its own" {
  tab = open_game()
  expect is_water(tab, 80.0, 64.0) and not is_water(tab, 200.0, 535.0)
  flood_and_freeze(tab, 2s)

  // That's 60 inches in the first chamber and 28 in the second, and a sixth of the cistern.
  expect buckets(tab) == [5032, 968, 0, 6000]
  expect is_water(tab, 200.0, 484.0) and not is_water(tab, 200.0, 476.0)
  expect is_water(tab, 800.0, 516.0) and not is_water(tab, 800.0, 508.0)
  expect not is_water(tab, 595.0, 520.0)
  expect is_water(tab, 80.0, 76.0) and not is_water(tab, 80.0, 69.0)
}

test "the drain is drawn as full as its share of the water" {
  tab = open_game()
  hold_for(tab, 3s)
  expect not is_water(tab, 100.0, 605.0)
  wait(13s)
  expect buckets(tab) == [4548, 0, 1452, 6000]
  expect is_water(tab, 100.0, 601.0) and not is_water(tab, 100.0, 595.0)
}

test "barrels are drawn on the floor, and then afloat against the wall" {
  tab = open_game()
  expect [480.0, 400.0, 320.0].all(x => is_wood(tab, x, 521.0)) and not is_wood(tab, 440.0, 521.0)
  flood_and_freeze(tab, 2.4s)
  expect is_wood(tab, 556.0, 472.0) and not is_wood(tab, 556.0, 460.0)
  expect not is_wood(tab, 590.0, 472.0) and not is_wood(tab, 480.0, 521.0)
}

test "a wall's band spans the levels that pass, and its sign says which way to go" {
  tab = open_game()

  // The wall is 60 inches high and its arch 170, so the band is from 83 to 153.
  expect [390.0, 454.0].all(y => paint_at(tab, 590.0, y).g > 200)
  expect [383.0, 461.0].all(y => paint_at(tab, 590.0, y).a == 0)
  expect paint_at(tab, 600.0, 292.0) == TestColor { r: 255, g: 200, b: 90, a: 255 }
  hold_for(tab, 5s)
  expect paint_at(tab, 600.0, 292.0) == TestColor { r: 120, g: 240, b: 150, a: 255 }
  expect tab.is_visible("The first wall is clear. Keep the water in its green band.")
  hold_for(tab, 2.6s)
  expect paint_at(tab, 600.0, 292.0) == TestColor { r: 255, g: 110, b: 95, a: 255 }
}

test "delivered barrels are stacked on the cart" {
  tab = open_game()
  places = [909.0, 943.0, 977.0, 1011.0]
  expect places.count(x => is_wood(tab, x, 113.0)) == 0
  clear_first_crypt(tab)
  expect places.map(x => is_wood(tab, x, 113.0)) == [true, true, true, false]
}

test "choosing a crypt draws its own walls, each with a gap from its top to its arch" {
  tab = open_game()
  tab.click("The Low Arch, 0 stars")
  wait(1s)

  // The second wall is at x = 750, and is open from 30 inches up to 115.
  is_pale =
    [422.0, 428.0, 507.0, 513.0].map(y => paint_at(tab, 750.0, y, canvas: "#backdrop").r > 200)
  expect is_pale == [true, false, false, true]
}

test "a grate is drawn in just the chambers that drain through one" {
  tab = open_game()
  tab.click("The Night Stair, 0 stars")
  wait(1s)

  // Each of these is where a bar would be, beside the middle of a chamber.
  iron = TestColor { r: 154, g: 160, b: 171, a: 255 }
  floors = [196.0, 503.0, 803.0, 1060.0].map(x => paint_at(tab, x, 543.0, canvas: "#backdrop"))
  expect floors.map(color => color == iron) == [true, true, false, true]
}

fn along_the_surface(tab: BrowserTab) -> List<TestColor> {
  [180.0, 200.0, 220.0, 240.0].map(x => paint_at(tab, x, 478.5))
}

test "reduced motion stills the ripples, and not the game" {
  is_reduced = each(false, true)
  tab = open_game()
  tab.set_reduced_motion(is_reduced)
  flood_and_freeze(tab, 2s)
  expect buckets(tab) == [5032, 968, 0, 6000]
  before = along_the_surface(tab)
  wait(1s)
  expect (along_the_surface(tab) == before) == is_reduced
}

// This reads the apple on a barrel that lies in the open, as the page opens.
fn apple_color(tab: BrowserTab) -> TestColor { paint_at(tab, 320.0, 514.0) }

// A barrel is shaded from top to bottom, so one row of pixels differs a little from the next.
fn are_alike(a: TestColor, b: TestColor) -> Bool {
  [a.r - b.r, a.g - b.g, a.b - b.b, a.a - b.a].all(gap => gap.abs() <= 4)
}

test "a barrel isn't turned green as it crosses a wall" {
  tab = open_game()
  apple = apple_color(tab)
  flood_and_freeze(tab, 4.4s)

  // The first barrel is in the middle of the band, and this is its apple, just above the water.
  expect are_alike(paint_at(tab, 601.0, 440.0), apple)
}

// The wash between the edges is too faint to pass for one.
fn is_bright_green(color: TestColor) -> Bool {
  color.a > 100 and color.g > 180 and color.g > color.r + 50 and color.g > color.b + 30
}

test "as the cellarer plays, every barrel keeps its colors and every band shows both its edges" {
  set_time_limit(120s)

  // These have the widest band, a queue that's longer than a band, and the narrowest bands.
  level = level_number(each(1, 3, 7))
  var game = Game(level), cellarer = Cellarer()
  tab = open_game()
  apple = apple_color(tab)
  tab.click("{level.name}, 0 stars")
  tab.press("w")
  for _ in 0..10 {
    wait(800ms)
    for _ in 0..48 { cellarer.play_tick(edit game) }
    tab.press("p")
    wait(200ms)

    var edges = List<Int>()
    for wall in level.crypt.walls {
      for edge in [Kind.plain.lowest_level(wall), Kind.plain.highest_level(wall)] {
        line = List.filled_by(8, i => paint_at(tab, frame.x(wall.x() + i), frame.y(edge)))
        expect line.any(is_bright_green)
        edges.push(edge)
      }
    }

    // An apple is looked at if it's out of the water, and not just where an edge is marked.
    for barrel in game.barrels.filter(it => it.is_in_crypt()) {
      height = barrels.keel_height(game.water, barrel) + 26
      is_dry = height >= barrels.level_at(game.water, barrel.x) + 4
      if is_dry and edges.all(edge => (edge - height).abs() > 2) {
        expect are_alike(paint_at(tab, frame.x(barrel.x), frame.y(height)), apple)
      }
    }

    tab.press("p")
  }
}

// These give the pixels along a line through a tank's name, which is in its middle.
fn across_name(tab: BrowserTab, tank: frame.Rect) -> List<TestColor> {
  (x, y) = (tank.x + tank.width / 2.0, tank.y + tank.height / 2.0)
  List.filled_by(24, i => paint_at(tab, x - 36.0 + 3.0 * F64(i), y))
}

fn down_name(tab: BrowserTab, tank: frame.Rect) -> List<TestColor> {
  (x, y) = (tank.x + tank.width / 2.0, tank.y + tank.height / 2.0)
  List.filled_by(11, i => paint_at(tab, x, y - 10.0 + 2.0 * F64(i)))
}

test "no stream runs through the drain's name in the crypt for 2027-03-01" {
  tab = open_game()
  tab.click("Tonight's crypt, 0 stars")
  name = across_name(tab, frame.drain)
  hold_for(tab, 5s)
  wait(1s)
  expect across_name(tab, frame.drain) == name
}

test "both names look the same in every crypt, with all of its grates running" {
  set_time_limit(120s)
  tab = open_game()
  names = [frame.cistern, frame.drain].map(tank => across_name(tab, tank))
  expect names.all(name => name.any(color => color.r > 180) and name.any(color => color.r < 60))
  tab.click("{levels.all[each(0..levels.all.size)].name}, 0 stars")
  hold_for(tab, 7s)
  wait(400ms)
  expect [frame.cistern, frame.drain].map(tank => across_name(tab, tank)) == names
}

test "both names look the same as the surface goes past them" {
  set_time_limit(120s)
  tab = open_game()
  tab.click("The Low Arch, 0 stars")
  names = [frame.cistern, frame.drain].map(tank => down_name(tab, tank))
  for _ in 0..12 {
    hold_for(tab, 1s)
    wait(3s)
    expect [frame.cistern, frame.drain].map(tank => down_name(tab, tank)) == names
  }

  expect buckets(tab)[2] > 4000
}

// This is in the picture's own units.
fn card_box(tab: BrowserTab) -> BoundingBox {
  (card, picture) = (tab.bounding_box(css(".banner")), tab.bounding_box(css("#crypt")))
  scale = frame.width / picture.width
  BoundingBox {
    x: (card.x - picture.x) * scale,
    y: (card.y - picture.y) * scale,
    width: card.width * scale,
    height: card.height * scale,
  }
}

test "on a phone, the opening card hides neither the cistern's wheel nor the cart" {
  tab = open_game()
  tab.resize(390, 800)
  wheel = BoundingBox { x: 235.0, y: 96.0, width: 38.0, height: 38.0 }
  cart = BoundingBox { x: 846.0, y: 97.0, width: 188.0, height: 53.0 }
  expect not card_box(tab).overlaps(wheel) and not card_box(tab).overlaps(cart)
}

test "in windows of every shape, the opening card is below the yard and above any band or barrel" {
  set_time_limit(240s)

  // No arch is above the brim, and barrels start on the floor.
  highest_band = frame.y(brim - Kind.keg.freeboard)
  tab = open_game()
  var misfits = List<(Int, Int)>()
  for width in [320, 345, 390, 430, 568, 667, 860, 1366] {
    for height in [375, 480, 550, 665, 800, 1180] {
      tab.resize(width, height)
      card = card_box(tab)
      is_clear = card.y >= frame.ground and card.y + card.height <= highest_band
      is_whole = card.x >= 0.0 and card.x + card.width <= frame.width
      if not is_clear or not is_whole { misfits.push((width, height)) }
    }
  }

  expect misfits == []
}

fn is_stone(tab: BrowserTab, x: F64, y: F64) -> Bool {
  color = paint_at(tab, x, y, canvas: "#backdrop")
  color.r > 110 and color.b > 85
}

test "a barrel that's caught at the far lip of a sill has stone under both its ends" {
  tab = open_game()
  hold_for(tab, 4.4s)
  wait(12s)
  expect is_wood(tab, 637.0, 474.0) and not is_water(tab, 637.0, 490.0)
  expect is_stone(tab, 615.0, 483.0) and is_stone(tab, 659.0, 483.0)
}

test "wherever even a tun can be left high and dry, there's stone under all of it" {
  set_time_limit(120s)
  tab = open_game()
  for level in levels.all {
    tab.click("{level.name}, 0 stars")
    dry = Game(level).water
    var footings = Set<(Int, Int)>()
    for place in 0..door_x {
      keel = barrels.keel_height(dry, barrels.tun(place))
      if keel == 0 { continue }
      for x in place - 31..=place + 31 {
        if x % 10 == 0 or x % 25 == 0 { footings.add((x, keel)) }
      }
    }

    expect footings.size >= level.crypt.walls.size
    for (x, keel) in footings { expect is_stone(tab, frame.x(x), frame.y(keel - 3)) }
  }
}

// Tells the kinds apart by the color of their staves.
fn kind_at(tab: BrowserTab, x: F64, y: F64) -> Kind? {
  color = paint_at(tab, x, y)
  if color.a < 255 or color.r < color.b + 30 { return none }
  if color.g > 170 { return :keg }
  if color.g > 85 { :plain } else { :tun }
}

const cooperage_cargo: List<Kind?> = [Kind.tun, Kind.keg, Kind.keg, Kind.tun, Kind.plain]

test "each kind is drawn at its own size, and in a color that tells it apart even on a phone" {
  tab = open_cooperage()
  wait(200ms)
  for (x, length, height) in [(690.0, 64.0, 54.0), (290.0, 32.0, 26.0), (90.0, 48.0, 38.0)] {
    (end, top) = (x + length / 2.0, frame.floor - height)
    expect [end - 3.0, end + 3.0].map(it => paint_at(tab, it, top + height / 2.0).a) == [255, 0]
    expect [top + 3.0, top - 3.0].map(it => paint_at(tab, x, it).a) == [255, 0]
  }

  tab.resize(320, 480)
  wait(200ms)
  expect [690.0, 450.0, 290.0, 180.0, 90.0].map(x => kind_at(tab, x, 524.0)) == cooperage_cargo
}

test "each kind keeps its looks on the cart" {
  set_time_limit(120s)
  tab = open_cooperage()
  play(tab, [5s, 4s, 4s, 9s])
  places = [(914.0, 107.0), (948.0, 114.0), (977.5, 115.0), (1005.0, 107.0), (926.0, 79.0)]
  expect places.map(((x, y)) => kind_at(tab, x, y)) == cooperage_cargo

  // The second keg was cracked on the way, and its cracks meet in its middle.
  expect paint_at(tab, 971.0, 114.0).g < 85
}

fn has_band(tab: BrowserTab, x: F64, lowest: Int, highest: Int) -> Bool {
  [lowest, highest].all(level => is_bright_green(paint_at(tab, x, frame.y(level))))
}

test "a wall's band and sign are drawn for the next barrel to cross it" {
  tab = open_cooperage()
  wait(200ms)
  expect has_band(tab, 560.0, 43, 100) and has_band(tab, 860.0, 130, 159)

  // This is 48 inches, which is enough for a keg and for nothing else.
  hold_for(tab, 1.6s)
  expect paint_at(tab, 550.0, 292.0) == TestColor { r: 120, g: 240, b: 150, a: 255 }
  play(tab, [3.4s, 2s])
  expect has_band(tab, 560.0, 65, 94) and not is_bright_green(paint_at(tab, 560.0, frame.y(43)))
}

// Counts the dark spots on The Cooperage's second keg, where a steady flood pins it.
fn cracked_spots(tab: BrowserTab) -> Int {
  spots = List.filled_by(35, i => paint_at(tab, 541.0 + 3.0 * F64(i % 7), 432.0 + 3.0 * F64(i / 7)))
  spots.count(color => color.g < 130)
}

test "a keg's cracks grow with its strain" {
  set_time_limit(120s)
  tab = open_cooperage()
  var counts = List<Int>()
  for time in [4.6s, 1s, 800ms] {
    hold_for(tab, time)
    counts.push(cracked_spots(tab))
  }

  expect 0 < counts[0] < counts[1] < counts[2]
}

// This is over the first wall's arch, where nothing else is painted on this canvas.
fn above_the_burst(tab: BrowserTab) -> List<TestColor> {
  List.filled_by(21, i => paint_at(tab, 541.0 + 3.0 * F64(i % 7), 398.0 + 8.0 * F64(i / 7)))
}

fn is_crossed_out(tab: BrowserTab, x: F64) -> Bool {
  paint_at(tab, x, 114.0) == TestColor { r: 255, g: 80, b: 64, a: 255 }
}

test "a burst leaves splinters, which reduced motion stills, and then only a cross on the cart" {
  set_time_limit(120s)
  is_reduced = each(false, true)
  tab = open_cooperage()
  tab.set_reduced_motion(is_reduced)
  play(tab, [6s, 400ms])
  expect above_the_burst(tab).all(it => it.a == 0) and paint_at(tab, 550.0, 438.0).a == 255
  expect not is_crossed_out(tab, 971.5)

  // The picture is a frame behind the game, and the splinters take another to get this far.
  wait(600ms)
  splinters = above_the_burst(tab)
  expect splinters.any(it => it.a > 200)
  wait(200ms)
  expect (above_the_burst(tab) == splinters) == is_reduced

  wait(800ms)
  expect above_the_burst(tab).all(it => it.a == 0) and paint_at(tab, 550.0, 438.0).a < 255
  expect is_crossed_out(tab, 971.5) and not is_crossed_out(tab, 948.5)
  tab.press("r")
  wait(200ms)
  expect not is_crossed_out(tab, 971.5)
}

test "a flush shows at once in each chamber" {
  tab = open_game()
  hold_for(tab, 2s)
  tab.press("down")
  tab.press("p")
  wait(200ms)

  // They were 60 and 28 deep, and are now 48 and 16.
  expect is_water(tab, 200.0, 496.0) and not is_water(tab, 200.0, 488.0)
  expect is_water(tab, 800.0, 528.0) and not is_water(tab, 800.0, 520.0)
}

test "a flush leaves the water that a wall holds back, in the picture and in the figures" {
  tab = open_game()
  tab.click("The Night Stair, 0 stars")
  hold_for(tab, 3s)
  tab.press("down")
  tab.press("p")
  wait(200ms)

  // The second and third chambers were both 80 deep, and are now 68 and 80.
  expect buckets(tab) == [5560, 1296, 144, 7000]
  expect is_water(tab, 560.0, 476.0) and not is_water(tab, 560.0, 468.0)
  expect is_water(tab, 800.0, 464.0) and not is_water(tab, 800.0, 456.0)
}
