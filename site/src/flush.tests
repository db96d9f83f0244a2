import test_tabs { BrowserTab, becomes_true, css, wait }
import ./helpers { buckets, hold_for, is_flooding, open_cooperage, open_game }

with test_tabs

const button = "Flush the grates"

test "↓ flushes once in each game" {
  tab = open_game()
  for _ in 0..2 {
    hold_for(tab, 3s)
    expect buckets(tab) == [4548, 1452, 0, 6000]
    tab.press("down")
    expect buckets(tab) == [4548, 1188, 264, 6000]
    wait(1s)
    expect buckets(tab) == [4548, 1056, 396, 6000]
    tab.press("down")
    expect buckets(tab) == [4548, 1056, 396, 6000]
    tab.press("r")
  }
}

type Way = mouse | finger | enter | down

fn use_button(tab: BrowserTab, way: Way) {
  match way {
    :mouse => tab.click(button)
    :finger => tab.tap(button)
    :enter | :down => tab.press_in(button, way.name)
  }
}

test "the button flushes once in each game, and Space floods afterward" {
  set_time_limit(120s)
  tab = open_game()
  for way in Way.all {
    hold_for(tab, 3s)
    use_button(tab, way)
    expect buckets(tab) == [4548, 1188, 264, 6000] and tab.is_disabled(button)
    expect tab.is_focused("Hold to flood")
    wait(1s)
    expect buckets(tab) == [4548, 1056, 396, 6000]
    hold_for(tab, 1s)
    expect buckets(tab) == [4064, 1540, 396, 6000]
    tab.press("r")
  }
}

test "tonight's crypt has a flush of its own" {
  tab = open_game()
  hold_for(tab, 1s)
  tab.press("down")
  tab.click("Tonight's crypt, 0 stars")
  hold_for(tab, 8s)
  before = buckets(tab)
  tab.press("down")
  expect buckets(tab) == [before[0], before[1] - 12 * 22, 12 * 22, 14_900]
}

test "a flush in a dry crypt is used up, and leaves a tap its six ticks" {
  tab = open_game()
  tab.press("space")
  tab.press("down")
  wait(200ms)
  figures = buckets(tab)
  tab.press("down")
  expect buckets(tab) == figures and figures[0] == 5945 and figures[1] > 0
}

test "a flush is used up though The Night Stair's walls hold back all that's left" {
  set_time_limit(120s)
  tab = open_game()
  tab.click("The Night Stair, 0 stars")
  hold_for(tab, 4s)
  wait(30s)
  expect buckets(tab) == [5074, 480, 1446, 7000] and not tab.is_disabled(button)
  expect tab.is_visible("Too shallow for the second wall. Hold to raise the water.")
  tab.click(button)
  expect buckets(tab) == [5074, 480, 1446, 7000] and tab.is_disabled(button)
}

test "a sluice that's held stays open through a flush" {
  tab = open_game()
  tab.key_down("space")
  wait(2s)
  tab.press("down")
  expect buckets(tab) == [5032, 704, 264, 6000] and is_flooding(tab)
  wait(1s)
  expect buckets(tab) == [4559, 1177, 264, 6000]
}

test "Space keeps its hold while the button is used, and its release is heard" {
  set_time_limit(120s)
  tab = open_game()
  for way in Way.all {
    tab.key_down("space")
    wait(2s)
    use_button(tab, way)
    expect buckets(tab) == [5032, 704, 264, 6000]
    wait(1s)
    expect buckets(tab) == [4559, 1177, 264, 6000]
    tab.key_up("space")
    expect not is_flooding(tab)
    tab.press("r")
  }
}

test "a second finger flushes while the first holds the sluice" {
  tab = open_game()
  tab.finger_down(css("#sluice"), 20.0, 20.0)
  wait(2s)
  tab.finger_down(button, 20.0, 20.0, finger: 2)
  tab.finger_up(finger: 2)
  wait(1s)
  expect buckets(tab) == [4559, 1177, 264, 6000] and is_flooding(tab)
}

test "Space floods and doesn't flush while the button has the focus, even through a pause" {
  tab = open_game()
  hold_for(tab, 1s)
  tab.focus(button)
  hold_for(tab, 1s)
  expect buckets(tab) == [5032, 968, 0, 6000]
  tab.press("p")
  wait(1s)
  hold_for(tab, 1s)
  expect buckets(tab) == [4548, 1452, 0, 6000] and not tab.is_disabled(button)
}

test "a flush does nothing before the first hold or in a pause, and isn't used up" {
  tab = open_game()
  tab.press("down")
  wait(1s)
  expect tab.is_visible("Float the cider to the door")
  hold_for(tab, 3s)
  tab.press("p")
  tab.press("down")
  wait(1s)
  expect tab.is_visible("Paused") and buckets(tab) == [4548, 1452, 0, 6000]
  tab.press("p")
  tab.press("down")
  expect buckets(tab) == [4548, 1188, 264, 6000]
}

test "the cellarer plays on through a ↓" {
  tab = open_game()
  tab.press("w")
  wait(1s)
  tab.press("down")
  wait(1s)
  expect tab.is_visible("The cellarer is playing. Hold to start a game of your own.")
  expect buckets(tab) == [5032, 968, 0, 6000]
}

test "a flush does nothing after the end" {
  tab = open_game()
  hold_for(tab, 13s)
  figures = buckets(tab)
  tab.press("down")
  wait(2s)
  tab.press("escape")
  tab.press("down")
  expect buckets(tab) == figures and figures[0] == 0 and tab.is_visible("Play again")
}

test "a ↓ that's held doesn't flush the next game, or scroll the page" {
  tab = open_game()
  tab.resize(320, 400)
  tab.key_down("down")
  hold_for(tab, 1s)
  top = tab.bounding_box(css("main")).y
  for _ in 0..3 { tab.key_repeat("down") }
  expect buckets(tab) == [5516, 484, 0, 6000]
  wait(1s)
  expect tab.bounding_box(css("main")).y == top
}

test "the button is disabled whenever it would do nothing" {
  set_time_limit(120s)
  tab = open_game()
  expect tab.is_disabled(button)
  hold_for(tab, 1s)
  expect not tab.is_disabled(button)
  tab.press("p")
  expect tab.is_disabled(button)

  // This lands on the disabled button, which a step can't name.
  tab.finger_down(css(".levers"), 20.0, 20.0)
  tab.finger_up()
  tab.press("p")
  expect not tab.is_disabled(button)
  tab.press("down")
  expect tab.is_disabled(button)

  tab.press("w")
  wait(1s)
  expect tab.is_disabled(button)
  hold_for(tab, 12s)
  expect not tab.is_disabled(button)
  hold_for(tab, 1s)
  expect buckets(tab)[0] == 0 and tab.is_disabled(button)
  expect becomes_true(2s, () => tab.count(css("dialog.verdict")) == 1)
  tab.press("escape")
  expect tab.is_visible("Play again") and tab.is_disabled(button)
}

const warning = "A keg is cracking under the first arch. Let go!"

test "a flush can end a keg's warning, and the game earns its stars and its record" {
  set_time_limit(120s)
  tab = open_cooperage()
  hold_for(tab, 5s)
  expect tab.is_visible(warning)
  tab.press("down")
  expect not tab.is_visible(warning)
  wait(2s)
  expect buckets(tab) == [2580, 1764, 656, 5000]
  wait(1s)
  hold_for(tab, 4s)
  wait(10s)
  expect tab.texts(css("dialog p")) == ["All 5 barrels are delivered, with 668 buckets to spare."]
  expect tab.count(css("dialog .earned")) == 3
  tab.reload()
  tab.click("The Cooperage, 3 stars")
  expect tab.is_visible("Best: 5 of 5, 668 buckets to spare")
}

test "the warning stays if a flush leaves the water too high" {
  tab = open_cooperage()
  hold_for(tab, 6s)
  tab.press("down")
  expect tab.is_visible(warning) and buckets(tab)[2] == 12 * 22
}

test "it fits beside the big button in windows of every shape, and is large enough for a finger" {
  set_time_limit(120s)
  tab = open_game()
  if each(false, true) {
    hold_for(tab, 15s)
    tab.press("escape")
  }

  for (width, height) in [(320, 480), (390, 800), (568, 320), (844, 390), (665, 660), (1366, 650)] {
    tab.resize(width, height)
    boxes = tab.bounding_boxes(css("#flush, .big, .buckets, .deliveries, #crypt"))
    expect boxes.size == 5 and not tab.overflows_horizontally(css("#flush"))
    for box in boxes {
      expect box.x >= 0.0 and box.x + box.width <= F64(width)
      expect box.y >= 0.0 and box.y + box.height <= F64(height)
      expect boxes.count(it => it.overlaps(box)) == 1
    }

    expect tab.bounding_boxes(css("footer button")).all(it => min(it.width, it.height) >= 44.0)
  }
}
