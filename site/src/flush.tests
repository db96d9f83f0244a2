import test_tabs { BrowserTab, becomes_true, css, wait }
import ./helpers { buckets, hold_for, is_flooding, open_game }

with test_tabs

const button = "Flush the grates"

type Way = mouse | finger | enter | down

fn use_button(tab: BrowserTab, way: Way) {
  match way {
    :mouse => tab.click(button)
    :finger => tab.tap(button)
    :enter | :down => tab.press_in(button, way.name)
  }
}

test "the button flushes once in each game, and Space floods afterward" {
  set_time_limit(120s)
  tab = open_game()
  for way in Way.all {
    hold_for(tab, 3s)
    use_button(tab, way)
    expect buckets(tab) == [4548, 1188, 264, 6000] and tab.is_disabled(button)
    expect tab.is_focused("Hold to flood")
    wait(1s)
    expect buckets(tab) == [4548, 1056, 396, 6000]
    hold_for(tab, 1s)
    expect buckets(tab) == [4064, 1540, 396, 6000]
    tab.press("r")
  }
}

test "Space keeps its hold while the button is used, and its release is heard" {
  set_time_limit(120s)
  tab = open_game()
  for way in Way.all {
    tab.key_down("space")
    wait(2s)
    use_button(tab, way)
    expect buckets(tab) == [5032, 704, 264, 6000]
    wait(1s)
    expect buckets(tab) == [4559, 1177, 264, 6000]
    tab.key_up("space")
    expect not is_flooding(tab)
    tab.press("r")
  }
}

test "a second finger flushes while the first holds the sluice" {
  tab = open_game()
  tab.finger_down(css("#sluice"), 20.0, 20.0)
  wait(2s)
  tab.finger_down(button, 20.0, 20.0, finger: 2)
  tab.finger_up(finger: 2)
  wait(1s)
  expect buckets(tab) == [4559, 1177, 264, 6000] and is_flooding(tab)
}

test "Space floods and doesn't flush while the button has the focus, even through a pause" {
  tab = open_game()
  hold_for(tab, 1s)
  tab.focus(button)
  hold_for(tab, 1s)
  expect buckets(tab) == [5032, 968, 0, 6000]
  tab.press("p")
  wait(1s)
  hold_for(tab, 1s)
  expect buckets(tab) == [4548, 1452, 0, 6000] and not tab.is_disabled(button)
}

test "the button is disabled whenever it would do nothing" {
  set_time_limit(120s)
  tab = open_game()
  expect tab.is_disabled(button)
  hold_for(tab, 1s)
  expect not tab.is_disabled(button)
  tab.press("p")
  expect tab.is_disabled(button)

  // This lands on the disabled button, which a step can't name.
  tab.finger_down(css(".levers"), 20.0, 20.0)
  tab.finger_up()
  tab.press("p")
  expect not tab.is_disabled(button)
  tab.press("down")
  expect tab.is_disabled(button)

  tab.press("w")
  wait(1s)
  expect tab.is_disabled(button)
  hold_for(tab, 12s)
  expect not tab.is_disabled(button)
  hold_for(tab, 1s)
  expect buckets(tab)[0] == 0 and tab.is_disabled(button)
  expect becomes_true(2s, () => tab.count(css("dialog.verdict")) == 1)
  tab.press("escape")
  expect tab.is_visible("Play again") and tab.is_disabled(button)
}

test "it fits beside the big button in windows of every shape, and is large enough for a finger" {
  set_time_limit(120s)
  tab = open_game()
  if each(false, true) {
    hold_for(tab, 15s)
    tab.press("escape")
  }

  for (width, height) in [(320, 480), (390, 800), (568, 320), (844, 390), (665, 660), (1366, 650)] {
    tab.resize(width, height)
    boxes = tab.bounding_boxes(css("#flush, .big, .buckets, .deliveries, #crypt"))
    expect boxes.size == 5 and not tab.overflows_horizontally(css("#flush"))
    for box in boxes {
      expect box.x >= 0.0 and box.x + box.width <= F64(width)
      expect box.y >= 0.0 and box.y + box.height <= F64(height)
      expect boxes.count(it => it.overlaps(box)) == 1
    }

    expect tab.bounding_boxes(css("footer button")).all(it => min(it.width, it.height) >= 44.0)
  }
}

test "a flush is used up though The Night Stair's walls hold back all that's left" {
  set_time_limit(120s)
  tab = open_game()
  tab.click("The Night Stair, 0 stars")
  hold_for(tab, 4s)
  wait(30s)
  expect buckets(tab) == [5074, 480, 1446, 7000] and not tab.is_disabled(button)
  expect tab.is_visible("Too shallow for the second wall. Hold to raise the water.")
  tab.click(button)
  expect buckets(tab) == [5074, 480, 1446, 7000] and tab.is_disabled(button)
}
