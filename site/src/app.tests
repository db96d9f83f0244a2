import test_tabs { becomes_true, css, open_blank_tab, wait }
import ./helpers { best, buckets, hold_for, is_flooding, open_game, store_records }
import ./rules/levels

with test_tabs

test "the page opens on a dry crypt, and waits" {
  tab = open_game()
  wait(2s)
  expect buckets(tab) == [6000, 0, 0, 6000]
  expect tab.texts(css(".deliveries dd")) == ["0 of 3"]
  expect tab.color_at(css("#backdrop"), 600.0, 400.0).a == 255
}

test "holding floods the crypt, and letting go drains it" {
  tab = open_game()

  // A second's flood is 480 buckets, rounded up to whole inches of a chamber that takes 11.
  hold_for(tab, 1s)
  expect buckets(tab) == [5516, 484, 0, 6000]
  wait(2s)
  expect buckets(tab) == [5516, 363, 121, 6000]
}

test "each key holds the sluice until it's let go" {
  tab = open_game()
  tab.focus("Hold to flood")
  for key in ["space", "up", "enter"] {
    tab.key_down(key)
    wait(1s)
    expect is_flooding(tab)
    tab.key_up(key)
    expect not is_flooding(tab)
  }
}

test "a press that strays off the button still ends when it's let go" {
  tab = open_game()
  tab.hover("Hold to flood")
  tab.pointer_down()
  tab.point_at(css("h1"), 5.0, 5.0)
  wait(1s)
  expect is_flooding(tab)
  tab.pointer_up()
  expect not is_flooding(tab)
}

test "the sluice stays open until the last key or finger lets go" {
  tab = open_game()
  tab.finger_down(css("#crypt"), 300.0, 300.0)
  tab.finger_down(css("#crypt"), 500.0, 300.0, finger: 2)
  tab.press("space")
  tab.finger_up()
  wait(1s)
  expect is_flooding(tab)
  tab.cancel_touch()
  expect not is_flooding(tab)
}

test "leaving the page shuts the sluice and pauses, and the next hold carries on" {
  tab = open_game()
  tab.key_down("space")
  wait(1s)
  tab.hide()
  tab.show()
  tab.key_repeat("space")
  wait(2s)
  expect buckets(tab) == [5516, 484, 0, 6000]
  tab.key_up("space")
  hold_for(tab, 1s)
  expect buckets(tab) == [5032, 968, 0, 6000]
}

test "losing the keyboard pauses too, though the page is still in sight" {
  tab = open_game()
  tab.focus("Hold to flood")
  tab.key_down("space")
  wait(1s)

  // That button is the page's last, so this takes the focus out of the window.
  tab.press("tab")
  expect becomes_true(2s, () => tab.is_visible("Paused")) and not is_flooding(tab)
}

// These two never send the key's release, as the browser wouldn't.
test "a key that's let go under a Mac's Command key doesn't leave the sluice open" {
  tab = open_game()
  hold_for(tab, 1s)
  tab.key_down("meta")
  tab.key_down("up")
  tab.key_up("meta")
  wait(2s)
  expect buckets(tab) == [5516, 363, 121, 6000]
}

test "a key that's let go in the browser's menu doesn't leave the sluice open" {
  tab = open_game()
  tab.key_down("space")
  wait(1s)
  tab.right_click(css("h1"))
  wait(2s)
  expect tab.is_visible("Paused") and buckets(tab) == [5516, 484, 0, 6000]
}

type Deafness = command_first | command_later | browser_menu | hidden_page

test "no key spends water once its release could go unheard, and each works again afterward" {
  set_time_limit(120s)
  deafness = each(Deafness.all)
  tab = open_game()
  for key in ["space", "up", "enter"] {
    tab.press("r")
    if deafness == :command_first { tab.key_down("meta") }
    tab.key_down(key)
    match deafness {
      :command_first => {}
      :command_later => tab.key_down("meta")
      :browser_menu => tab.right_click(css("h1"))
      :hidden_page => {
        tab.hide()
        tab.show()
      }
    }

    wait(1s)
    if deafness is :command_first | :command_later { tab.key_up("meta") }
    wait(1s)
    expect buckets(tab) == [6000, 0, 0, 6000]

    tab.key_up(key)
    tab.focus("Hold to flood")
    tab.key_down(key)
    wait(200ms)
    expect is_flooding(tab)
    tab.key_up(key)
  }
}

test "tonight's crypt goes by the player's own date" {
  tab = open_blank_tab()
  tab.set_time_zone("Pacific/Honolulu")
  tab.visit("/")
  tab.click("Tonight's crypt, 0 stars")
  expect tab.texts(css("hgroup p")) == ["The crypt for 2027-02-28"]
}

test "a page that's left open gets the next night's crypt, and keeps the one that's chosen" {
  tab = open_game()
  tab.click("Tonight's crypt, 0 stars")
  tab.hide()
  wait(16h)
  tab.show()
  expect tab.texts(css("hgroup p")) == ["The crypt for 2027-03-01"]
  expect buckets(tab) == [14_900, 0, 0, 14_900]
  tab.click("Tonight's crypt, 0 stars")
  expect tab.texts(css("hgroup p")) == ["The crypt for 2027-03-02"]
}

test "the picture and the button both fit on a phone, a tablet and a laptop" {
  tab = open_game()
  for (width, height) in [(360, 740), (844, 390), (667, 375), (820, 1180), (1366, 650)] {
    tab.resize(width, height)
    expect not tab.overflows_horizontally(css("html"))
    for box in tab.bounding_boxes(css("#crypt, #sluice")) {
      expect box.y >= 0.0 and box.y + box.height <= F64(height)
    }
  }
}

test "the button fits on a small phone whose browser's bars are showing" {
  tab = open_game()
  tab.resize(375, 550)
  button = tab.bounding_box(css("#sluice"))
  expect button.y + button.height <= 550.0
}

test "the picture, the figures and the button fit in windows of every shape" {
  set_time_limit(240s)
  tab = open_game()
  store_records(tab, [best("The Dry Well", 6, 6, spare: 2000)])

  // This crypt has the longest hint, and figures of five digits.
  tab.click("The Dry Well, 3 stars")
  var misfits = List<(Int, Int)>()
  for width in [320, 375, 430, 568, 700, 860, 1024, 1366] {
    for height in [480, 550, 640, 660, 665, 740, 780, 870] {
      tab.resize(width, height)
      top = tab.bounding_box(css("main")).y
      parts = tab.bounding_boxes(css("#crypt, .buckets, .deliveries, #sluice"))
      is_too_tall = parts.any(part => part.y + part.height - top > F64(height))
      if is_too_tall or tab.overflows_horizontally(css("html")) { misfits.push((width, height)) }
    }
  }

  expect misfits.is_empty()
}

test "every crypt can be chosen at 320 by 480, and its hint leaves room for the button" {
  set_time_limit(120s)
  tab = open_game()
  tab.resize(320, 480)
  for level in levels.all {
    tab.click("{level.name}, 0 stars")
    expect tab.texts(css("hgroup p, .caption")) == [level.name, level.hint]
    expect tab.bounding_box(css("main")).height <= 480.0
  }

  // This is the tallest that the page gets, since both the header and the record wrap.
  store_records(tab, [best("The crypt for 2027-03-01", 8, 8, spare: 2000)])
  tab.click("Tonight's crypt, 3 stars")
  expect tab.texts(css("hgroup p")) == ["The crypt for 2027-03-01"]
  button = tab.bounding_box(css("#sluice"))
  expect button.y + button.height - tab.bounding_box(css("main")).y <= 480.0
}

test "each crypt's button is in the window, apart from the others and large enough for a finger" {
  set_time_limit(120s)
  tab = open_game()
  for (width, height) in [(320, 480), (465, 800), (480, 320), (667, 375), (765, 390), (870, 700)] {
    tab.resize(width, height)
    boxes = tab.bounding_boxes(css("header button"))
    for box in boxes {
      expect box.x >= 0.0 and box.x + box.width <= F64(width)
      expect box.y >= 0.0 and box.y + box.height <= F64(height)
      expect box.width >= 24.0 and box.height >= 24.0 and boxes.count(it => it.overlaps(box)) == 1
    }
  }
}

test "random clicks, keys and reloads leave the buckets adding up" {
  set_time_limit(120s)
  tab = open_game()
  tab.run_random_steps(40)
  figures = buckets(tab)
  expect figures[..3].sum() == figures[3]
}
