// These check that the page fits its window. stage.tests looks inside the picture.
import test_tabs { css }
import ./helpers { best, open_game, store_records }
import ./rules/levels

with test_tabs

test "the picture and the button both fit on a phone, a tablet and a laptop" {
  tab = open_game()

  // The first is a small phone whose browser's bars are showing.
  for (width, height) in [
    (375, 550), (360, 740), (844, 390), (667, 375), (820, 1180), (1366, 650),
  ] {
    tab.resize(width, height)
    expect not tab.overflows_horizontally(css("html"))
    for box in tab.bounding_boxes(css("#crypt, #sluice")) {
      expect box.y >= 0.0 and box.y + box.height <= F64(height)
    }
  }
}

test "the picture, the figures and the button fit in windows of every shape" {
  set_time_limit(240s)
  tab = open_game()
  store_records(tab, [best("The Dry Well", 6, 6, spare: 2000)])

  // This crypt has the longest hint, and figures of five digits.
  tab.click("The Dry Well, 3 stars")
  var misfits = List<(Int, Int)>()
  for width in [320, 375, 430, 568, 700, 860, 1024, 1366] {
    for height in [480, 550, 640, 660, 665, 740, 780, 870] {
      tab.resize(width, height)
      top = tab.bounding_box(css("main")).y
      parts = tab.bounding_boxes(css("#crypt, .buckets, .deliveries, #sluice"))
      is_too_tall = parts.any(part => part.y + part.height - top > F64(height))
      if is_too_tall or tab.overflows_horizontally(css("html")) { misfits.push((width, height)) }
    }
  }

  expect misfits.is_empty()
}

test "every crypt can be chosen at 320 by 480, and its hint leaves room for the button" {
  set_time_limit(120s)
  tab = open_game()
  tab.resize(320, 480)
  for level in levels.all {
    tab.click("{level.name}, 0 stars")
    expect tab.texts(css("hgroup p, .caption")) == [level.name, level.hint]
    expect tab.bounding_box(css("main")).height <= 480.0
  }

  // This is the tallest that the page gets, since both the header and the record wrap.
  store_records(tab, [best("The crypt for 2027-03-01", 8, 8, spare: 2000)])
  tab.click("Tonight's crypt, 3 stars")
  expect tab.texts(css("hgroup p")) == ["The crypt for 2027-03-01"]
  button = tab.bounding_box(css("#sluice"))
  expect button.y + button.height - tab.bounding_box(css("main")).y <= 480.0
}

test "each crypt's button is in the window, apart from the others and large enough for a finger" {
  set_time_limit(120s)
  tab = open_game()
  for (width, height) in [(320, 480), (465, 800), (480, 320), (667, 375), (765, 390), (870, 700)] {
    tab.resize(width, height)
    boxes = tab.bounding_boxes(css("header button"))
    for box in boxes {
      expect box.x >= 0.0 and box.x + box.width <= F64(width)
      expect box.y >= 0.0 and box.y + box.height <= F64(height)
      expect box.width >= 24.0 and box.height >= 24.0 and boxes.count(it => it.overlaps(box)) == 1
    }
  }
}
