import test_tabs { becomes_true, css, role, wait }
import ./helpers { buckets, hold_for, is_flooding, open_game }

with test_tabs

test "a stall moves the game on by only a quarter of a second, and isn't made up later" {
  tab = open_game()
  tab.set_frame_rate(1)
  wait(1s)

  // Four stalls let in one second's flood.
  hold_for(tab, 4s)
  expect buckets(tab) == [5516, 484, 0, 6000]
  tab.set_frame_rate(5)
  wait(2s)
  expect buckets(tab) == [5516, 363, 121, 6000]
}

test "a second's flood is the same on slow and fast screens" {
  set_time_limit(120s)
  tab = open_game()
  tab.set_frame_rate(each(30, 60, 120))
  hold_for(tab, 1s)
  expect buckets(tab) == [5516, 484, 0, 6000]
}

test "holding again just after a win doesn't spend the water that's left" {
  tab = open_game()
  hold_for(tab, 6s)
  expect becomes_true(11s, () => tab.is_visible("3 of 3"))
  figures = buckets(tab)
  tab.key_down("space")
  expect not is_flooding(tab) and tab.count(role(:dialog)) == 0
  wait(2s)
  expect buckets(tab) == figures
  expect tab.texts(css("dialog p")) == ["All 3 barrels are delivered, with 3,118 buckets to spare."]
}

test "choosing another crypt just as a game ends leaves no verdict behind" {
  tab = open_game()
  hold_for(tab, 13s)
  tab.click("The Ossuary, 0 stars")
  wait(3s)
  expect tab.count(role(:dialog)) == 0 and buckets(tab) == [9000, 0, 0, 9000]
}

test "the cellarer clears the crypt, and the player gets no stars for it" {
  tab = open_game()
  tab.click("Watch the cellarer")
  wait(1s)
  expect is_flooding(tab)
    and tab.is_visible("The cellarer is playing. Hold to start a game of your own.")
  wait(15s)
  expect tab.texts(css("dialog h2")) == ["That's how the cellarer does it"]
  expect tab.texts(css(".deliveries dd")) == ["3 of 3"] and tab.count(css(".earned")) == 0
  tab.click("Your turn")
  wait(1s)
  expect buckets(tab) == [6000, 0, 0, 6000]
}

test "a player who interrupts the cellarer starts from a dry crypt" {
  tab = open_game()
  tab.press("w")
  wait(5s)
  hold_for(tab, 1s)
  expect buckets(tab) == [5516, 484, 0, 6000]
}

test "the cellarer can be paused, and carries on with the same game" {
  tab = open_game()
  tab.press("w")
  wait(1s)
  tab.press("p")
  wait(1s)
  expect tab.is_visible("The cellarer is resting. Hold to start a game of your own.")
  expect buckets(tab) == [5516, 484, 0, 6000] and not is_flooding(tab)
  tab.press("p")
  wait(1s)
  expect buckets(tab) == [5032, 968, 0, 6000]
}
