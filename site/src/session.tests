import test_tabs { css, wait }
import ./helpers { buckets, hold_for, is_flooding, open_cooperage, open_game }

with test_tabs

test "a stall moves the game on by only a quarter of a second, and isn't made up later" {
  tab = open_game()
  tab.set_frame_rate(1)
  wait(1s)

  // Four stalls let in one second's flood.
  hold_for(tab, 4s)
  expect buckets(tab) == [5516, 484, 0, 6000]
  tab.set_frame_rate(5)
  wait(2s)
  expect buckets(tab) == [5516, 363, 121, 6000]
}

test "a second's flood is the same on slow and fast screens" {
  set_time_limit(120s)
  tab = open_game()
  tab.set_frame_rate(each(30, 60, 120))
  hold_for(tab, 1s)
  expect buckets(tab) == [5516, 484, 0, 6000]
}

test "↓ flushes once in each game" {
  tab = open_game()
  for _ in 0..2 {
    hold_for(tab, 3s)
    expect buckets(tab) == [4548, 1452, 0, 6000]
    tab.press("down")
    expect buckets(tab) == [4548, 1188, 264, 6000]
    wait(1s)
    expect buckets(tab) == [4548, 1056, 396, 6000]
    tab.press("down")
    expect buckets(tab) == [4548, 1056, 396, 6000]
    tab.press("r")
  }
}

test "a sluice that's held stays open through a flush" {
  tab = open_game()
  tab.key_down("space")
  wait(2s)
  tab.press("down")
  expect buckets(tab) == [5032, 704, 264, 6000] and is_flooding(tab)
  wait(1s)
  expect buckets(tab) == [4559, 1177, 264, 6000]
}

test "a flush in a dry crypt is used up, and leaves a tap its six ticks" {
  tab = open_game()
  tab.press("space")
  tab.press("down")
  wait(200ms)
  figures = buckets(tab)
  tab.press("down")
  expect buckets(tab) == figures and figures[0] == 5945 and figures[1] > 0
}

test "a flush does nothing before the first hold or in a pause, and isn't used up" {
  tab = open_game()
  tab.press("down")
  wait(1s)
  expect tab.is_visible("Float the cider to the door")
  hold_for(tab, 3s)
  tab.press("p")
  tab.press("down")
  wait(1s)
  expect tab.is_visible("Paused") and buckets(tab) == [4548, 1452, 0, 6000]
  tab.press("p")
  tab.press("down")
  expect buckets(tab) == [4548, 1188, 264, 6000]
}

test "the cellarer plays on through a ↓" {
  tab = open_game()
  tab.press("w")
  wait(1s)
  tab.press("down")
  wait(1s)
  expect tab.is_visible("The cellarer is playing. Hold to start a game of your own.")
  expect buckets(tab) == [5032, 968, 0, 6000]
}

test "a flush does nothing after the end" {
  tab = open_game()
  hold_for(tab, 13s)
  figures = buckets(tab)
  tab.press("down")
  wait(2s)
  tab.press("escape")
  tab.press("down")
  expect buckets(tab) == figures and figures[0] == 0 and tab.is_visible("Play again")
}

test "tonight's crypt has a flush of its own" {
  tab = open_game()
  hold_for(tab, 1s)
  tab.press("down")
  tab.click("Tonight's crypt, 0 stars")
  hold_for(tab, 8s)
  before = buckets(tab)
  tab.press("down")
  expect buckets(tab) == [before[0], before[1] - 12 * 22, 12 * 22, 14_900]
}

const warning = "A keg is cracking under the first arch. Let go!"

test "a flush can end a keg's warning, and the game earns its stars and its record" {
  set_time_limit(120s)
  tab = open_cooperage()
  hold_for(tab, 5s)
  expect tab.is_visible(warning)
  tab.press("down")
  expect not tab.is_visible(warning)
  wait(2s)
  expect buckets(tab) == [2580, 1764, 656, 5000]
  wait(1s)
  hold_for(tab, 4s)
  wait(10s)
  expect tab.texts(css("dialog p")) == ["All 5 barrels are delivered, with 668 buckets to spare."]
  expect tab.count(css("dialog .earned")) == 3
  tab.reload()
  tab.click("The Cooperage, 3 stars")
  expect tab.is_visible("Best: 5 of 5, 668 buckets to spare")
}

test "the warning stays if a flush leaves the water too high" {
  tab = open_cooperage()
  hold_for(tab, 6s)
  tab.press("down")
  expect tab.is_visible(warning) and buckets(tab)[2] == 12 * 22
}
