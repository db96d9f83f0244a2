import test_tabs { css, wait }
import ./helpers { buckets, hold_for, open_game }

with test_tabs

test "the page opens on a dry crypt, and waits" {
  tab = open_game()
  wait(2s)
  expect buckets(tab) == [6000, 0, 0, 6000]
  expect tab.texts(css(".deliveries dd")) == ["0 of 3"]
  expect tab.color_at(css("#backdrop"), 600.0, 400.0).a == 255
}

test "holding floods the crypt, and letting go drains it" {
  tab = open_game()

  // A second's flood is 480 buckets, rounded up to whole inches of a chamber that takes 11.
  hold_for(tab, 1s)
  expect buckets(tab) == [5516, 484, 0, 6000]
  wait(2s)
  expect buckets(tab) == [5516, 363, 121, 6000]
}

test "random clicks, keys and reloads leave the buckets adding up" {
  set_time_limit(120s)
  tab = open_game()
  tab.run_random_steps(40)
  figures = buckets(tab)
  expect figures[..3].sum() == figures[3]
}
