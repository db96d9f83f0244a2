import test_tabs { wait }
import ./helpers { buckets, hold_for, open_game }

with test_tabs

test "a stall moves the game on by only a quarter of a second, and isn't made up later" {
  tab = open_game()
  tab.set_frame_rate(1)
  wait(1s)

  // Four stalls let in one second's flood.
  hold_for(tab, 4s)
  expect buckets(tab) == [5516, 484, 0, 6000]
  tab.set_frame_rate(5)
  wait(2s)
  expect buckets(tab) == [5516, 363, 121, 6000]
}

test "a second's flood is the same on slow and fast screens" {
  set_time_limit(120s)
  tab = open_game()
  tab.set_frame_rate(each(30, 60, 120))
  hold_for(tab, 1s)
  expect buckets(tab) == [5516, 484, 0, 6000]
}
