import test_tabs { BrowserTab, css, wait }
import ./helpers { buckets, open_game }

with test_tabs

type Way = space | up | enter | mouse | finger

// A tap goes down and up with no time between.
fn tap(tab: BrowserTab, way: Way) {
  match way {
    :space | :up => tab.press(way.name)
    :enter => tab.press_in("Hold to flood", "enter")
    :mouse => tab.click("Hold to flood")
    :finger => tab.tap(css("#crypt"))
  }
}

// Six ticks let in 48 buckets, rounded up to whole inches of a chamber that takes 11.
test "a tap lets in six ticks of water, by any key or pointer and on any screen" {
  set_time_limit(240s)
  tab = open_game()
  tab.set_frame_rate(each(5, 60, 144))
  for way in Way.all {
    tab.press("r")
    tap(tab, way)
    wait(3s)
    expect buckets(tab) == [5945, 0, 55, 6000]
  }
}

test "two taps at once let in no more than one" {
  tab = open_game()
  tap(tab, :space)
  tap(tab, :space)
  wait(3s)
  expect buckets(tab) == [5945, 0, 55, 6000]
}

test "taps that are a second apart all count" {
  set_time_limit(120s)
  (taps, spent) = each((2, 99), (10, 484))
  tab = open_game()
  for _ in 0..taps {
    wait(1s)
    tap(tab, :mouse)
  }

  wait(3s)
  expect buckets(tab) == [6000 - spent, 0, spent, 6000]
}
