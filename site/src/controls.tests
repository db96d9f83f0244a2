import test_tabs { BrowserTab, becomes_true, css, wait }
import ./helpers { buckets, hold_for, is_flooding, open_game, paint_at }

with test_tabs

type Way = space | up | enter | mouse | finger

// A tap goes down and up with no time between.
fn tap(tab: BrowserTab, way: Way) {
  match way {
    :space | :up => tab.press(way.name)
    :enter => tab.press_in("Hold to flood", "enter")
    :mouse => tab.click("Hold to flood")
    :finger => tab.tap(css("#crypt"))
  }
}

// Six ticks let in 48 buckets, rounded up to whole inches of a chamber that takes 11.
test "a tap lets in six ticks of water, by any key or pointer and on any screen" {
  set_time_limit(240s)
  tab = open_game()
  tab.set_frame_rate(each(5, 60, 144))
  for way in Way.all {
    tab.press("r")
    tap(tab, way)
    wait(3s)
    expect buckets(tab) == [5945, 0, 55, 6000]
  }
}

test "two taps at once let in no more than one" {
  tab = open_game()
  tap(tab, :space)
  tap(tab, :space)
  wait(3s)
  expect buckets(tab) == [5945, 0, 55, 6000]
}

test "taps that are a second apart all count" {
  set_time_limit(120s)
  (taps, spent) = each((2, 99), (10, 484))
  tab = open_game()
  for _ in 0..taps {
    wait(1s)
    tap(tab, :mouse)
  }

  wait(3s)
  expect buckets(tab) == [6000 - spent, 0, spent, 6000]
}

// At twenty frames a second, each frame is three ticks.
const three_ticks = 50ms

fn open_at_three_ticks_a_frame() -> BrowserTab {
  tab = open_game()
  tab.set_frame_rate(20)
  wait(1s)
  tab
}

fn cistern_after(open_ticks: Int) -> Int { 6000 - (open_ticks * 8).ceil_div(11) * 11 }

test "a press floods for six ticks or as long as it's held, and the button shows just that" {
  set_time_limit(120s)
  tab = open_at_three_ticks_a_frame()
  for frames_held in 0..=4 {
    tab.press("r")
    hold_for(tab, three_ticks * frames_held)
    for frame in frames_held..8 {
      expect is_flooding(tab) == (frame < 2)
      wait(three_ticks)
    }

    expect buckets(tab)[0] == cistern_after(max(frames_held * 3, 6))
  }
}

test "a new tap starts the six ticks afresh, and Command drops only what's left of a key's" {
  set_time_limit(120s)
  has_command = each(false, true)
  tab = open_at_three_ticks_a_frame()
  for first in Way.all {
    for second in Way.all {
      tab.press("r")
      tap(tab, first)
      wait(three_ticks)
      tap(tab, second)
      if has_command { tab.press("meta") }
      wait(three_ticks * 4)
      lasts = [first, second].map(way => not has_command or way is :mouse | :finger)
      open_ticks = if lasts[1] { 9 } else if lasts[0] { 6 } else { 3 }
      expect buckets(tab)[0] == cistern_after(open_ticks)
    }
  }
}

type Break = pause_key | pause_button | help | browser_menu | hidden_page

test "a pause, from whatever cause, drops what's left of a tap" {
  set_time_limit(120s)
  cause = each(Break.all)
  tab = open_game()
  for way in Way.all {
    tap(tab, way)
    match cause {
      :pause_key => tab.press("p")
      :pause_button => tab.click("Pause")
      :browser_menu => tab.right_click(css("h1"))
      :help => {
        tab.press("?")
        tab.press("escape")
      }
      :hidden_page => {
        tab.hide()
        tab.show()
      }
    }

    wait(1s)
    expect tab.is_visible("Paused")
    tab.press("p")
    wait(3s)
    expect buckets(tab) == [6000, 0, 0, 6000] and not tab.is_visible("Paused")
  }
}

test "a new game drops what's left of a tap" {
  set_time_limit(120s)
  tab = open_game()
  for way in Way.all {
    tap(tab, way)
    tab.press("r")
    wait(3s)
    expect buckets(tab) == [6000, 0, 0, 6000] and tab.is_visible("Float the cider to the door")
  }
}

test "the spout runs for a tap, even when all six of its ticks fall in one frame" {
  set_time_limit(120s)
  tab = open_game()
  tab.set_frame_rate(each(5, 60))

  // The first tap starts the game, and the second comes while it's going on.
  for _ in 0..2 {
    tap(tab, :space)
    expect becomes_true(200ms, () => paint_at(tab, 84.0, 400.0).a > 100)
    wait(1s)
    expect paint_at(tab, 84.0, 400.0).a == 0
  }
}
