import test_tabs { BrowserTab, becomes_true, css, wait }
import ./helpers { buckets, hold_for, is_flooding, open_game, paint_at }

with test_tabs

const holding_keys: List<Text> = ["space", "up", "enter"]

test "each key holds the sluice until it's let go" {
  tab = open_game()
  tab.focus("Hold to flood")
  for key in holding_keys {
    tab.key_down(key)
    wait(1s)
    expect is_flooding(tab)
    tab.key_up(key)
    expect not is_flooding(tab)
  }
}

test "a press that strays off the button still ends when it's let go" {
  tab = open_game()
  tab.hover("Hold to flood")
  tab.pointer_down()
  tab.point_at(css("h1"), 5.0, 5.0)
  wait(1s)
  expect is_flooding(tab)
  tab.pointer_up()
  expect not is_flooding(tab)
}

test "the sluice stays open until the last key or finger lets go" {
  tab = open_game()
  tab.finger_down(css("#crypt"), 300.0, 300.0)
  tab.finger_down(css("#crypt"), 500.0, 300.0, finger: 2)
  tab.press("space")
  tab.finger_up()
  wait(1s)
  expect is_flooding(tab)
  tab.cancel_touch()
  expect not is_flooding(tab)
}

test "Space floods, and doesn't press the button that has the focus" {
  tab = open_game()
  tab.focus("Start over")
  hold_for(tab, 1s)
  expect buckets(tab) == [5516, 484, 0, 6000]
}

type Way = space | up | enter | mouse | finger

// A tap goes down and up with no time between.
fn tap(tab: BrowserTab, way: Way) {
  match way {
    :space | :up => tab.press(way.name)
    :enter => tab.press_in("Hold to flood", "enter")
    :mouse => tab.click("Hold to flood")
    :finger => tab.tap(css("#crypt"))
  }
}

// Six ticks let in 48 buckets, rounded up to whole inches of a chamber that takes 11.
test "a tap lets in six ticks of water, by any key or pointer and on any screen" {
  set_time_limit(240s)
  tab = open_game()
  tab.set_frame_rate(each(5, 60, 144))
  for way in Way.all {
    tab.press("r")
    tap(tab, way)
    wait(3s)
    expect buckets(tab) == [5945, 0, 55, 6000]
  }
}

test "two taps at once let in no more than one" {
  tab = open_game()
  tap(tab, :space)
  tap(tab, :space)
  wait(3s)
  expect buckets(tab) == [5945, 0, 55, 6000]
}

test "taps that are a second apart all count" {
  set_time_limit(120s)
  (taps, spent) = each((2, 99), (10, 484))
  tab = open_game()
  for _ in 0..taps {
    wait(1s)
    tap(tab, :mouse)
  }

  wait(3s)
  expect buckets(tab) == [6000 - spent, 0, spent, 6000]
}

// At twenty frames a second, each frame is three ticks.
const three_ticks = 50ms

fn open_at_three_ticks_a_frame() -> BrowserTab {
  tab = open_game()
  tab.set_frame_rate(20)
  wait(1s)
  tab
}

fn cistern_after(open_ticks: Int) -> Int { 6000 - (open_ticks * 8).ceil_div(11) * 11 }

test "a press floods for six ticks or as long as it's held, and the button shows just that" {
  set_time_limit(120s)
  tab = open_at_three_ticks_a_frame()
  for frames_held in 0..=4 {
    tab.press("r")
    hold_for(tab, three_ticks * frames_held)
    for frame in frames_held..8 {
      expect is_flooding(tab) == (frame < 2)
      wait(three_ticks)
    }

    expect buckets(tab)[0] == cistern_after(max(frames_held * 3, 6))
  }
}

test "a new tap starts the six ticks afresh, and Command drops only what's left of a key's" {
  set_time_limit(120s)
  has_command = each(false, true)
  tab = open_at_three_ticks_a_frame()
  for first in Way.all {
    for second in Way.all {
      tab.press("r")
      tap(tab, first)
      wait(three_ticks)
      tap(tab, second)
      if has_command { tab.press("meta") }
      wait(three_ticks * 4)
      lasts = [first, second].map(way => not has_command or way is :mouse | :finger)
      open_ticks = if lasts[1] { 9 } else if lasts[0] { 6 } else { 3 }
      expect buckets(tab)[0] == cistern_after(open_ticks)
    }
  }
}

test "the spout runs for a tap, even when all six of its ticks fall in one frame" {
  set_time_limit(120s)
  tab = open_game()
  tab.set_frame_rate(each(5, 60))

  // The first tap starts the game, and the second comes while it's going on.
  for _ in 0..2 {
    tap(tab, :space)
    expect becomes_true(200ms, () => paint_at(tab, 84.0, 400.0).a > 100)
    wait(1s)
    expect paint_at(tab, 84.0, 400.0).a == 0
  }
}

test "a new game drops what's left of a tap" {
  set_time_limit(120s)
  tab = open_game()
  for way in Way.all {
    tap(tab, way)
    tab.press("r")
    wait(3s)
    expect buckets(tab) == [6000, 0, 0, 6000] and tab.is_visible("Float the cider to the door")
  }
}

test "leaving the page shuts the sluice and pauses, and the next hold carries on" {
  tab = open_game()
  tab.key_down("space")
  wait(1s)
  tab.hide()
  tab.show()
  tab.key_repeat("space")
  wait(2s)
  expect buckets(tab) == [5516, 484, 0, 6000]
  tab.key_up("space")
  hold_for(tab, 1s)
  expect buckets(tab) == [5032, 968, 0, 6000]
}

test "losing the keyboard pauses too, though the page is still in sight" {
  tab = open_game()
  tab.focus("Hold to flood")
  tab.key_down("space")
  wait(1s)

  // That button is the page's last, so this takes the focus out of the window.
  tab.press("tab")
  expect becomes_true(2s, () => tab.is_visible("Paused")) and not is_flooding(tab)
}

// These two never send the key's release, as the browser wouldn't.
test "a key that's let go under a Mac's Command key doesn't leave the sluice open" {
  tab = open_game()
  hold_for(tab, 1s)
  tab.key_down("meta")
  tab.key_down("up")
  tab.key_up("meta")
  wait(2s)
  expect buckets(tab) == [5516, 363, 121, 6000]
}

test "a key that's let go in the browser's menu doesn't leave the sluice open" {
  tab = open_game()
  tab.key_down("space")
  wait(1s)
  tab.right_click(css("h1"))
  wait(2s)
  expect tab.is_visible("Paused") and buckets(tab) == [5516, 484, 0, 6000]
}

type Break = pause_key | pause_button | help | browser_menu | hidden_page

fn pause_by(tab: BrowserTab, cause: Break) {
  match cause {
    :pause_key => tab.press("p")
    :pause_button => tab.click("Pause")
    :browser_menu => tab.right_click(css("h1"))
    :help => {
      tab.press("?")
      tab.press("escape")
    }
    :hidden_page => {
      tab.hide()
      tab.show()
    }
  }
}

test "a pause, from whatever cause, drops what's left of a tap" {
  set_time_limit(120s)
  cause = each(Break.all)
  tab = open_game()
  for way in Way.all {
    tap(tab, way)
    pause_by(tab, cause)
    wait(1s)
    expect tab.is_visible("Paused")
    tab.press("p")
    wait(3s)
    expect buckets(tab) == [6000, 0, 0, 6000] and not tab.is_visible("Paused")
  }
}

// The key is still down, as far as the page has heard.
fn expect_idle_until_pressed_again(tab: BrowserTab, key: Str) {
  wait(1s)
  expect buckets(tab) == [6000, 0, 0, 6000]
  tab.key_up(key)
  tab.focus("Hold to flood")
  tab.key_down(key)
  wait(200ms)
  expect is_flooding(tab)
  tab.key_up(key)
}

test "no key spends water through a pause, from whatever cause, and each works again afterward" {
  set_time_limit(120s)
  cause = each(Break.all)
  tab = open_game()
  for key in holding_keys {
    tab.press("r")
    tab.key_down(key)
    pause_by(tab, cause)
    wait(1s)
    expect_idle_until_pressed_again(tab, key)
  }
}

test "no key spends water through Command, whichever is down first, and each works afterward" {
  set_time_limit(120s)
  is_command_first = each(true, false)
  tab = open_game()
  for key in holding_keys {
    tab.press("r")
    if is_command_first { tab.key_down("meta") }
    tab.key_down(key)
    if not is_command_first { tab.key_down("meta") }
    wait(1s)
    tab.key_up("meta")
    expect_idle_until_pressed_again(tab, key)
  }
}
