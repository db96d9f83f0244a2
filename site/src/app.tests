import test_tabs { becomes_true, css, wait }
import ./helpers { buckets, hold_for, is_flooding, open_game }

with test_tabs

test "the page opens on a dry crypt, and waits" {
  tab = open_game()
  wait(2s)
  expect buckets(tab) == [6000, 0, 0, 6000]
  expect tab.texts(css(".deliveries dd")) == ["0 of 3"]
  expect tab.color_at(css("#backdrop"), 600.0, 400.0).a == 255
}

test "holding floods the crypt, and letting go drains it" {
  tab = open_game()

  // A second's flood is 480 buckets, rounded up to whole inches of a chamber that takes 11.
  hold_for(tab, 1s)
  expect buckets(tab) == [5516, 484, 0, 6000]
  wait(2s)
  expect buckets(tab) == [5516, 363, 121, 6000]
}

test "each key holds the sluice until it's let go" {
  tab = open_game()
  tab.focus("Hold to flood")
  for key in ["space", "up", "enter"] {
    tab.key_down(key)
    wait(1s)
    expect is_flooding(tab)
    tab.key_up(key)
    expect not is_flooding(tab)
  }
}

test "a press that strays off the button still ends when it's let go" {
  tab = open_game()
  tab.hover("Hold to flood")
  tab.pointer_down()
  tab.point_at(css("h1"), 5.0, 5.0)
  wait(1s)
  expect is_flooding(tab)
  tab.pointer_up()
  expect not is_flooding(tab)
}

test "the sluice stays open until the last key or finger lets go" {
  tab = open_game()
  tab.finger_down(css("#crypt"), 300.0, 300.0)
  tab.finger_down(css("#crypt"), 500.0, 300.0, finger: 2)
  tab.press("space")
  tab.finger_up()
  wait(1s)
  expect is_flooding(tab)
  tab.cancel_touch()
  expect not is_flooding(tab)
}

test "leaving the page shuts the sluice and pauses, and the next hold carries on" {
  tab = open_game()
  tab.key_down("space")
  wait(1s)
  tab.hide()
  tab.show()
  tab.key_repeat("space")
  wait(2s)
  expect buckets(tab) == [5516, 484, 0, 6000]
  tab.key_up("space")
  hold_for(tab, 1s)
  expect buckets(tab) == [5032, 968, 0, 6000]
}

test "losing the keyboard pauses too, though the page is still in sight" {
  tab = open_game()
  tab.focus("Hold to flood")
  tab.key_down("space")
  wait(1s)

  // That button is the page's last, so this takes the focus out of the window.
  tab.press("tab")
  expect becomes_true(2s, () => tab.is_visible("Paused")) and not is_flooding(tab)
}

// These two never send the key's release, as the browser wouldn't.
test "a key that's let go under a Mac's Command key doesn't leave the sluice open" {
  tab = open_game()
  hold_for(tab, 1s)
  tab.key_down("meta")
  tab.key_down("up")
  tab.key_up("meta")
  wait(2s)
  expect buckets(tab) == [5516, 363, 121, 6000]
}

test "a key that's let go in the browser's menu doesn't leave the sluice open" {
  tab = open_game()
  tab.key_down("space")
  wait(1s)
  tab.right_click(css("h1"))
  wait(2s)
  expect tab.is_visible("Paused") and buckets(tab) == [5516, 484, 0, 6000]
}

type Deafness = command_first | command_later | browser_menu | hidden_page

test "no key spends water once its release could go unheard, and each works again afterward" {
  set_time_limit(120s)
  deafness = each(Deafness.all)
  tab = open_game()
  for key in ["space", "up", "enter"] {
    tab.press("r")
    if deafness == :command_first { tab.key_down("meta") }
    tab.key_down(key)
    match deafness {
      :command_first => {}
      :command_later => tab.key_down("meta")
      :browser_menu => tab.right_click(css("h1"))
      :hidden_page => {
        tab.hide()
        tab.show()
      }
    }

    wait(1s)
    if deafness is :command_first | :command_later { tab.key_up("meta") }
    wait(1s)
    expect buckets(tab) == [6000, 0, 0, 6000]

    tab.key_up(key)
    tab.focus("Hold to flood")
    tab.key_down(key)
    wait(200ms)
    expect is_flooding(tab)
    tab.key_up(key)
  }
}

test "random clicks, keys and reloads leave the buckets adding up" {
  set_time_limit(120s)
  tab = open_game()
  tab.run_random_steps(40)
  figures = buckets(tab)
  expect figures[..3].sum() == figures[3]
}
