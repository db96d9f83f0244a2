// A page test can't make a real long press, so test/long_press.py tries those.
import test_tabs { css, wait }
import ./helpers { buckets, is_flooding, open_game }

with test_tabs

test "a right click pauses on each control but the picture and the big button, and presses none" {
  set_time_limit(120s)
  tab = open_game()
  handles: List<Text> = [css("#crypt"), "Hold to flood"]
  others: List<Text> = [
    "Flush the grates", "Turn the sound off", "Pause", "Start over", "Watch the cellarer",
    "How to play", "The Low Arch, 0 stars",
  ]
  for target in others + handles {
    tab.key_down("space")
    wait(1s)
    tab.right_click(target)
    wait(1s)
    if handles.has(target) {
      expect is_flooding(tab) and buckets(tab) == [5032, 968, 0, 6000]
    } else {
      expect tab.is_visible("Paused") and buckets(tab) == [5516, 484, 0, 6000]
    }

    tab.key_up("space")
    tab.press("r")
  }
}

test "a right click doesn't start the game" {
  tab = open_game()
  tab.right_click(css("#crypt"))
  expect tab.is_visible("Float the cider to the door")
  tab.click(css("#crypt"))
  expect not tab.is_visible("Float the cider to the door")
}

test "a finger keeps its hold through a long press's menu, and through Command" {
  tab = open_game()
  tab.press("r")
  for target in [css("#crypt"), css("#sluice")] {
    tab.finger_down(target, 20.0, 20.0)
    tab.right_click(target)
    tab.key_down("meta")
    tab.key_up("meta")
    wait(1s)
    expect is_flooding(tab)
    tab.finger_up()
  }
}
