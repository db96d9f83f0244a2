import test_tabs { BrowserTab, becomes_true, css, role, wait }
import ./helpers { buckets, hold_for, is_flooding, open_game }

with test_tabs

test "nothing drains during a pause, and carrying on doesn't open the sluice" {
  tab = open_game()
  expect tab.is_disabled("Pause")
  hold_for(tab, 1s)
  tab.press("p")
  wait(2s)
  expect tab.is_visible("Paused. Hold to carry on.") and buckets(tab) == [5516, 484, 0, 6000]
  tab.click("Carry on")
  wait(2s)
  expect buckets(tab) == [5516, 363, 121, 6000] and tab.is_focused("Pause")
}

test "starting over in the middle of a hold refills the cistern and shuts the sluice" {
  tab = open_game()
  tab.key_down("space")
  wait(1s)
  tab.press("r")
  tab.key_repeat("space")
  wait(1s)
  expect buckets(tab) == [6000, 0, 0, 6000] and not is_flooding(tab)
}

test "the sound stays off after a reload" {
  tab = open_game()
  tab.click("Turn the sound off")
  tab.reload()
  expect tab.is_visible("Turn the sound on")
  tab.press("m")
  expect tab.is_visible("Turn the sound off")
}

test "with storage full the sound stays off for the visit, and nothing speaks of a failed save" {
  tab = open_game()
  tab.set_storage_full(true)
  tab.press("m")
  tab.click("The Low Arch, 0 stars")
  expect tab.is_visible("Turn the sound on") and not tab.has_text(css("body"), "saved")
  tab.reload()
  expect tab.is_visible("Turn the sound off")
}

test "the help pauses the game, and forgets a key that was held" {
  tab = open_game()
  tab.key_down("up")
  wait(1s)
  tab.click("How to play")
  tab.key_up("up")
  wait(2s)
  expect tab.count(role(:dialog)) == 1
  tab.click("Back to the crypt")
  expect tab.count(role(:dialog)) == 0 and buckets(tab) == [5516, 484, 0, 6000]
  tab.press("p")
  expect not is_flooding(tab)
}

test "the help explains tuns and kegs, and can be read and closed on a small phone" {
  tab = open_game()
  tab.resize(320, 480)
  tab.click("How to play")
  expect ["next barrel", "tuns", "bursts"].all(words => tab.has_text(role(:dialog), words))
  expect tab.bounding_box(css("#help")).y >= 0.0 and not tab.overflows_horizontally(role(:dialog))
  tab.click("Back to the crypt")
  expect tab.count(role(:dialog)) == 0
}

test "the help explains the flush, and lists its key" {
  tab = open_game()
  tab.press("?")
  expect ["Once in each game, ↓", "twelve inches"].all(words => tab.has_text(role(:dialog), words))
  expect tab.has_text(role(:dialog), "A chamber with no grate falls only while its water tops")
  expect tab.texts(css("dialog dt")).has("Flush the grates")
}

test "keys don't play the game behind the help" {
  tab = open_game()
  hold_for(tab, 1s)
  tab.press("?")
  tab.press("p")
  tab.press("down")
  hold_for(tab, 1s)
  expect tab.count(role(:dialog)) == 1 and buckets(tab) == [5516, 484, 0, 6000]
}

test "a verdict waits for the help that was opened just as the game ended" {
  tab = open_game()
  hold_for(tab, 13s)
  tab.press("?")
  wait(2s)
  expect tab.texts(css("dialog h2")) == ["Float the cider to the door"]
  tab.press_in("Back to the crypt", "enter")
  expect tab.texts(css("dialog h2")) == ["A cup for the abbot"]
  tab.press("enter")
  expect tab.texts(css("hgroup p")) == ["The Low Arch"] and tab.is_focused("Hold to flood")
}

type Occasion = ready | playing | paused | watching | ending | cellarers_ending | verdict_closed

test "whenever the help is opened it has the page to itself, and any verdict comes after it" {
  set_time_limit(120s)
  occasion = each(Occasion.all)
  tab = open_game()
  match occasion {
    :ready => {}
    :playing | :paused => hold_for(tab, 1s)
    :watching | :cellarers_ending => tab.press("w")
    :ending => hold_for(tab, 13s)
    :verdict_closed => hold_for(tab, 15s)
  }

  if occasion == :paused { tab.press("p") }
  if occasion == :verdict_closed { tab.press("escape") }
  if occasion == :cellarers_ending { expect becomes_true(16s, () => tab.is_visible("3 of 3")) }

  tab.press("?")
  figures = buckets(tab)
  wait(2s)
  expect tab.texts(css("dialog h2")) == ["Float the cider to the door"] and buckets(tab) == figures
  tab.press("escape")
  verdicts = if occasion is :ending | :cellarers_ending { 1 } else { 0 }
  expect tab.count(role(:dialog)) == verdicts and tab.count(css("dialog.verdict")) == verdicts
}

test "at the verdict, M turns the sound off and R starts over" {
  tab = open_game()
  hold_for(tab, 15s)
  tab.press("m")
  expect tab.stored(:local, "muted") == "true"
  expect tab.texts(css("dialog p")) == ["The cistern ran dry with 1 of 3 barrels delivered."]
  tab.press("r")
  expect tab.count(role(:dialog)) == 0 and tab.is_visible("Float the cider to the door")
  expect buckets(tab) == [6000, 0, 0, 6000] and tab.is_visible("Best: 1 of 3")
}

test "at the verdict, W has the cellarer play, and R at his verdict starts over" {
  set_time_limit(120s)
  tab = open_game()
  hold_for(tab, 15s)
  tab.press("w")
  wait(16s)
  expect tab.texts(css("dialog h2")) == ["That's how the cellarer does it"]
  tab.press("r")
  expect tab.count(role(:dialog)) == 0 and tab.is_visible("Float the cider to the door")
  expect buckets(tab) == [6000, 0, 0, 6000] and tab.is_visible("Best: 1 of 3")
}

fn reach_verdict(is_cellarers: Bool) -> BrowserTab {
  tab = open_game()
  if is_cellarers { tab.press("w") } else { hold_for(tab, 13s) }
  expect becomes_true(16s, () => tab.count(css("dialog.verdict")) == 1)
  tab
}

// A command that's added later has to say here what it does at a verdict.
test "each shortcut does its job at either verdict, apart from the flush, pause and help" {
  set_time_limit(120s)
  tab = reach_verdict(each(false, true))
  shortcut = keys[each(0..keys.size)]
  before = tab.screen()
  tab.press("ctrl+{shortcut.keys}")
  expect tab.screen() == before

  tab.focus(css("dialog .primary"))
  tab.press(shortcut.keys)
  expect tab.texts(css("hgroup p")) == ["The Undercroft"]
  match shortcut.id {
    :flush | :pause | :help => expect tab.screen() == before
    :restart => {
      expect tab.count(role(:dialog)) == 0 and tab.is_focused("Hold to flood")
      wait(1s)
      expect buckets(tab) == [6000, 0, 0, 6000]
    }
    :watch => {
      wait(1s)
      expect tab.count(role(:dialog)) == 0 and buckets(tab) == [5516, 484, 0, 6000]
    }
    :mute => {
      expect tab.stored(:local, "muted") == "true"

      // This takes the focus off the buttons.
      tab.click(css("dialog p"))
      tab.key_down("m")
      tab.key_repeat("m")
      expect tab.stored(:local, "muted") != "true" and tab.screen() == before
    }
  }
}
