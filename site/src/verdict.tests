import test_tabs { css, wait }
import ./helpers {
  buckets, clear_first_crypt, hold_for, is_flooding, open_cooperage, open_game, play,
}

with test_tabs

expect summary(Score { delivered: 4, barrels: 4, buckets_left: 1 }, 0)
  == "All 4 barrels are delivered, with 1 bucket to spare."

test in_brief {
  Score { delivered: 4, barrels: 5, buckets_left: 0 } => "4 of 5"
  Score { delivered: 4, barrels: 5, buckets_left: 1 } => "4 of 5, 1 bucket to spare"
  Score { delivered: 5, barrels: 5, buckets_left: 0 } => "5 of 5, 0 buckets to spare"
}

test "clearing a crypt earns three stars, and leads to the next" {
  tab = open_game()
  clear_first_crypt(tab)

  // Six seconds let in 2,880 buckets, and the last inch needed two more.
  expect tab.texts(css("dialog p")) == ["All 3 barrels are delivered, with 3,118 buckets to spare."]
  expect tab.count(css("dialog .earned")) == 3
  expect tab.texts(css(".deliveries dd")) == ["3 of 3", "Best: 3 of 3, 3,118 buckets to spare"]
  tab.click("Next crypt")
  expect tab.texts(css("hgroup p")) == ["The Low Arch"] and tab.is_focused("Hold to flood")
  expect tab.texts(css(".deliveries dd")) == ["0 of 4"]
}

test "one barrel of six is a sip for the cellarer, and none is a dry supper" {
  set_time_limit(120s)
  tab = open_game()
  tab.click("The Dry Well, 0 stars")
  hold_for(tab, 7s)
  wait(8s)
  hold_for(tab, 18s)
  expect tab.texts(css("dialog p")) == ["The cistern ran dry with 1 of 6 barrels delivered."]
  expect tab.texts(css("dialog h2")) == ["A sip for the cellarer"]
  expect tab.count(css("dialog .earned")) == 0

  tab.press("enter")
  hold_for(tab, 25s)
  expect tab.texts(css("dialog p")) == ["The cistern ran dry with 0 of 6 barrels delivered."]
  expect tab.texts(css("dialog h2")) == ["A dry supper"]
}

test "a keg that's cracked, and let go in time, counts in full" {
  set_time_limit(120s)
  tab = open_cooperage()
  hold_for(tab, 5s)
  expect tab.is_visible("A keg is cracking under the first arch. Let go!")
  wait(2s)
  expect buckets(tab) == [2580, 2046, 374, 5000]
  wait(2s)
  play(tab, [4s, 9s])
  expect tab.texts(css("dialog p")) == ["All 5 barrels are delivered, with 664 buckets to spare."]
  expect tab.count(css("dialog .earned")) == 3
  tab.click("Next crypt")
  expect tab.texts(css("hgroup p")) == ["The Cider Press"]
}

test "the verdict counts the kegs that burst before the cistern ran dry" {
  tab = open_cooperage()
  hold_for(tab, 13s)
  expect tab.texts(css("dialog h2, dialog p"))
    == ["A dry supper", "The cistern ran dry with 0 of 5 barrels delivered.", "2 kegs burst."]
  expect buckets(tab) == [0, 4994, 6, 5000] and tab.is_visible("Best: 0 of 5")
}

test "a game that loses a keg ends with the last barrel, and its spare water counts in the record" {
  set_time_limit(120s)
  tab = open_cooperage()
  play(tab, [5s, 4s, 4s, 1s, 1s, 10s])
  said: List<Text> = [
    "A merry refectory",
    "No barrels are left, and 4 of 5 reached the door.",
    "1 keg burst.",
  ]
  expect tab.texts(css("dialog h2, dialog p")) == said and tab.count(css("dialog .earned")) == 2
  expect tab.texts(css(".caption")) == [said[1]]
  expect tab.is_visible("Best: 4 of 5, 180 buckets to spare")

  tab.press("r")
  play(tab, [6s, 6s, 3s, 8s])
  expect tab.texts(css("dialog h2, dialog p")) == said + ["That's a new best."]
  tab.reload()
  tab.click("The Cooperage, 2 stars")
  expect tab.is_visible("Best: 4 of 5, 664 buckets to spare")
}

test "holding to the end empties the cistern, and the held key doesn't dismiss the verdict" {
  tab = open_game()
  tab.click("The Low Arch, 0 stars")
  tab.key_down("space")
  wait(15s)
  tab.key_repeat("space")
  tab.key_up("space")
  tab.press("space")
  expect tab.texts(css("dialog p")) == ["The cistern ran dry with 0 of 4 barrels delivered."]
  expect buckets(tab) == [0, 5280, 720, 6000]
  tab.click("Try again")
  expect buckets(tab) == [6000, 0, 0, 6000]
  tab.press("up")
  wait(200ms)
  expect not is_flooding(tab)
}

test "Enter moves on from the verdict, and doesn't open the next crypt's sluice" {
  tab = open_game()
  clear_first_crypt(tab)
  tab.press("enter")
  wait(1s)
  expect tab.texts(css("hgroup p")) == ["The Low Arch"] and buckets(tab) == [6000, 0, 0, 6000]
  expect tab.is_visible("Float the cider to the door")
}

test "Enter tries the same crypt again after a game with no stars" {
  tab = open_game()
  tab.click("The Low Arch, 0 stars")
  hold_for(tab, 15s)
  tab.press("enter")
  expect tab.texts(css("hgroup p")) == ["The Low Arch"] and buckets(tab) == [6000, 0, 0, 6000]
}

test "a player who loses can have the cellarer show the same crypt" {
  tab = open_game()
  tab.click("The Low Arch, 0 stars")
  hold_for(tab, 15s)
  tab.click("Show me")
  expect tab.texts(css("hgroup p")) == ["The Low Arch"]
  expect tab.is_visible("The cellarer is playing. Hold to start a game of your own.")
}

test "the eighth crypt leads to The Cooperage" {
  set_time_limit(120s)
  tab = open_game()
  tab.click("The Abbot's Vault, 0 stars")
  hold_for(tab, 34s)
  tab.click("Next crypt")
  expect tab.texts(css("hgroup p")) == ["The Cooperage"]
}

test "the last of the abbey's crypts leads to tonight's" {
  set_time_limit(120s)
  tab = open_game()
  tab.click("The Bishop's Tithe, 0 stars")
  hold_for(tab, 38s)
  tab.click("Next crypt")
  expect tab.texts(css("hgroup p")) == ["The crypt for 2027-03-01"]
}

test "no crypt follows tonight's, so Enter tries it again" {
  set_time_limit(120s)
  tab = open_game()
  tab.click("Tonight's crypt, 0 stars")
  hold_for(tab, 34s)
  expect buckets(tab) == [0, 5280, 9620, 14_900]
  expect tab.texts(css("dialog h2, dialog p"))
    == ["A sip for the cellarer", "The cistern ran dry with 1 of 8 barrels delivered."]
  expect tab.texts(css("dialog button")) == ["Show me", "Try again"]
  tab.press("enter")
  expect tab.texts(css("hgroup p")) == ["The crypt for 2027-03-01"]
  expect buckets(tab) == [14_900, 0, 0, 14_900] and tab.is_visible("Best: 1 of 8")
}
