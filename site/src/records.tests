import test_tabs { BrowserTab, css, role, wait }
import ./helpers {
  Best, best, buckets, clear_first_crypt, hold_for, open_game, play, store_records, stored_text,
}
import ./rules/levels

with test_tabs

const unsaved = "Your records couldn't be saved on this device, so a reload may lose this game."

fn undercroft(delivered: Size, spare: Int = 0) -> Best {
  best("The Undercroft", delivered, 3, spare: spare)
}

test "a reload keeps the stars, and opens the first crypt that has none" {
  tab = open_game()
  clear_first_crypt(tab)
  tab.reload()
  expect tab.is_visible("The Undercroft, 3 stars")
    and tab.texts(css("hgroup p")) == ["The Low Arch"]
}

test "one barrel of three earns one star, which is kept though the game was lost" {
  tab = open_game()
  hold_for(tab, 15s)
  expect tab.texts(css("dialog h2")) == ["A cup for the abbot"]
  expect tab.count(css("dialog .earned")) == 1
  tab.press("enter")
  expect tab.texts(css("hgroup p")) == ["The Low Arch"]
  tab.reload()
  expect tab.is_visible("The Undercroft, 1 star")
  expect tab.texts(css("hgroup p")) == ["The Low Arch"]
}

test "a player with stars in every crypt starts in the first" {
  tab = open_game()
  store_records(tab, levels.all.map(level => best(level.name, 3, 3)))
  tab.reload()
  expect tab.count(css("nav .earned")) == 36 and tab.texts(css("hgroup p")) == ["The Undercroft"]
}

test "a reload drops a game that's still running, though it has earned a star" {
  tab = open_game()
  play(tab, [6s, 7s])
  expect tab.texts(css(".deliveries dd")) == ["1 of 3"] and not tab.is_disabled("Pause")
  tab.reload()
  expect tab.is_visible("The Undercroft, 0 stars") and buckets(tab) == [6000, 0, 0, 6000]
  expect tab.texts(css(".deliveries dd")) == ["0 of 3"]
}

test "starting over before the verdict opens skips the verdict, and keeps the record" {
  tab = open_game()
  hold_for(tab, 13s)
  expect buckets(tab)[0] == 0 and tab.count(role(:dialog)) == 0
  tab.press("r")
  wait(3s)
  expect tab.count(role(:dialog)) == 0 and buckets(tab) == [6000, 0, 0, 6000]
  expect tab.is_visible("Best: 1 of 3")
  tab.reload()
  expect tab.is_visible("The Undercroft, 1 star")
  expect tab.texts(css("hgroup p")) == ["The Low Arch"]
}

test "records that can't be read are ignored" {
  tab = open_game()
  tab.store(:local, "records", "[oops")
  tab.reload()
  expect tab.is_visible("The Undercroft, 0 stars")
}

test "after a win the cellarer can be watched, and his better game leaves the record alone" {
  set_time_limit(120s)
  tab = open_game()
  clear_first_crypt(tab)
  expect tab.texts(css("dialog button")) == ["Try again", "Next crypt"]
  tab.press("w")
  wait(16s)
  expect tab.texts(css("dialog p")) == ["All 3 barrels are delivered, with 3,778 buckets to spare."]
  expect tab.texts(css("dialog button")) == ["Your turn"]
  tab.press("enter")
  expect tab.texts(css("hgroup p")) == ["The Undercroft"] and buckets(tab) == [6000, 0, 0, 6000]
  expect tab.is_visible("Best: 3 of 3, 3,118 buckets to spare")
}

test "a better game is called a new best" {
  tab = open_game()
  store_records(tab, [undercroft(2)])
  expect tab.is_visible("Best: 2 of 3") and tab.is_visible("The Undercroft, 2 stars")
  clear_first_crypt(tab)
  expect tab.is_visible("That's a new best.")
  tab.press("escape")
  tab.click("Play again")
  expect tab.texts(css(".deliveries dd")) == ["0 of 3", "Best: 3 of 3, 3,118 buckets to spare"]
}

test "a first game, an equal one and a worse one aren't called a new best" {
  set_time_limit(120s)
  tab = open_game()
  for seconds in [6s, 6s, 6.2s] {
    hold_for(tab, seconds)
    wait(11s)
    expect tab.count(css("dialog .earned")) == 3 and not tab.is_visible("That's a new best.")
    tab.click("Try again")
    expect tab.is_visible("Best: 3 of 3, 3,118 buckets to spare")
  }
}

// Gives the records of a player who has cleared The Undercroft with this much to spare, or none.
fn cleared_with(spare: Int?) -> List<Best> {
  if spare is some(left) { [undercroft(3, spare: left)] } else { [] }
}

// The game clears the crypt with 3,118 buckets to spare.
test "a game is a new best just when it replaces a saved record, whatever this tab last saw" {
  set_time_limit(120s)
  spares: List<Int?> = [none, 3117, 3118, 3119]
  var cases: List<(List<Best>, Int?)> = [([undercroft(2)], 4000)]
  for seen in spares[..2] {
    cases.append(spares.map(spare => (cleared_with(seen), spare)))
  }

  (last_seen, missed) = cases[each(0..cases.size)]
  tab = open_game()
  store_records(tab, last_seen)
  store_records(tab, cleared_with(missed), is_heard: false)
  clear_first_crypt(tab)
  kept = max(missed else 0, 3118)
  expect tab.stored(:local, "records") == stored_text(cleared_with(kept))
  expect tab.is_visible("Best: 3 of 3, {kept.with_commas()} buckets to spare")
  expect tab.is_visible("That's a new best.") == (missed == 3117)
}

test "games in two tabs at once keep both of their records" {
  set_time_limit(120s)
  (first, second) = (open_game(), open_game())
  second.click("The Low Arch, 0 stars")
  second.key_down("space")
  clear_first_crypt(first)
  first.reload()
  expect first.is_visible("The Undercroft, 3 stars") and first.is_visible("Best: 0 of 4")
}

// Pointing at something that's covered either fails or scrolls it clear.
fn expect_levers_uncovered(tab: BrowserTab) {
  for (width, height) in [(320, 480), (1280, 720)] {
    tab.resize(width, height)
    for lever in ["Hold to flood", "Flush the grates"] {
      box = tab.bounding_box(lever)
      for share in [0.1, 0.5, 0.9] { tab.point_at(lever, box.width * share, box.height * share) }
      expect tab.bounding_box(lever) == box
    }
  }
}

test "with storage full each verdict warns, the next game is clear, and a later save keeps it all" {
  set_time_limit(240s)
  tab = open_game()
  tab.set_storage_full(true)
  hold_for(tab, 15s)
  expect tab.texts(css("dialog p"))
    == ["The cistern ran dry with 1 of 3 barrels delivered.", unsaved]

  tab.click("Try again")
  hold_for(tab, 3s)
  expect not tab.has_text(css("body"), "couldn't be saved")
  expect_levers_uncovered(tab)
  hold_for(tab, 3s)
  wait(11s)
  expect tab.texts(css("dialog p"))
    == ["All 3 barrels are delivered, with 3,118 buckets to spare.", "That's a new best.", unsaved]

  tab.set_storage_full(false)
  tab.click("Next crypt")
  hold_for(tab, 15s)
  expect tab.texts(css("dialog p")) == ["The cistern ran dry with 0 of 4 barrels delivered."]
  tab.reload()
  tab.click("The Undercroft, 3 stars")
  expect tab.is_visible("Best: 3 of 3, 3,118 buckets to spare")
}

type Meanwhile = nothing | another_tab_saves | this_tab_misses_that | storage_is_cleared

test "until a save works each verdict warns, and then no record is lost, whatever came between" {
  set_time_limit(240s)
  meanwhile = each(Meanwhile.all)
  tab = open_game()
  store_records(tab, [undercroft(0)])
  tab.set_storage_full(true)
  hold_for(tab, 15s)

  // The other tab has done worse than this one in The Undercroft, and better in The Low Arch.
  theirs = [undercroft(0), best("The Low Arch", 4, 4, spare: 7)]
  match meanwhile {
    :nothing => {}
    :another_tab_saves => store_records(tab, theirs)
    :this_tab_misses_that => store_records(tab, theirs, is_heard: false)
    :storage_is_cleared => store_records(tab, [])
  }

  // The second of these games sets no record, and has to save the earlier ones all the same.
  tab.click("Next crypt")
  for is_full in [true, false] {
    tab.set_storage_full(is_full)
    hold_for(tab, 15s)
    expect tab.has_text(css("dialog"), "couldn't be saved") == is_full
    tab.click("Try again")
    expect tab.is_visible("The Undercroft, 1 star")
  }

  tab.reload()
  has_theirs = meanwhile is :another_tab_saves | :this_tab_misses_that
  tab.click("The Low Arch, {if has_theirs { 3 } else { 0 }} stars")
  expect tab.is_visible(
    if has_theirs { "Best: 4 of 4, 7 buckets to spare" } else { "Best: 0 of 4" }
  )
  expect tab.is_visible("The Undercroft, 1 star")
}

type Save = lost_game | won_game | sound_switch

// app.stet claims that a game's end and the sound's switch are all that ever save.
test "a failed save shows only in the player's verdict, and leaves nothing over the next game" {
  set_time_limit(240s)
  tab = open_game()
  tab.set_storage_full(true)
  (save, stars) = each((Save.lost_game, 1), (Save.won_game, 3), (Save.sound_switch, 0))
  match save {
    :lost_game => hold_for(tab, 15s)
    :won_game => clear_first_crypt(tab)
    :sound_switch => tab.press("m")
  }

  expect tab.count(css("dialog .earned")) == stars
  expect tab.is_visible(unsaved) == (save != :sound_switch)
  tab.press("r")
  hold_for(tab, 1s)
  expect_levers_uncovered(tab)
  tab.press("w")
  wait(16s)
  expect tab.has_text(css("dialog"), "That's how the cellarer does it")
  expect not tab.has_text(css("body"), "couldn't be saved")
}
