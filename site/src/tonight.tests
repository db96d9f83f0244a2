import test_tabs { css, open_blank_tab, wait }
import ./helpers { buckets, open_game }

with test_tabs

test "tonight's crypt goes by the player's own date" {
  tab = open_blank_tab()
  tab.set_time_zone("Pacific/Honolulu")
  tab.visit("/")
  tab.click("Tonight's crypt, 0 stars")
  expect tab.texts(css("hgroup p")) == ["The crypt for 2027-02-28"]
}

test "a page that's left open gets the next night's crypt, and keeps the one that's chosen" {
  tab = open_game()
  tab.click("Tonight's crypt, 0 stars")
  tab.hide()
  wait(16h)
  tab.show()
  expect tab.texts(css("hgroup p")) == ["The crypt for 2027-03-01"]
  expect buckets(tab) == [14_900, 0, 0, 14_900]
  tab.click("Tonight's crypt, 0 stars")
  expect tab.texts(css("hgroup p")) == ["The crypt for 2027-03-02"]
}
