import test_tabs { css, open_tab }

test "the page opens on a crypt" with test_tabs {
  tab = open_tab("/")
  expect tab.texts(css("h1")) == ["Barrels in the Crypt"]
  expect tab.color_at(css("#backdrop"), 600.0, 400.0).a == 255
}
