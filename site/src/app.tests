import test_tabs { css, open_tab }

with test_tabs

test "the first screen shows a house whose back bedroom is short of water" {
  tab = open_tab("/")
  expect tab.texts(css(".caption b"))
    == ["Bathroom", "Front bedroom", "Back bedroom", "Hall", "Kitchen", "Living room"]
  expect tab.is_visible("Thicker pipes carry more water")
}
