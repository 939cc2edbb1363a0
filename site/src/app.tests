import test_tabs { css, open_tab, wait }

with test_tabs

test "the canyon glows green in the east, and the mud is a dark blue" {
  tab = open_tab("/")
  wait(100ms)
  (mud, canyon) = (tab.color_at(css("#floor"), 500, 300), tab.color_at(css("#floor"), 1200, 300))
  expect mud.r < mud.g < mud.b < 90
  expect canyon.g > canyon.b and canyon.g > 60
}

test "the whale's skull lies in the west, the color of bone" {
  tab = open_tab("/")
  wait(100ms)
  middle = tab.bounding_box(css("#sea")).height / 2.0
  skull = tab.color_at(css("#sea"), 262, middle + 30.0)
  expect skull.a == 255 and skull.r > skull.b > 150
}
