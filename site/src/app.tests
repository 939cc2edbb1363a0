import test_tabs { css, open_tab, wait }

with test_tabs

test "the canyon glows green in the east, and the mud is a dark blue" {
  tab = open_tab("/")
  wait(100ms)
  (mud, canyon) = (tab.color_at(css("#floor"), 500, 300), tab.color_at(css("#floor"), 1200, 300))
  expect mud.r < mud.g < mud.b < 90
  expect canyon.g > canyon.b and canyon.g > 60
}
