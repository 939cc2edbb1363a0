import test_tabs { css }
import ./helpers { color, open_game }

with test_tabs

test "the first screen has a whale in the west, dark blue mud, and a green canyon in the east" {
  set_time_limit(120s)
  tab = open_game()
  skull = color(tab, 238, 302)
  mud = color(tab, 500, 300, layer: css("#floor"))
  canyon = color(tab, 1130, 280, layer: css("#floor"))
  expect skull.a == 255 and skull.r > skull.b > 150
  expect mud.r < mud.g < mud.b < 90
  expect canyon.g > canyon.b and canyon.g > 60
}

test "clicking about at random breaks nothing" {
  set_time_limit(120s)
  open_game().run_random_steps(40)
}
