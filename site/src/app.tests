import test_tabs { css, wait }
import ./helpers { color, lay, month, open_game }

with test_tabs

test "the first screen has a whale in the west, dark blue mud, and a green canyon in the east" {
  set_time_limit(120s)
  tab = open_game()
  skull = color(tab, 238, 302)
  mud = color(tab, 500, 300, layer: css("#floor"))
  canyon = color(tab, 1130, 280, layer: css("#floor"))
  expect skull.a == 255 and skull.r > skull.b > 150
  expect mud.r < mud.g < mud.b < 90
  expect canyon.g > canyon.b and canyon.g > 60
}

test "clicking about at random breaks nothing" {
  set_time_limit(120s)
  open_game().run_random_steps(40)
}

// The gold ring is at 510, and the canyon's light is at (1000, 280).
test "First Fall can be won just as README.md tells a newcomer" {
  set_time_limit(120s)
  tab = open_game()
  lay(tab, ["skull", "rock", "log"], 490, 320)
  lay(tab, ["skull", "rock", "log"], 745, 300)
  expect tab.is_visible("The chain is complete. Let time run, and watch them cross.")
  tab.click("Play")
  wait(35s)
  expect month(tab) == "Month 43" and tab.name_of(css(".ending .stars")) == "3 of 3 stars"
}
