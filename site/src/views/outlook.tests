import test_tabs { css }
import ../helpers { fates, lay, open_game, play_to_the_end, step }

with test_tabs

test "the outlook counts down, and turns urgent with eight months left" {
  set_time_limit(120s)
  tab = open_game()
  expect fates(tab) == List.filled(3, "Will die out in 28 months")
  step(tab, 19)
  expect tab.count(css(".urgent")) == 0
  step(tab, 1)
  expect fates(tab) == List.filled(3, "Will die out in 8 months") and tab.count(css(".urgent")) == 3
}

test "no card promises an arrival that the end of the crossing would cut short" {
  set_time_limit(120s)
  tab = open_game()
  for x in [445.0, 720.0] { lay(tab, ["skull"], x, 320) }
  expect fates(tab)
    == ["Would arrive in 31 months", "Will die out in 28 months", "Will die out in 28 months"]
  play_to_the_end(tab)
  expect fates(tab) == ["Would arrive in 3 months", "Died out", "Died out"]
  expect tab.count(css(".urgent")) == 2
}
