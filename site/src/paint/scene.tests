import test_tabs { wait }
import ../helpers { color, lay, open_game, play_to_the_end }

with test_tabs

test "a log that's been eaten bare turns the blue of a ruin" {
  set_time_limit(120s)
  tab = open_game()
  fresh = color(tab, 115, 357)
  play_to_the_end(tab)
  bare = color(tab, 115, 357)
  expect fresh.r > fresh.b and bare.b > bare.r and bare.a == 255
}

test "with reduced motion, a piece is at rest at once" {
  set_time_limit(120s)
  tab = open_game()
  tab.set_reduced_motion(true)
  lay(tab, ["log"], 700, 150)
  wait(250ms)
  expect color(tab, 711, 134).a == 255
}
