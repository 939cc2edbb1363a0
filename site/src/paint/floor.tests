import test_tabs { css, wait }
import ../helpers { choose, color, open_game, open_plan }
import ../rules/games { any_luck }
import ../rules/voyage { Voyage }

with test_tabs

test "another crossing brings its own floor" {
  set_time_limit(120s)
  tab = open_game()
  plain = color(tab, 600, 200, layer: css("#floor"))
  choose(tab, :brine_lake)
  wait(500ms)
  pool = color(tab, 600, 200, layer: css("#floor"))
  expect plain.r < plain.g and pool.r > pool.g
}

test "an island is paler than the brine around it and the mud beyond" {
  set_time_limit(120s)
  tab = open_plan(Voyage(:turning_tide, any_luck))
  [island, pool, plain] = [(760.0, 430.0), (760.0, 660.0), (150.0, 650.0)].map(
    ((x, y)) => color(tab, x, y, layer: css("#floor"), chapter: :turning_tide)
  ) else panic("there are three")
  expect pool.g < plain.g < Int(island.g) - 30 and island.g > island.r
}
