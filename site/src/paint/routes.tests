import test_tabs { wait }
import ../helpers { color, lay, open_game, step }

with test_tabs

// The towns are 300 meters apart, so the worms' thread peaks 63 meters north of them.
test "a pink thread joins two towns once worms have gone from one to the other" {
  set_time_limit(120s)
  tab = open_game()
  lay(tab, ["rib"], 470, 320)
  step(tab, 11)
  wait(250ms)
  for x in [314.0, 317.0, 320.0, 323.0] {
    thread = color(tab, x, 257)
    expect thread.a > 100 and thread.r > thread.b > thread.g
  }
}
