import test_tabs { wait }
import ../helpers { color, go_to, lay, open_game }

with test_tabs

test "a planned piece is faint until its month comes" {
  set_time_limit(120s)
  tab = open_game()
  tab.set_reduced_motion(true)
  go_to(tab, 3)
  lay(tab, ["rib"], 700, 150)
  go_to(tab, 2)
  wait(500ms)
  faint = color(tab, 697, 100)
  expect 60 < faint.a < 200 and faint.r > faint.b
  tab.click("Next month")
  wait(500ms)
  expect color(tab, 697, 100).a == 255
}
