import test_tabs
import ./helpers { aim, cargo, full_cargo, open_game, sea_canvas }

with test_tabs

test "a drag, a right click and an interrupted touch drop nothing, but a tap does" {
  set_time_limit(120s)
  tab = open_game()
  aim(tab, 450, 300)
  tab.pointer_down()
  aim(tab, 550, 300)
  tab.pointer_up()
  tab.right_click(sea_canvas)
  tab.finger_down(sea_canvas, 500, 300)
  tab.cancel_touch()
  expect cargo(tab) == full_cargo
  tab.tap(sea_canvas)
  expect cargo(tab) == "Rib ×4, Skull ×1, Log ×3, Rock ×2"
}
