import test_tabs
import ./helpers

with test_tabs

test "each crossing is taken up where it was left, even after a reload" {
  set_time_limit(120s)
  tab = helpers.open_game()
  helpers.lay(tab, ["rib"], 450, 300)
  helpers.step(tab, 2)
  helpers.choose(tab, :abyss)
  tab.reload()
  expect helpers.crossing(tab) == "The Abyss"
  expect tab.is_visible("Current runs southeast, and turns in 12 months")
  helpers.choose(tab, :first_fall)
  expect helpers.month(tab) == "Month 2" and helpers.tally(tab) == "1 piece · par 6"
}

test "starting over asks first" {
  set_time_limit(120s)
  tab = helpers.open_game()
  helpers.lay(tab, ["rib"], 450, 300)
  tab.click("Start over")
  tab.press("escape")
  expect helpers.tally(tab) == "1 piece · par 6"
  helpers.clear_floor(tab)
  expect helpers.tally(tab) == "0 pieces · par 6"
}
