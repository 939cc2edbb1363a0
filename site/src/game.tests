import test_tabs { css, wait }
import ./helpers

with test_tabs

test "each crossing is taken up where it was left, even after a reload" {
  set_time_limit(120s)
  tab = helpers.open_game()
  helpers.lay(tab, ["rib"], 450, 300)
  helpers.step(tab, 2)
  helpers.choose(tab, :abyss)
  tab.reload()
  expect helpers.crossing(tab) == "The Abyss"
  expect tab.is_visible("Current runs southeast, and turns in 12 months")
  helpers.choose(tab, :first_fall)
  expect helpers.month(tab) == "Month 2" and helpers.tally(tab) == "1 piece · par 6"
}

test "starting over asks first" {
  set_time_limit(120s)
  tab = helpers.open_game()
  helpers.lay(tab, ["rib"], 450, 300)
  tab.click("Start over")
  tab.press("escape")
  expect helpers.tally(tab) == "1 piece · par 6"
  helpers.clear_floor(tab)
  expect helpers.tally(tab) == "0 pieces · par 6"
}

test "a piece leaves the cargo and lands where it's dropped, and Undo takes it back" {
  set_time_limit(120s)
  tab = helpers.open_game()
  expect tab.is_disabled("Undo")
  helpers.lay(tab, ["log"], 700, 150)
  tab.hover("Undo")
  wait(2s)
  bark = helpers.color(tab, 711, 134)
  expect bark.a == 255 and bark.r > bark.g > bark.b
  expect helpers.cargo(tab) == "Rib ×4, Skull ×2, Log ×2, Rock ×2"
  tab.click("Undo")
  wait(500ms)
  expect helpers.cargo(tab) == helpers.full_cargo and helpers.color(tab, 711, 134).a < 255
}

test "a piece that can't be dropped is kept, and the page says why" {
  set_time_limit(120s)
  tab = helpers.open_game()
  helpers.lay(tab, ["rib"], 1000, 280)
  expect tab.has_text(css(".toast"), "The canyon needs no furnishing.")
  helpers.lay(tab, ["skull", "skull", "skull"], 450, 300)
  expect tab.has_text(css(".toast"), "You have no skulls left.")
  expect helpers.cargo(tab) == "Rib ×4, Skull ×0, Log ×3, Rock ×2"
}
