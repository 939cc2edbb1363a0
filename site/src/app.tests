import test_tabs { css, wait }
import ./helpers {
  aim, build_chain, cargo, color, finish, go_to, lay, listed, month, open_game, play_to_the_end,
  sea_canvas, tally,
}

with test_tabs

const full_cargo = "Rib ×4, Skull ×2, Log ×3, Rock ×2"

test "the first screen has a whale in the west, dark blue mud, and a green canyon in the east" {
  set_time_limit(120s)
  tab = open_game()
  skull = color(tab, 238, 302)
  mud = color(tab, 500, 300, layer: css("#floor"))
  canyon = color(tab, 1130, 280, layer: css("#floor"))
  expect skull.a == 255 and skull.r > skull.b > 150
  expect mud.r < mud.g < mud.b < 90
  expect canyon.g > canyon.b and canyon.g > 60
}

test "a piece leaves the cargo and lands where it's dropped, and Undo takes it back" {
  set_time_limit(120s)
  tab = open_game()
  expect tab.is_disabled("Undo")
  lay(tab, ["log"], 700, 150)
  tab.hover("Undo")
  wait(2s)
  bark = color(tab, 711, 134)
  expect bark.a == 255 and bark.r > bark.g > bark.b
  expect cargo(tab) == "Rib ×4, Skull ×2, Log ×2, Rock ×2"
  tab.click("Undo")
  wait(500ms)
  expect cargo(tab) == full_cargo and color(tab, 711, 134).a < 255
}

test "a planned piece is faint until its month comes" {
  set_time_limit(120s)
  tab = open_game()
  tab.set_reduced_motion(true)
  go_to(tab, 3)
  lay(tab, ["rib"], 700, 150)
  go_to(tab, 2)
  wait(500ms)
  faint = color(tab, 697, 100)
  expect 60 < faint.a < 200 and faint.r > faint.b
  tab.click("Next month")
  wait(500ms)
  expect color(tab, 697, 100).a == 255
}

test "a log that's been eaten bare turns the blue of a ruin" {
  set_time_limit(120s)
  tab = open_game()
  fresh = color(tab, 115, 357)
  play_to_the_end(tab)
  bare = color(tab, 115, 357)
  expect fresh.r > fresh.b and bare.b > bare.r and bare.a == 255
}

test "a piece that can't be dropped is kept, and the page says why" {
  set_time_limit(120s)
  tab = open_game()
  lay(tab, ["rib"], 1000, 280)
  expect tab.has_text(css(".toast"), "The canyon needs no furnishing.")
  lay(tab, ["skull", "skull", "skull"], 450, 300)
  expect tab.has_text(css(".toast"), "You have no skulls left.")
  expect cargo(tab) == "Rib ×4, Skull ×0, Log ×3, Rock ×2"
}

test "a drag, a right click and an interrupted touch drop nothing, but a tap does" {
  set_time_limit(120s)
  tab = open_game()
  aim(tab, 450, 300)
  tab.pointer_down()
  aim(tab, 550, 300)
  tab.pointer_up()
  tab.right_click(sea_canvas)
  tab.finger_down(sea_canvas, 500, 300)
  tab.cancel_touch()
  expect cargo(tab) == full_cargo
  tab.tap(sea_canvas)
  expect cargo(tab) == "Rib ×4, Skull ×1, Log ×3, Rock ×2"
}

// A phone shows 640 meters, from the western edge, so the tap is 100 meters east of the whale.
test "on a phone everything fits, and the view starts at the whale" {
  set_time_limit(120s)
  tab = open_game()
  tab.resize(360, 720)
  wait(500ms)
  expect not tab.overflows_horizontally(css("html"))
  tab.finger_down(sea_canvas, 152, tab.bounding_box(sea_canvas).height / 2.0 + 22.0)
  tab.finger_up()
  tab.click("Family tree")
  tab.click("Towns")
  expect tab.texts(css("tbody tr"))[0] == "Whalefall worms, crabs, clams 124 20"
}

test "with reduced motion, a piece is at rest at once" {
  set_time_limit(120s)
  tab = open_game()
  tab.set_reduced_motion(true)
  lay(tab, ["log"], 700, 150)
  wait(250ms)
  expect color(tab, 711, 134).a == 255
}

test "clicking about at random breaks nothing" {
  set_time_limit(120s)
  open_game().run_random_steps(40)
}

test "a double click takes back one piece, but counts twice on Undo and Next month" {
  set_time_limit(120s)
  tab = open_game()
  build_chain(tab)
  tab.click("Revise")
  tab.double_click("Take back the skull at Marrowgate in month 0")
  expect tally(tab) == "5 pieces · par 6"
  expect listed(tab)[..4] == ["Marrowgate", "Rock month 0", "Log month 0", "Lantern Quay"]
  tab.click("Undo")
  expect tally(tab) == "6 pieces · par 6"
  tab.double_click("Undo")
  tab.double_click("Next month")
  expect tally(tab) == "4 pieces · par 6" and month(tab) == "Month 2"
}

test "a double click in a dialog or on a card drops nothing, but one on the floor drops two" {
  set_time_limit(120s)
  tab = open_game()
  build_chain(tab)
  for _ in 0..4 { tab.click("Undo") }
  tab.click(css("#crossing"))
  tab.double_click(css("#cross-first_fall"))
  expect tally(tab) == "2 pieces · par 6"
  for _ in 0..4 { tab.click("Redo") }
  expect finish(tab) == "Wins in month 43"
  tab.click("Start over")
  tab.double_click("Clear the floor")
  expect tally(tab) == "0 pieces · par 6"
  go_to(tab, 28)
  tab.double_click("Go back 6 months")
  expect month(tab) == "Month 22" and tally(tab) == "0 pieces · par 6"
  tab.click(css("#hold-rib"))
  aim(tab, 445, 320)
  tab.double_click(sea_canvas)
  expect cargo(tab) == "Rib ×2, Skull ×2, Log ×3, Rock ×2"
}
