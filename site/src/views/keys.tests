import test_tabs { css, wait }
import ../helpers { cargo, full_cargo, lay, month, open_game }

with test_tabs

test "a piece can be chosen, aimed, dropped and undone without a pointer" {
  set_time_limit(120s)
  tab = open_game()
  tab.press("3")
  tab.press("left")
  expect tab.is_visible("No larvae will settle here yet")
  for _ in 0..3 { tab.press("left") }
  expect tab.is_visible("Will be settled by clams")
  tab.key_down("enter")
  tab.key_repeat("enter")
  tab.key_up("enter")
  tab.press("n")
  expect cargo(tab) == "Rib ×4, Skull ×2, Log ×2, Rock ×2" and month(tab) == "Month 1"
  tab.press("ctrl+z")
  expect cargo(tab) == full_cargo and month(tab) == "Month 0"
}

test "the field guide stops time, and gives each species' figures" {
  set_time_limit(120s)
  tab = open_game()
  tab.press("p")
  wait(1s)
  tab.click("How to play")
  tab.press("n")
  wait(3s)
  expect tab.texts(css("tbody tr")) == [
    "Worms 2 a month 5 months 55 m a month 320 m 6 months",
    "Crabs 2 a month 6 months 45 m a month 350 m 8 months",
    "Clams 1 a month 7 months 40 m a month 270 m 7 months",
  ]
  expect tab.is_visible("Plan ahead") and tab.is_visible("Revise the plan")
  expect tab.has_text(css(".notes"), "wanders, and turns at random every 12 months")
  tab.press("escape")
  expect month(tab) == "Month 1"
}

test "holding R down rewinds once" {
  set_time_limit(120s)
  tab = open_game()
  tab.press("n")
  lay(tab, ["rib"], 450, 300)
  for _ in 0..7 { tab.press("n") }
  tab.key_down("r")
  tab.key_repeat("r")
  tab.key_up("r")
  expect month(tab) == "Month 2" and cargo(tab) == "Rib ×3, Skull ×2, Log ×3, Rock ×2"
}

test "every shortcut acts once when it's held down, but Next month keeps going" {
  set_time_limit(120s)
  tab = open_game()
  lay(tab, ["rib"], 450, 300)
  for _ in 0..8 { tab.press("n") }
  lay(tab, ["skull", "log"], 450, 300)
  for _ in 0..12 { tab.press("n") }
  var repeating = List<Text>()
  for command in commands {
    chord = command.keys.replace("mod", "ctrl")
    held = chord.split('+').list()
    untouched = tab.screen()
    for key in held { tab.key_down(key) }
    pressed = tab.screen()
    tab.key_repeat(held[held.size - 1])
    for key in held { tab.key_up(key) }
    expect pressed != untouched
    if tab.screen() != pressed { repeating.push(command.label) }
  }

  expect repeating == ["Next month"]
}

test "Enter drops nothing once the panel has covered the place that was aimed at" {
  set_time_limit(120s)
  tab = open_game()
  for _ in 0..2 { tab.click("Zoom in") }
  tab.press("1")
  for _ in 0..14 { tab.press("right") }
  expect tab.count(css(".caption")) == 1
  tab.press("f")
  wait(500ms)
  tab.press("enter")
  expect cargo(tab) == full_cargo and tab.count(css(".caption")) == 0
  tab.press("left")
  tab.press("enter")
  expect cargo(tab) == "Rib ×3, Skull ×2, Log ×3, Rock ×2"
}
