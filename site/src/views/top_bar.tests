import test_tabs { wait }
import ../helpers { cargo, lay, month, open_game, step }

with test_tabs

test "time stands still until Play, and then four months pass in three seconds" {
  set_time_limit(120s)
  tab = open_game()
  wait(2s)
  expect month(tab) == "Month 0"
  tab.click("Play")
  wait(3.5s)
  expect month(tab) == "Month 4"
  tab.click("Triple speed")
  wait(1s)
  tab.click("Pause")
  wait(2s)
  expect month(tab) == "Month 8"
}

test "nobody starves in a hidden tab" {
  set_time_limit(120s)
  tab = open_game()
  tab.click("Play")
  wait(1s)
  tab.hide()
  wait(10m)
  tab.show()
  wait(500ms)

  // That's a second and a half in view, and the ten minutes count as one frame.
  expect month(tab) == "Month 2"
}

test "Rewind goes back six months, and keeps the pieces that were dropped in them" {
  set_time_limit(120s)
  tab = open_game()
  expect tab.is_disabled("Rewind")
  lay(tab, ["rib"], 450, 300)
  step(tab, 8)
  lay(tab, ["log"], 450, 300)
  tab.click("Play")
  tab.click("Rewind")
  wait(2s)
  expect month(tab) == "Month 2" and cargo(tab) == "Rib ×3, Skull ×2, Log ×2, Rock ×2"
}

test "Redo brings back a piece in its month, even after a reload, until another is dropped" {
  set_time_limit(120s)
  tab = open_game()
  step(tab, 2)
  lay(tab, ["rib"], 450, 300)
  expect tab.is_disabled("Redo")
  tab.click("Undo")
  tab.click("Rewind")
  tab.reload()
  tab.click("Redo")
  expect month(tab) == "Month 2" and cargo(tab) == "Rib ×3, Skull ×2, Log ×3, Rock ×2"
  tab.click("Undo")
  lay(tab, ["log"], 450, 300)
  expect tab.is_disabled("Redo")
}

test "sound starts off, and the game runs on with it" {
  set_time_limit(120s)
  tab = open_game()
  expect tab.attribute("Sound", "aria-pressed") == "false"
  tab.click("Sound")
  lay(tab, ["rib"], 445, 320)
  tab.click("Play")
  wait(9.5s)
  expect tab.attribute("Sound", "aria-pressed") == "true" and month(tab) == "Month 12"
}
