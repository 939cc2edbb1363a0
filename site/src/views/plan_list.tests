import test_tabs { css, wait }
import ../helpers {
  aim, cargo, choose, go_to, lay, listed, messages, month, open_game, open_plan, tally,
}
import ../rules/games { any_luck, solved }

with test_tabs

test "the plan lists each town's pieces, and any one of them can be taken back" {
  set_time_limit(120s)
  tab = open_game()
  lay(tab, ["skull"], 730, 300)
  go_to(tab, 4)
  lay(tab, ["rib", "log"], 450, 300)
  tab.click("Revise")
  expect listed(tab)
    == ["Lantern Quay", "Rib month 4", "Log month 4", "Marrowgate", "Skull month 0"]
  tab.click("Play")
  tab.click("Take back the rib at Lantern Quay in month 4")
  wait(1s)
  expect listed(tab) == ["Lantern Quay", "Log month 4", "Marrowgate", "Skull month 0"]
  expect month(tab) == "Month 4" and cargo(tab) == "Rib ×4, Skull ×1, Log ×2, Rock ×2"
  for _ in 0..2 { tab.click(css("#take-back-0")) }
  expect tab.is_visible("Drop a piece, and you can revise it here.")
}

test "after a win, the keyboard can take back a piece, and the crossing then ends sooner" {
  set_time_limit(120s)
  tab = open_plan(solved(:first_fall, any_luck).in_month(43))
  tab.press("e")
  expect tab.is_focused(css("#plan"))
  tab.press_in("Take back the rock at Marrowgate in month 0", "enter")
  tab.press("enter")
  expect tally(tab) == "5 pieces · par 6"
  expect month(tab) == "Month 28" and tab.is_visible("The crabs have died out")
  tab.press("ctrl+z")
  expect month(tab) == "Month 43" and tab.has_text(css(".ending"), "Everyone is across")
}

test "a drop is refused for the pieces that are planned for later" {
  set_time_limit(120s)
  tab = open_game()
  go_to(tab, 10)
  lay(tab, ["rib", "rib", "rib", "rib", "log", "log", "log"], 450, 300)
  go_to(tab, 0)
  lay(tab, ["skull"], 450, 300)
  expect tab.has_text(css(".toast"), "That town has no room for more.")
  lay(tab, ["rib"], 700, 300)
  expect tab.has_text(css(".toast"), "You have no ribs left.") and tally(tab) == "7 pieces · par 6"
}

test "a wreck takes pieces like any town, but its own aren't in the plan, and it can't be moved" {
  set_time_limit(120s)
  tab = open_game()
  choose(tab, :timber_ship)
  tab.click(css("#hold-rib"))
  aim(tab, 700, 210, chapter: :timber_ship)
  expect tab.texts(css(".caption strong")) == ["Add to Marrowgate"]
  lay(tab, ["rib", "rib", "rib", "rib"], 700, 210, chapter: :timber_ship)
  expect messages(tab) == ""
  lay(tab, ["rib"], 700, 210, chapter: :timber_ship)
  expect messages(tab) == "That town has no room for more."
  tab.click("Revise")
  expect listed(tab) == ["Marrowgate", "Rib month 0", "Rib month 0", "Rib month 0", "Rib month 0"]
  expect tab.count(css(".plan header button")) == 0
}
