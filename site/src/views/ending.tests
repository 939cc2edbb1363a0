import test_tabs { css, wait }
import ../helpers {
  build_chain, cargo, choose, clear_floor, fates, full_cargo, go_to, lay, month, open_game,
  open_plan, play_to_the_end, stars, tally,
}
import ../rules/chapters { old_currents }
import ../rules/games { solved }

with test_tabs

// Each species lives in four places. The whale's 100 portions and the first town's 64 are all
// eaten. In the second, the bone lasts to month 34, and crabs and clams finish the wood by 39.
test "a win is scored, and its stars are kept after the crossing is started again" {
  set_time_limit(120s)
  tab = open_game()
  build_chain(tab)
  play_to_the_end(tab)
  expect tab.texts(css(".ending p"))
    == ["12 colonies ate 228 portions in 43 months. You used 6 pieces, and par is 6."]
  expect tab.name_of(css(".ending .stars")) == "3 of 3 stars"
  expect fates(tab) == List.filled(3, "Safe in the canyon")

  tab.click("On to The Brine Lake")
  expect month(tab) == "Month 0" and tally(tab) == "0 pieces · par 10"
  choose(tab, :first_fall)
  clear_floor(tab, "Play again")
  tab.reload()
  expect stars(tab) == [3, 0, 0, 0, 0, 0] and tab.count(css(".ending")) == 0
}

test "a loss stops time and takes no more pieces, and going back lets the player mend it" {
  set_time_limit(120s)
  tab = open_game()
  play_to_the_end(tab)
  expect tab.is_visible("The worms have died out") and month(tab) == "Month 28"
  expect tab.is_disabled("Play") and tab.is_disabled("Next month")
  lay(tab, ["rib"], 450, 400)
  expect cargo(tab) == full_cargo

  tab.click("Go back 6 months")
  build_chain(tab)
  tab.click("Play")
  wait(12s)
  expect tab.has_text(css(".ending"), "Everyone is across")
}

test "Try again asks before it clears the floor" {
  set_time_limit(120s)
  tab = open_game()
  lay(tab, ["rock"], 450, 300)
  play_to_the_end(tab)
  tab.click("Try again")
  tab.press("escape")
  expect month(tab) == "Month 28" and tally(tab) == "1 piece · par 6"
  clear_floor(tab, "Try again")
  expect month(tab) == "Month 0" and tally(tab) == "0 pieces · par 6"
}

// The last larvae all settle in month 28, and the rib is gone before the worms can spawn.
test "a species whose larvae found a home, and then starved there, is said to have starved" {
  set_time_limit(120s)
  tab = open_game()
  for _ in 0..27 { tab.press("n") }
  lay(tab, ["rib", "log", "rock"], 450, 300)
  for _ in 0..6 { tab.press("n") }
  expect tab.texts(css(".ending h2")) == ["The worms have died out"]
  expect tab.texts(css(".ending p")) == ["Their last colony ran out of food."]
}

test "the card scores the plan on show, while the chooser keeps the best" {
  set_time_limit(120s)
  tab = open_game()
  build_chain(tab)
  go_to(tab, 42)
  lay(tab, ["rib", "rib", "rib"], 445, 320)
  for (button, pieces, earned) in [("", 9, 1), ("Undo", 8, 2), ("Redo", 9, 1)] {
    if button != "" { tab.click(button) }
    go_to(tab, 43)
    expect tab.texts(css(".ending p"))
      == ["13 colonies ate 228 portions in 43 months. You used {pieces} pieces, and par is 6."]
    expect tab.name_of(css(".ending .stars")) == "{earned} of 3 stars"
  }

  expect stars(tab) == [2, 0, 0, 0, 0, 0]
}

test "the last crossing's card offers no next one" {
  set_time_limit(120s)
  tab = open_plan(solved(:open_water, old_currents).in_month(99))
  expect tab.texts(css(".ending button")) == ["See the family tree", "Play again"]
}
