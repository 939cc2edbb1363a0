import test_tabs { css, wait }
import ./helpers

with test_tabs

test "each crossing is taken up where it was left, even after a reload" {
  set_time_limit(120s)
  tab = helpers.open_game()
  helpers.lay(tab, ["rib"], 450, 300)
  helpers.step(tab, 2)
  tab.click(css("#crossing"))
  tab.click(css("#cross-abyss"))
  tab.reload()
  expect tab.texts(css("#crossing")) == ["The Abyss"]
  expect tab.is_visible("Current runs southeast, and turns in 12 months")
  tab.click(css("#crossing"))
  tab.click(css("#cross-first_fall"))
  expect helpers.month(tab) == "Month 2" and tab.texts(css(".tally")) == ["1 piece · par 6"]
}

test "when two tabs play one crossing, the later save wins and the best score is kept" {
  set_time_limit(120s)
  winner = helpers.open_game()
  helpers.build_chain(winner)
  helpers.step(winner, 42)

  // This tab opens before there's a score to keep.
  straggler = helpers.open_game()
  straggler.click("Undo")
  helpers.step(winner, 1)
  expect helpers.month(winner) == "Month 43"
    and winner.has_text(css(".ending"), "Everyone is across")
  helpers.step(straggler, 2)
  winner.reload()
  expect helpers.month(winner) == "Month 2" and winner.texts(css(".tally")) == ["5 pieces · par 6"]
  winner.click(css("#crossing"))
  expect winner.count(css("#cross-first_fall .earned")) == 3
}

test "a tab that was left open doesn't wipe out a game that's been played in another" {
  set_time_limit(120s)
  forgotten = helpers.open_game()
  played = helpers.open_game()
  helpers.lay(played, ["skull", "log"], 450, 300)
  helpers.step(played, 2)
  played.close()
  helpers.step(forgotten, 1)
  forgotten.reload()
  expect helpers.month(forgotten) == "Month 3"
  expect forgotten.texts(css(".tally")) == ["2 pieces · par 6"]
}

test "starting over asks first" {
  set_time_limit(120s)
  tab = helpers.open_game()
  helpers.lay(tab, ["rib"], 450, 300)
  tab.click("Start over")
  tab.press("escape")
  expect tab.texts(css(".tally")) == ["1 piece · par 6"]
  tab.click("Start over")
  tab.click("Clear the floor")
  expect tab.texts(css(".tally")) == ["0 pieces · par 6"]
}

test "a damaged save gives a fresh game" {
  set_time_limit(120s)
  tab = helpers.open_game()
  tab.store(:local, "progress", `{"current": "atlantis", "records": 7}`)
  tab.reload()
  expect tab.texts(css("#crossing")) == ["First Fall"] and helpers.month(tab) == "Month 0"
}

test "another crossing brings its own floor" {
  set_time_limit(120s)
  tab = helpers.open_game()
  mud = helpers.color(tab, 600, 200, layer: css("#floor"))
  tab.click(css("#crossing"))
  tab.click(css("#cross-brine_lake"))
  wait(500ms)
  brine = helpers.color(tab, 600, 200, layer: css("#floor"))
  expect mud.r < mud.g and brine.r > brine.g
}
