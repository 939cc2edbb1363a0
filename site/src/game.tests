import random
import test_tabs { BrowserTab, css, wait }
import ./helpers

with test_tabs

test "each crossing is taken up where it was left, even after a reload" {
  set_time_limit(120s)
  tab = helpers.open_game()
  helpers.lay(tab, ["rib"], 450, 300)
  helpers.step(tab, 2)
  tab.click(css("#crossing"))
  tab.click(css("#cross-abyss"))
  tab.reload()
  expect tab.texts(css("#crossing")) == ["The Abyss"]
  expect tab.is_visible("Current runs southeast, and turns in 12 months")
  tab.click(css("#crossing"))
  tab.click(css("#cross-first_fall"))
  expect helpers.month(tab) == "Month 2" and tab.texts(css(".tally")) == ["1 piece · par 6"]
}

test "a best score that one tab earns is kept when another takes the win back" {
  set_time_limit(120s)
  winner = helpers.open_game()
  helpers.build_chain(winner)
  helpers.step(winner, 42)

  // This tab opens before there's a score to keep.
  straggler = helpers.open_game()
  helpers.step(winner, 1)
  expect helpers.month(winner) == "Month 43"
    and winner.has_text(css(".ending"), "Everyone is across")
  straggler.click("Undo")
  helpers.step(straggler, 2)
  winner.reload()
  expect helpers.month(winner) == "Month 2" and winner.texts(css(".tally")) == ["5 pieces · par 6"]
  winner.click(css("#crossing"))
  expect winner.count(css("#cross-first_fall .earned")) == 3
}

test "a tab that was left open doesn't wipe out a game that's been played in another" {
  set_time_limit(120s)
  forgotten = helpers.open_game()
  played = helpers.open_game()
  helpers.lay(played, ["skull", "log"], 450, 300)
  helpers.step(played, 2)
  played.close()
  helpers.step(forgotten, 1)
  forgotten.reload()
  expect helpers.month(forgotten) == "Month 3"
  expect forgotten.texts(css(".tally")) == ["2 pieces · par 6"]
}

type Turn = drop | next_month | undo | redo | rewind

// Takes the same turn in a tab, and in a voyage that knows nothing of tabs.
fn take_turn(turn: Turn, tab: BrowserTab, edit alone: Voyage) {
  match turn {
    :drop => {
      helpers.lay(tab, ["rib"], 450, 300)
      _ = alone.lay(:rib, Point(450, 300))
    }
    :next_month => {
      tab.press("n")
      alone.advance_to(alone.sea.month() + 1)
    }
    :undo => {
      tab.press("ctrl+z")
      alone = alone.undone() else return
    }
    :redo => {
      tab.press("ctrl+shift+z")
      alone = alone.redone() else return
    }
    :rewind => {
      tab.press("r")
      alone = alone.in_month(alone.sea.month() - months_to_rewind)
    }
  }
}

test "two tabs that take turns at one crossing play a single game" {
  set_time_limit(120s)
  var dice = random.new(each(1, 2))
  var turns = Turn.all[..] + [:drop, :drop, :next_month, :next_month, :next_month]
  dice.shuffle(edit turns)
  tabs = [helpers.open_game(), helpers.open_game()]
  var alone = Voyage(:first_fall)
  for i, turn in turns {
    take_turn(turn, tabs[i % 2], edit alone)
    for tab in tabs {
      expect helpers.month(tab) == "Month {alone.sea.month()}"
      expect helpers.cargo(tab)
        == "Rib ×{alone.plan.layout.cargo_left(:rib)}, Skull ×2, Log ×3, Rock ×2"
    }
  }
}

test "a game plays on while another crossing is saved, or the save is damaged" {
  set_time_limit(120s)
  playing = helpers.open_game()
  other = helpers.open_game()
  other.click(css("#crossing"))
  other.click(css("#cross-abyss"))
  helpers.lay(playing, ["rib"], 450, 300)
  playing.click("Play")
  helpers.step(other, 1)
  playing.store(:local, "progress", "?")
  expect playing.is_visible("Pause") and playing.texts(css(".tally")) == ["1 piece · par 6"]
  expect other.texts(css("#crossing")) == ["The Abyss"] and helpers.month(other) == "Month 1"
}

test "a game that couldn't be saved isn't set back by a save of another crossing" {
  set_time_limit(120s)
  tab = helpers.open_game()
  helpers.step(tab, 1)
  tab.set_storage_full(true)
  helpers.lay(tab, ["rib"], 450, 300)
  tab.set_storage_full(false)
  other = helpers.open_game()
  other.click(css("#crossing"))
  other.click(css("#cross-abyss"))
  expect tab.texts(css(".tally")) == ["1 piece · par 6"]
}

test "starting over asks first" {
  set_time_limit(120s)
  tab = helpers.open_game()
  helpers.lay(tab, ["rib"], 450, 300)
  tab.click("Start over")
  tab.press("escape")
  expect tab.texts(css(".tally")) == ["1 piece · par 6"]
  tab.click("Start over")
  tab.click("Clear the floor")
  expect tab.texts(css(".tally")) == ["0 pieces · par 6"]
}

// The game wrote this before it had plans. Some pieces were dropped off their towns' middles.
const save_without_plans = `
  {"current":"brine_lake","records":[
  {"logbook":{"chapter":"first_fall","moves":[],"month":0},"best":6},
  {"logbook":{"chapter":"brine_lake","moves":[
    {"month":0,"kind":"skull","at":{"x":460,"y":380}},
    {"month":0,"kind":"log","at":{"x":440,"y":400}},
    {"month":0,"kind":"skull","at":{"x":750,"y":530}},
    {"month":0,"kind":"rock","at":{"x":750,"y":530}},
    {"month":0,"kind":"log","at":{"x":760,"y":490}},
    {"month":0,"kind":"log","at":{"x":1080,"y":450}},
    {"month":0,"kind":"rock","at":{"x":1080,"y":450}},
    {"month":0,"kind":"rib","at":{"x":1080,"y":450}},
    {"month":25,"kind":"rock","at":{"x":430,"y":350}}
  ],"month":30}}]}
  `

// The ticket's case 8.
test "a save from before there were plans opens with its pieces, month, stars and Undo" {
  set_time_limit(120s)
  tab = helpers.open_game()
  tab.store(:local, "progress", save_without_plans)
  tab.reload()
  expect helpers.month(tab) == "Month 30" and helpers.tally(tab) == "9 pieces · par 10"
  expect helpers.fates(tab) == [25, 37, 36].map(months => "Will arrive in {months} months")
  tab.click("Rewind")
  expect helpers.month(tab) == "Month 24"
  expect helpers.cargo(tab) == "Rib ×4, Skull ×0, Log ×2, Rock ×1"
  expect helpers.fates(tab) == [31, 43, 42].map(months => "Will arrive in {months} months")
  tab.click("Undo")
  expect helpers.month(tab) == "Month 25" and helpers.tally(tab) == "8 pieces · par 10"
  expect helpers.cargo(tab) == "Rib ×4, Skull ×0, Log ×2, Rock ×2"
  tab.reload()
  tab.click(css("#crossing"))
  expect tab.count(css("#cross-first_fall .earned")) == 3
}

test "a damaged save gives a fresh game" {
  set_time_limit(120s)
  tab = helpers.open_game()
  tab.store(:local, "progress", `{"current": "atlantis", "records": 7}`)
  tab.reload()
  expect tab.texts(css("#crossing")) == ["First Fall"] and helpers.month(tab) == "Month 0"
}

test "another crossing brings its own floor" {
  set_time_limit(120s)
  tab = helpers.open_game()
  mud = helpers.color(tab, 600, 200, layer: css("#floor"))
  tab.click(css("#crossing"))
  tab.click(css("#cross-brine_lake"))
  wait(500ms)
  brine = helpers.color(tab, 600, 200, layer: css("#floor"))
  expect mud.r < mud.g and brine.r > brine.g
}

test "an island is paler than the brine around it and the mud beyond" {
  set_time_limit(120s)
  tab = helpers.open_plan(Voyage(:turning_tide))
  [island, brine, mud] = [(760.0, 430.0), (760.0, 660.0), (150.0, 650.0)].map(
    ((x, y)) => helpers.color(tab, x, y, layer: css("#floor"), chapter: :turning_tide)
  ) else panic("there are three")
  expect brine.g < mud.g < Int(island.g) - 30 and island.g > island.r
}
