import json
import random
import test_tabs { BrowserTab, css, wait }
import ./helpers

with test_tabs

test "each crossing is taken up where it was left, even after a reload" {
  set_time_limit(120s)
  tab = helpers.open_game()
  helpers.lay(tab, ["rib"], 450, 300)
  helpers.step(tab, 2)
  helpers.choose(tab, :abyss)
  tab.reload()
  expect helpers.crossing(tab) == "The Abyss"
  expect tab.is_visible("Current runs southeast, and turns in 12 months")
  helpers.choose(tab, :first_fall)
  expect helpers.month(tab) == "Month 2" and helpers.tally(tab) == "1 piece · par 6"
}

test "a best score that one tab earns is kept when another takes the win back" {
  set_time_limit(120s)
  winner = helpers.open_game()
  helpers.build_chain(winner)
  helpers.step(winner, 42)

  // This tab opens before there's a score to keep.
  straggler = helpers.open_game()
  helpers.step(winner, 1)
  expect helpers.month(winner) == "Month 43"
    and winner.has_text(css(".ending"), "Everyone is across")
  straggler.click("Undo")
  helpers.step(straggler, 2)
  winner.reload()
  expect helpers.month(winner) == "Month 2" and helpers.tally(winner) == "5 pieces · par 6"
  expect helpers.stars(winner) == [3, 0, 0, 0, 0, 0]
}

test "a tab that was left open doesn't wipe out a game that's been played in another" {
  set_time_limit(120s)
  forgotten = helpers.open_game()
  played = helpers.open_game()
  helpers.lay(played, ["skull", "log"], 450, 300)
  helpers.step(played, 2)
  played.close()
  helpers.step(forgotten, 1)
  forgotten.reload()
  expect helpers.month(forgotten) == "Month 3"
  expect helpers.tally(forgotten) == "2 pieces · par 6"
}

type Turn = drop | next_month | undo | redo | rewind

// Takes the same turn in a tab, and in a voyage that knows nothing of tabs.
fn take_turn(turn: Turn, tab: BrowserTab, edit alone: Voyage) {
  match turn {
    :drop => {
      helpers.lay(tab, ["rib"], 450, 300)
      _ = alone.lay(:rib, Point(450, 300))
    }
    :next_month => {
      tab.press("n")
      alone.advance_to(alone.sea.month() + 1)
    }
    :undo => {
      tab.press("ctrl+z")
      alone = alone.undone() else return
    }
    :redo => {
      tab.press("ctrl+shift+z")
      alone = alone.redone() else return
    }
    :rewind => {
      tab.press("r")
      alone = alone.in_month(alone.sea.month() - months_to_rewind)
    }
  }
}

test "two tabs that take turns at one crossing play a single game" {
  set_time_limit(120s)
  var dice = random.new(each(1, 2))
  var turns = Turn.all[..] + [:drop, :drop, :next_month, :next_month, :next_month]
  dice.shuffle(edit turns)
  tabs = [helpers.open_game(), helpers.open_game()]
  var alone = Voyage(:first_fall)
  for i, turn in turns {
    take_turn(turn, tabs[i % 2], edit alone)
    for tab in tabs {
      expect helpers.month(tab) == "Month {alone.sea.month()}"
      expect helpers.cargo(tab)
        == "Rib ×{alone.plan.layout.cargo_left(:rib)}, Skull ×2, Log ×3, Rock ×2"
    }
  }
}

test "a game plays on while another crossing is saved, or the save is damaged" {
  set_time_limit(120s)
  playing = helpers.open_game()
  other = helpers.open_game()
  helpers.choose(other, :abyss)
  helpers.lay(playing, ["rib"], 450, 300)
  playing.click("Play")
  helpers.step(other, 1)
  playing.store(:local, "progress", "?")
  expect playing.is_visible("Pause") and helpers.tally(playing) == "1 piece · par 6"
  expect helpers.crossing(other) == "The Abyss" and helpers.month(other) == "Month 1"
}

test "a game that couldn't be saved isn't set back by a save of another crossing" {
  set_time_limit(120s)
  tab = helpers.open_game()
  helpers.step(tab, 1)
  tab.set_storage_full(true)
  helpers.lay(tab, ["rib"], 450, 300)
  tab.set_storage_full(false)
  other = helpers.open_game()
  helpers.choose(other, :abyss)
  expect helpers.tally(tab) == "1 piece · par 6"
}

test "starting over asks first" {
  set_time_limit(120s)
  tab = helpers.open_game()
  helpers.lay(tab, ["rib"], 450, 300)
  tab.click("Start over")
  tab.press("escape")
  expect helpers.tally(tab) == "1 piece · par 6"
  helpers.clear_floor(tab)
  expect helpers.tally(tab) == "0 pieces · par 6"
}

// The game wrote this before it had plans. Some pieces were dropped off their towns' middles.
const save_without_plans = `
  {"current":"brine_lake","records":[
  {"logbook":{"chapter":"first_fall","moves":[],"month":0},"best":6},
  {"logbook":{"chapter":"brine_lake","moves":[
    {"month":0,"kind":"skull","at":{"x":460,"y":380}},
    {"month":0,"kind":"log","at":{"x":440,"y":400}},
    {"month":0,"kind":"skull","at":{"x":750,"y":530}},
    {"month":0,"kind":"rock","at":{"x":750,"y":530}},
    {"month":0,"kind":"log","at":{"x":760,"y":490}},
    {"month":0,"kind":"log","at":{"x":1080,"y":450}},
    {"month":0,"kind":"rock","at":{"x":1080,"y":450}},
    {"month":0,"kind":"rib","at":{"x":1080,"y":450}},
    {"month":25,"kind":"rock","at":{"x":430,"y":350}}
  ],"month":30}}]}
  `

test "a save from before there were plans opens with its pieces, month, stars and Undo" {
  set_time_limit(120s)
  tab = helpers.open_game()
  helpers.load_text(tab, save_without_plans)
  expect helpers.messages(tab) == ""
  expect helpers.month(tab) == "Month 30" and helpers.tally(tab) == "9 pieces · par 10"
  expect helpers.fates(tab) == helpers.arrivals([25, 37, 36])
  tab.click("Rewind")
  expect helpers.month(tab) == "Month 24"
  expect helpers.cargo(tab) == "Rib ×4, Skull ×0, Log ×2, Rock ×1"
  expect helpers.fates(tab) == helpers.arrivals([31, 43, 42])
  tab.click("Undo")
  expect helpers.month(tab) == "Month 25" and helpers.tally(tab) == "8 pieces · par 10"
  expect helpers.cargo(tab) == "Rib ×4, Skull ×0, Log ×2, Rock ×2"
  tab.reload()
  expect helpers.stars(tab) == [3, 0, 0, 0, 0, 0]
}

test "a damaged save gives a fresh game" {
  set_time_limit(120s)
  tab = helpers.open_game()
  helpers.load_text(tab, `{"current": "atlantis", "records": 7}`)
  expect helpers.crossing(tab) == "First Fall" and helpers.month(tab) == "Month 0"
}

test "another crossing brings its own floor" {
  set_time_limit(120s)
  tab = helpers.open_game()
  mud = helpers.color(tab, 600, 200, layer: css("#floor"))
  helpers.choose(tab, :brine_lake)
  wait(500ms)
  brine = helpers.color(tab, 600, 200, layer: css("#floor"))
  expect mud.r < mud.g and brine.r > brine.g
}

test "an island is paler than the brine around it and the mud beyond" {
  set_time_limit(120s)
  tab = helpers.open_plan(Voyage(:turning_tide))
  [island, brine, mud] = [(760.0, 430.0), (760.0, 660.0), (150.0, 650.0)].map(
    ((x, y)) => helpers.color(tab, x, y, layer: css("#floor"), chapter: :turning_tide)
  ) else panic("there are three")
  expect brine.g < mud.g < Int(island.g) - 30 and island.g > island.r
}

const directions: List<Text> = [
  "north", "northeast", "east", "southeast", "south", "southwest", "west", "northwest",
]

// The direction that the floor names, in a month when the current has just turned.
fn new_direction(tab: BrowserTab) -> Text {
  line = helpers.current(tab)
  directions.first_where(it => line == "Current runs {it}, and turns in 12 months")
    else panic("the floor says {line}")
}

// Goes to each of the first three years, which no crossing is lost before, and then to month 0.
fn first_directions(tab: BrowserTab) -> List<Text> {
  var seen = List<Text>()
  for month in [24, 12, 0] {
    helpers.go_to(tab, month)
    seen.insert(0, new_direction(tab))
  }

  seen
}

test "Open Water's current holds for twelve months, and then takes another direction" {
  set_time_limit(120s)
  tab = helpers.open_game()
  helpers.choose(tab, :open_water)
  expect tab.texts(css(".story")) == ["A wide plain, a full hold, and a current that wanders."]
  first = new_direction(tab)
  helpers.step(tab, 11)
  expect helpers.current(tab) == "Current runs {first}, and turns in 1 month"
  helpers.step(tab, 1)
  second = new_direction(tab)
  helpers.go_to(tab, 24)
  expect first != second and second != new_direction(tab)
}

test "all eight directions come up when Open Water is started over 200 times" {
  set_time_limit(10m)
  tab = helpers.open_game()
  helpers.choose(tab, :open_water)
  var seen = Set<Text>()
  for _ in 0..200 {
    helpers.clear_floor(tab)
    seen.add(new_direction(tab))
  }

  expect seen.size == 8
}

// The game wrote this before Open Water's current wandered.
const save_without_luck = `
  {"current":"open_water","records":[{"logbook":{"stet_version":2,"chapter":"open_water","steps":[
    {"month":0,"change":{"drop":["skull",{"x":450,"y":400}]}},
    {"month":0,"change":{"drop":["log",{"x":450,"y":400}]}},
    {"month":0,"change":{"drop":["rock",{"x":450,"y":400}]}},
    {"month":0,"change":{"drop":["skull",{"x":710,"y":400}]}},
    {"month":0,"change":{"drop":["log",{"x":710,"y":400}]}},
    {"month":0,"change":{"drop":["rock",{"x":710,"y":400}]}},
    {"month":0,"change":{"drop":["skull",{"x":970,"y":400}]}},
    {"month":0,"change":{"drop":["log",{"x":970,"y":400}]}},
    {"month":0,"change":{"drop":["rock",{"x":970,"y":400}]}},
    {"month":0,"change":{"drop":["skull",{"x":1230,"y":400}]}},
    {"month":0,"change":{"drop":["log",{"x":1230,"y":400}]}},
    {"month":0,"change":{"drop":["rock",{"x":1230,"y":400}]}}
  ],"undone_steps":[],"month":0},"best":12}]}
  `

test "a game from before the current wandered keeps its currents until it's played again" {
  set_time_limit(120s)
  tab = helpers.open_game()
  helpers.load_text(tab, save_without_luck)
  expect new_direction(tab) == "southeast" and helpers.messages(tab) == ""
  expect helpers.fates(tab) == helpers.arrivals([50, 60, 65])
  tab.click("Undo")
  tab.click("Redo")
  helpers.go_to(tab, 12)
  tab.reload()
  expect new_direction(tab) == "northeast"
  tab.click("Triple speed")
  tab.click("Play")
  wait(15s)
  expect helpers.month(tab) == "Month 65" and tab.has_text(css(".ending"), "Everyone is across")
  expect tab.texts(css(".ending p"))[0].starts_with("18 colonies ate")
  expect saved_luck(tab) is none

  helpers.clear_floor(tab, "Play again")
  expect saved_luck(tab) is not none and helpers.tally(tab) == "0 pieces · par 12"
  expect helpers.stars(tab) == [0, 0, 0, 0, 0, 3]
}

fn saved_luck(tab: BrowserTab) -> Luck? {
  stored = json.decode<Progress>(helpers.saved_text(tab))
  (stored.logbook(:open_water) else panic("it hasn't been opened")).luck
}

test "the other crossings' currents are the same however often they're started over" {
  set_time_limit(120s)
  tab = helpers.open_game()
  helpers.choose(tab, :turning_tide)
  for _ in 0..3 {
    expect first_directions(tab) == ["north", "south", "north"]
    helpers.clear_floor(tab)
  }

  helpers.choose(tab, :abyss)
  for _ in 0..3 {
    expect first_directions(tab) == ["southeast", "west", "north"]
    helpers.clear_floor(tab)
  }
}

test "a game keeps its luck through Undo, Redo, a reload and a visit to another crossing" {
  set_time_limit(120s)
  tab = helpers.open_game()
  helpers.choose(tab, :open_water)
  luck = saved_luck(tab)
  expect luck is not none
  currents = first_directions(tab)
  helpers.lay(tab, ["skull", "log"], 490, 400, chapter: :open_water)
  cards = helpers.fates(tab)
  tab.click("Undo")
  tab.reload()
  tab.click("Redo")
  helpers.choose(tab, :abyss)
  helpers.choose(tab, :open_water)
  tab.click("Start over")
  tab.press("escape")
  expect first_directions(tab) == currents and helpers.fates(tab) == cards
  expect saved_luck(tab) == luck
}

// Nothing is dropped, so only the luck tells one game from the next.
test "two tabs share a game's luck, and trying again in one gives both new luck" {
  set_time_limit(120s)
  (one, other) = (helpers.open_game(), helpers.open_game())
  helpers.choose(one, :open_water)
  luck = saved_luck(one)
  helpers.choose(other, :open_water)
  expect saved_luck(other) == luck and first_directions(other) == first_directions(one)
  helpers.go_to(one, 28)
  helpers.clear_floor(one, "Try again")
  second_luck = saved_luck(one)
  helpers.clear_floor(other)
  third_luck = saved_luck(other)
  expect Set.of([luck, second_luck, third_luck, none]).size == 4
  expect first_directions(one) == first_directions(other) and saved_luck(one) == third_luck
}

// Wins with the chain, and returns what's saved.
fn win(tab: BrowserTab) -> Text {
  helpers.build_chain(tab)
  helpers.go_to(tab, 43)
  helpers.saved_text(tab)
}

const misspelled_abyss = `
  {"logbook":{"stet_version":2,"chapter":"abyss","steps":[
    {"month":0,"change":{"drop":["rbi",{"x":470,"y":330}]}}
  ],"undone_steps":[],"month":5},"best":15}
  `

test "a misspelled piece costs only its own game, and a message says so until it's dismissed" {
  set_time_limit(120s)
  tab = helpers.open_game()
  damaged = win(tab).replace(`"records":[`, `"records":[` + misspelled_abyss + ",")
  helpers.load_text(tab, damaged, is_heard: false)
  expect helpers.month(tab) == "Month 43" and helpers.tally(tab) == "6 pieces · par 6"
  expect tab.name_of(css(".ending .stars")) == "3 of 3 stars"
  helpers.choose(tab, :abyss)
  expect helpers.month(tab) == "Month 0" and helpers.tally(tab) == "0 pieces · par 15"
  tab.reload()
  wait(1m)
  expect helpers.messages(tab).contains("The Abyss")
    and not helpers.messages(tab).contains("First Fall")
  tab.click("Dismiss")
  tab.reload()
  expect helpers.messages(tab) == "" and helpers.stars(tab) == [3, 0, 0, 0, 3, 0]
  expect tab.stored(:local, "progress.unread") == damaged
}

test "a save that's cut short starts everything afresh, with a message, and its text is kept" {
  set_time_limit(120s)
  tab = helpers.open_game()
  expect helpers.messages(tab) == ""
  whole = win(tab)
  cut = whole[..whole.size - 30]
  helpers.load_text(tab, cut, is_heard: false)
  expect helpers.month(tab) == "Month 0" and helpers.tally(tab) == "0 pieces · par 6"
  expect helpers.stars(tab) == [0, 0, 0, 0, 0, 0]
    and helpers.messages(tab).contains("save couldn't be read")
  helpers.lay(tab, ["rib"], 445, 320)
  expect tab.stored(:local, "progress.unread") == cut
}

test "a game of Open Water that can't be read starts afresh with luck, which lasts" {
  set_time_limit(120s)
  tab = helpers.open_game()
  helpers.load_text(tab, save_without_luck.replace("rock", "rokc"), is_heard: false)
  luck = saved_luck(tab)
  expect luck is not none and helpers.tally(tab) == "0 pieces · par 12"
  tab.reload()
  expect saved_luck(tab) == luck and helpers.messages(tab).contains("Open Water")
}

test "tabs that are open keep their game through damage, and share its message" {
  set_time_limit(120s)
  (one, other) = (helpers.open_game(), helpers.open_game())
  helpers.lay(one, ["rib"], 450, 300)
  damaged = helpers.saved_text(one).replace("rib", "rbi")
  one.store(:local, "progress", damaged)
  for tab in [one, other] {
    expect helpers.tally(tab) == "1 piece · par 6" and helpers.messages(tab).contains("First Fall")
  }

  helpers.step(one, 1)
  other.click("OK")
  expect helpers.messages(one) == ""
    and helpers.messages(other) == ""
    and helpers.month(other) == "Month 1"
  expect one.stored(:local, "progress.unread") == damaged

  // The same damage again is a new loss.
  one.store(:local, "progress", damaged)
  expect helpers.messages(one).contains("First Fall")
}
