// Saves that earlier builds wrote, which have to open as they were left.
import test_tabs { css, wait }
import ./helpers {
  arrivals, cargo, clear_floor, fates, go_to, load_text, messages, month, new_direction, open_game,
  saved_luck, stars, tally,
}

with test_tabs

// The game wrote this before it had plans. Some pieces were dropped off their towns' middles.
const save_without_plans = `
  {"current":"brine_lake","records":[
  {"logbook":{"chapter":"first_fall","moves":[],"month":0},"best":6},
  {"logbook":{"chapter":"brine_lake","moves":[
    {"month":0,"kind":"skull","at":{"x":460,"y":380}},
    {"month":0,"kind":"log","at":{"x":440,"y":400}},
    {"month":0,"kind":"skull","at":{"x":750,"y":530}},
    {"month":0,"kind":"rock","at":{"x":750,"y":530}},
    {"month":0,"kind":"log","at":{"x":760,"y":490}},
    {"month":0,"kind":"log","at":{"x":1080,"y":450}},
    {"month":0,"kind":"rock","at":{"x":1080,"y":450}},
    {"month":0,"kind":"rib","at":{"x":1080,"y":450}},
    {"month":25,"kind":"rock","at":{"x":430,"y":350}}
  ],"month":30}}]}
  `

test "a save from before there were plans opens with its pieces, month, stars and Undo" {
  set_time_limit(120s)
  tab = open_game()
  load_text(tab, save_without_plans)
  expect messages(tab) == ""
  expect month(tab) == "Month 30" and tally(tab) == "9 pieces · par 10"
  expect fates(tab) == arrivals([25, 37, 36])
  tab.click("Rewind")
  expect month(tab) == "Month 24"
  expect cargo(tab) == "Rib ×4, Skull ×0, Log ×2, Rock ×1"
  expect fates(tab) == arrivals([31, 43, 42])
  tab.click("Undo")
  expect month(tab) == "Month 25" and tally(tab) == "8 pieces · par 10"
  expect cargo(tab) == "Rib ×4, Skull ×0, Log ×2, Rock ×2"
  tab.reload()
  expect stars(tab) == [3, 0, 0, 0, 0, 0]
}

// The game wrote this before Open Water's current wandered.
pub const save_without_luck = `
  {"current":"open_water","records":[{"logbook":{"stet_version":2,"chapter":"open_water","steps":[
    {"month":0,"change":{"drop":["skull",{"x":450,"y":400}]}},
    {"month":0,"change":{"drop":["log",{"x":450,"y":400}]}},
    {"month":0,"change":{"drop":["rock",{"x":450,"y":400}]}},
    {"month":0,"change":{"drop":["skull",{"x":710,"y":400}]}},
    {"month":0,"change":{"drop":["log",{"x":710,"y":400}]}},
    {"month":0,"change":{"drop":["rock",{"x":710,"y":400}]}},
    {"month":0,"change":{"drop":["skull",{"x":970,"y":400}]}},
    {"month":0,"change":{"drop":["log",{"x":970,"y":400}]}},
    {"month":0,"change":{"drop":["rock",{"x":970,"y":400}]}},
    {"month":0,"change":{"drop":["skull",{"x":1230,"y":400}]}},
    {"month":0,"change":{"drop":["log",{"x":1230,"y":400}]}},
    {"month":0,"change":{"drop":["rock",{"x":1230,"y":400}]}}
  ],"undone_steps":[],"month":0},"best":12}]}
  `

test "a game from before the current wandered keeps its currents until it's played again" {
  set_time_limit(120s)
  tab = open_game()
  load_text(tab, save_without_luck)
  expect new_direction(tab) == "southeast" and messages(tab) == ""
  expect fates(tab) == arrivals([50, 60, 65])
  tab.click("Undo")
  tab.click("Redo")
  go_to(tab, 12)
  tab.reload()
  expect new_direction(tab) == "northeast"
  tab.click("Triple speed")
  tab.click("Play")
  wait(15s)
  expect month(tab) == "Month 65" and tab.has_text(css(".ending"), "Everyone is across")
  expect tab.texts(css(".ending p"))[0].starts_with("18 colonies ate")
  expect saved_luck(tab) is none

  clear_floor(tab, "Play again")
  expect saved_luck(tab) is not none and tally(tab) == "0 pieces · par 12"
  expect stars(tab) == [0, 0, 0, 0, 0, 3]
}
