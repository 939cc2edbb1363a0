// What the page does with a damaged save. rules/salvage.tests tries many more kinds of damage.
import test_tabs { BrowserTab, css, wait }
import ./helpers {
  build_chain, choose, crossing, go_to, lay, load_text, messages, month, open_game, saved_luck,
  saved_text, stars, step, tally,
}
import ./old_saves { save_without_luck }

with test_tabs

// Wins with the chain, and returns what's saved.
fn win(tab: BrowserTab) -> Text {
  build_chain(tab)
  go_to(tab, 43)
  saved_text(tab)
}

const misspelled_abyss = `
  {"logbook":{"stet_version":2,"chapter":"abyss","steps":[
    {"month":0,"change":{"drop":["rbi",{"x":470,"y":330}]}}
  ],"undone_steps":[],"month":5},"best":15}
  `

test "a misspelled piece costs only its own game, and a message says so until it's dismissed" {
  set_time_limit(120s)
  tab = open_game()
  damaged = win(tab).replace(`"records":[`, `"records":[` + misspelled_abyss + ",")
  load_text(tab, damaged, is_heard: false)
  expect month(tab) == "Month 43" and tally(tab) == "6 pieces · par 6"
  expect tab.name_of(css(".ending .stars")) == "3 of 3 stars"
  choose(tab, :abyss)
  expect month(tab) == "Month 0" and tally(tab) == "0 pieces · par 15"
  tab.reload()
  wait(1m)
  expect messages(tab).contains("The Abyss") and not messages(tab).contains("First Fall")
  tab.click("Dismiss")
  tab.reload()
  expect messages(tab) == "" and stars(tab) == [3, 0, 0, 0, 3, 0]
  expect tab.stored(:local, "progress.unread") == damaged
}

test "a save that's cut short starts everything afresh, with a message, and its text is kept" {
  set_time_limit(120s)
  tab = open_game()
  expect messages(tab) == ""
  whole = win(tab)
  cut = whole[..whole.size - 30]
  load_text(tab, cut, is_heard: false)
  expect month(tab) == "Month 0" and tally(tab) == "0 pieces · par 6"
  expect stars(tab) == [0, 0, 0, 0, 0, 0] and messages(tab).contains("save couldn't be read")
  lay(tab, ["rib"], 445, 320)
  expect tab.stored(:local, "progress.unread") == cut
}

test "a save with no list of crossings opens on a new First Fall, with a message" {
  set_time_limit(120s)
  tab = open_game()
  load_text(tab, `{"current": "atlantis", "records": 7}`)
  expect crossing(tab) == "First Fall" and month(tab) == "Month 0"
  expect messages(tab).contains("save couldn't be read")
}

test "a game of Open Water that can't be read starts afresh with luck, which lasts" {
  set_time_limit(120s)
  tab = open_game()
  load_text(tab, save_without_luck.replace("rock", "rokc"), is_heard: false)
  luck = saved_luck(tab)
  expect luck is not none and tally(tab) == "0 pieces · par 12"
  tab.reload()
  expect saved_luck(tab) == luck and messages(tab).contains("Open Water")
}

test "tabs that are open keep their game through damage, and share its message" {
  set_time_limit(120s)
  (one, other) = (open_game(), open_game())
  lay(one, ["rib"], 450, 300)
  damaged = saved_text(one).replace("rib", "rbi")
  one.store(:local, "progress", damaged)
  for tab in [one, other] {
    expect tally(tab) == "1 piece · par 6" and messages(tab).contains("First Fall")
  }

  step(one, 1)
  other.click("OK")
  expect messages(one) == "" and messages(other) == "" and month(other) == "Month 1"
  expect one.stored(:local, "progress.unread") == damaged

  // The same damage again is a new loss.
  one.store(:local, "progress", damaged)
  expect messages(one).contains("First Fall")
}

test "a best score that can't be read is lost with a message, and its game can earn it again" {
  set_time_limit(120s)
  tab = open_game()
  _ = win(tab)
  go_to(tab, 10)
  load_text(tab, saved_text(tab).replace(`"best":6`, `"best":"six"`), is_heard: false)
  expect month(tab) == "Month 10" and tally(tab) == "6 pieces · par 6"
  expect messages(tab) == "Your best score for First Fall couldn't be read."
  expect stars(tab) == [0, 0, 0, 0, 0, 0]
  go_to(tab, 43)
  expect stars(tab) == [3, 0, 0, 0, 0, 0]
}

const far_rib_without_plans = `
  {"current":"abyss","records":[{"logbook":{"chapter":"abyss","moves":[
    {"month":0,"kind":"rib","at":{"x":1000000,"y":330}}
  ],"month":3},"best":15}]}
  `

test "in an old save, a drop off the chart is left out, but one past the bound costs its game" {
  set_time_limit(120s)
  (x, shown, said) = each(
    ("1000000", 3, "Part of your game of The Abyss couldn't be read, and was left out."),
    ("1000001", 0, "Your game of The Abyss couldn't be read, so it starts afresh."),
  )
  tab = open_game()
  load_text(tab, far_rib_without_plans.replace("1000000", x), is_heard: false)
  expect month(tab) == "Month {shown}" and tally(tab) == "0 pieces · par 15"
  expect messages(tab) == said and stars(tab) == [0, 0, 0, 0, 3, 0]
}
