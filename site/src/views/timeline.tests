import test_tabs { BrowserTab, css, wait }
import ../helpers {
  arrivals, cargo, fates, finish, go_to, lay, month, open_game, open_plan, play_to_the_end, stars,
  tally,
}
import ../rules/games { any_luck, solved }

with test_tabs

fn marks(tab: BrowserTab) -> List<Text> {
  List.filled_by(tab.count(css(".mark")), i => tab.name_of(css(".mark:nth-child({i + 1})")))
}

test "with no plan, the timeline ends when everyone dies out" {
  set_time_limit(120s)
  tab = open_game()
  expect finish(tab) == "Loses in month 28" and tab.attribute("Timeline", "max") == "28"
  for _ in 0..2 {
    expect marks(tab) == ["worms", "crabs", "clams"].map(name => "Month 28: {name} die out")
    tab.press_in("Timeline", "end")
  }

  expect month(tab) == "Month 28" and tab.is_visible("The worms have died out")
}

test "a rock that's dropped in month 25 is planned when it's seen from month 0, and wins" {
  set_time_limit(120s)
  tab = open_plan(solved(:brine_lake, any_luck).undone()?.in_month(0) else panic("there are drops"))
  expect finish(tab) == "Loses in month 28"
  go_to(tab, 25)
  lay(tab, ["rock"], 460, 380, chapter: :brine_lake)
  go_to(tab, 0)
  expect tally(tab) == "9 pieces · par 10" and cargo(tab) == "Rib ×4, Skull ×0, Log ×2, Rock ×1"
  expect fates(tab) == arrivals([55, 67, 66])
  expect tab.is_visible("The chain is complete. Let time run, and watch them cross.")
  expect finish(tab) == "Wins in month 67"
    and marks(tab) == [
      "Month 0: 1 rib, 2 skulls, 3 logs, 2 rocks",
      "Month 25: 1 rock",
      "Month 55: worms arrive",
      "Month 67: crabs arrive",
      "Month 66: clams arrive",
    ]

  play_to_the_end(tab)
  wait(6s)
  expect month(tab) == "Month 67" and tab.texts(css(".ending p"))[0].starts_with("15 colonies")
  expect tab.name_of(css(".ending .stars")) == "3 of 3 stars"
}

test "going to a month pauses, and going to the end earns the stars" {
  set_time_limit(120s)
  tab = open_plan(solved(:first_fall, any_luck))
  tab.click("Play")
  tab.click("Month 39: crabs arrive")
  wait(1s)
  expect month(tab) == "Month 39" and tab.value("Timeline") == "39"
  tab.press_in("Timeline", "end")
  tab.press("r")
  expect month(tab) == "Month 37"
  tab.press_in("Timeline", "home")
  expect month(tab) == "Month 0" and tally(tab) == "6 pieces · par 6"
  expect stars(tab) == [3, 0, 0, 0, 0, 0]
}

test "on a phone the timeline fits, and a finger can drag along it" {
  set_time_limit(120s)
  tab = open_plan(solved(:first_fall, any_luck))
  tab.resize(320, 640)
  wait(500ms)
  box = tab.bounding_box("Timeline")
  expect not tab.overflows_horizontally(css("html")) and box.width > 150.0
  expect box.y + box.height < 640.0
  tab.finger_down("Timeline", 8, 21)
  tab.finger_move("Timeline", box.width / 2.0, 21)
  tab.finger_move("Timeline", box.width - 2.0, 21)
  tab.finger_up()
  expect month(tab) == "Month 43"
}

test "an arrival that would come after the end has no mark, before the end or at it" {
  set_time_limit(120s)
  tab = open_game()
  for x in [445.0, 720.0] { lay(tab, ["skull"], x, 320) }
  expect fates(tab)[0] == "Would arrive in 31 months"
  for shown in [0, 28] {
    go_to(tab, shown)
    expect marks(tab) == ["Month 0: 2 skulls", "Month 28: crabs die out", "Month 28: clams die out"]
  }

  expect tab.texts(css(".ending :is(h2, p)"))
    == ["The crabs have died out", "Their larvae found no new home in time."]
}
