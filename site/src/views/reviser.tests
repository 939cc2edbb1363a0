import test_tabs { BrowserTab, css, wait }
import ../helpers {
  aim, arrivals, cargo, click_at, fates, go_to, lay, listed, month, open_game, open_plan,
  sea_canvas, stars, tally,
}
import ../rules/games { any_luck, solved }
import ../rules/point { Point }

with test_tabs

const last_rock = "Reschedule the rock at Marrowgate in month 25"

fn status(tab: BrowserTab) -> Text { tab.texts(css(".reviser p")).join("") }

test "the cards show a new month before it's confirmed, and Cancel leaves the plan as it was" {
  set_time_limit(120s)
  tab = open_plan(solved(:brine_lake, any_luck))
  tab.click("Revise")
  tab.click(last_rock)
  expect tab.value("New month") == "25" and tab.is_disabled("Confirm")
  tab.type("New month", "19")
  tab.click(last_rock)
  expect fates(tab) == arrivals([52, 61, 63]) and tab.count(css(".outlook.trial")) == 1
  expect status(tab) == "The crossing would be won in month 63, as the cards now show."
  tab.click("A month earlier")
  expect fates(tab)
    == ["Will arrive in 52 months", "Would arrive in 60 months", "Will die out in 55 months"]
  tab.press("escape")
  expect fates(tab) == arrivals([55, 67, 66]) and tab.count(css(".outlook.trial")) == 0
  expect tab.is_focused(last_rock)

  tab.press("enter")
  for (typed, why) in [
    ("-1", "The crossing starts in month 0."),
    ("2.5", "Give it a whole month, from 0 on."),
  ] {
    tab.type("New month", typed)
    expect status(tab) == why and tab.is_disabled("Confirm")
  }

  tab.type("New month", "19")
  tab.press("enter")
  expect fates(tab) == arrivals([52, 61, 63])
  expect tab.is_focused("Reschedule the rock at Marrowgate in month 19")
}

test "a new month that loses sooner shows the loss, which Undo and Redo go back and forth over" {
  set_time_limit(120s)
  tab = open_plan(solved(:brine_lake, any_luck))
  go_to(tab, 60)
  tab.click("Revise")
  tab.click(last_rock)
  tab.click("A month later")
  expect month(tab) == "Month 60" and fates(tab)[1] == "Died out"
  tab.click("Confirm")
  expect month(tab) == "Month 33" and tab.is_visible("The crabs have died out")
  tab.click("Undo")
  expect month(tab) == "Month 60" and tab.count(css(".ending")) == 0
  expect listed(tab).has("Rock month 25") and tab.value("Timeline") == "60"
  tab.click("Redo")
  expect month(tab) == "Month 33" and tab.is_visible("The crabs have died out")
}

test "a piece that's too late stays out of the cargo, but costs no star" {
  set_time_limit(120s)
  tab = open_plan(solved(:first_fall, any_luck))
  go_to(tab, 42)
  lay(tab, ["rib"], 450, 300)
  go_to(tab, 43)
  expect tab.name_of(css(".ending .stars")) == "2 of 3 stars"
  expect tab.has_text(css(".ending"), "You used 7 pieces")
  tab.click("Revise")
  tab.click("Reschedule the rib at Marrowgate in month 42")
  tab.click("A month later")
  expect status(tab).starts_with("That's too late for it to land.")
  tab.click("Confirm")
  expect listed(tab).has("Rib month 43, too late") and tab.count("Too late: 1 rib") == 1
  expect tally(tab) == "7 pieces · par 6" and cargo(tab) == "Rib ×3, Skull ×0, Log ×1, Rock ×0"
  expect tab.name_of(css(".ending .stars")) == "3 of 3 stars"
  expect tab.has_text(css(".ending"), "You used 6 pieces")
  expect stars(tab) == [3, 0, 0, 0, 0, 0]
}

test "clicking about at random in a plan breaks nothing" {
  set_time_limit(120s)
  tab = open_plan(solved(:brine_lake, any_luck).in_month(20))
  tab.click("Revise")
  tab.click(last_rock)
  tab.run_random_steps(40)
}

test "a draft is dropped when another tab changes the plan, so it can't reach the wrong piece" {
  set_time_limit(120s)
  tab = open_plan(solved(:first_fall, any_luck))
  other = open_game()
  for it in [tab, other] { it.click("Revise") }
  tab.click("Reschedule the rock at Lantern Quay in month 0")
  tab.type("New month", "5")
  other.click("Take back the skull at Marrowgate in month 0")
  expect tab.count(css(".reviser")) == 0 and listed(tab) == listed(other)
  tab.click("Undo")
  expect tally(other) == "6 pieces · par 6" and not other.is_disabled("Redo")
}

test "a town moves with all of its pieces, and one Undo puts it back after a reload" {
  set_time_limit(120s)
  tab = open_plan(solved(:first_fall, any_luck))
  tab.click("Revise")
  wait(500ms)
  tab.click("Move town Lantern Quay")
  aim(tab, 700, 300)
  expect fates(tab) == arrivals([32, 38, 44]) and tab.is_disabled("Confirm")
  click_at(tab, 700, 300)
  click_at(tab, 560, 300)
  expect tab.has_text(css(".toast"), "A town has to be over 110 m from every other.")
  expect fates(tab) == arrivals([32, 39, 43]) and tab.is_disabled("Confirm")

  // Once a place is chosen, the cards stay with it while the pointer goes to Confirm.
  click_at(tab, 700, 300)
  aim(tab, 700, 200)
  expect fates(tab) == arrivals([32, 38, 44])
  tab.click("Confirm")
  expect tab.count(css(".plan section")) == 2 and tally(tab) == "6 pieces · par 6"
  tab.reload()
  expect fates(tab) == arrivals([32, 38, 44])
  tab.click("Undo")
  expect fates(tab) == arrivals([32, 39, 43]) and tally(tab) == "6 pieces · par 6"
}

test "after a loss, the keyboard can move a piece to another town, and it keeps its month" {
  set_time_limit(120s)
  astray = solved(:first_fall, any_luck)
    .revised(:change_month(5, 3))
    .revised(:move_piece(5, Point(730, 450)))
  tab = open_plan(astray.in_month(99))
  expect tab.is_visible("The crabs have died out")
  tab.press("e")
  wait(500ms)
  tab.press_in("Move the rock at Splinterwick in month 3", "enter")
  tab.press("down")
  tab.press("enter")
  expect status(tab).starts_with("The crossing would be lost") and not tab.is_disabled("Confirm")
  for _ in 0..4 { tab.press("up") }
  expect status(tab) == "The crossing would be won in month 43, as the cards now show."
  for _ in 0..2 { tab.press("enter") }
  expect tab.is_focused("Move the rock at Lantern Quay in month 3")
  expect tab.count(css(".plan section")) == 2 and tab.count(css(".ending")) == 0
}

test "on a phone, a tap shows what a move would do, and nothing moves until Confirm" {
  set_time_limit(120s)
  tab = open_plan(solved(:first_fall, any_luck))
  tab.resize(360, 720)
  wait(500ms)
  tab.tap("Revise")
  expect not tab.overflows_horizontally(css(".almanac"))
  tab.tap("Move the log at Marrowgate in month 0")

  // This is beside the whale.
  tab.finger_down(sea_canvas, 110, tab.bounding_box(sea_canvas).height / 2.0 + 22.0)
  tab.finger_up()
  expect fates(tab)[2].starts_with("Will die out")
  tab.tap("Cancel")
  expect fates(tab) == arrivals([32, 39, 43]) and not listed(tab).has("Whalefall")

  tab.tap("Move the log at Marrowgate in month 0")
  tab.finger_down(sea_canvas, 110, tab.bounding_box(sea_canvas).height / 2.0 + 22.0)
  tab.finger_up()
  tab.tap("Confirm")
  expect listed(tab)[..2] == ["Whalefall", "Log month 0"]
  expect tab.count("Move town Whalefall") == 0 and tab.count("Move town Marrowgate") == 1
}
