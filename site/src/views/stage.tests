// The words that float over the floor: the advice, and the caption at the pointer.
import test_tabs { BrowserTab, css }
import ../helpers { aim, arrivals, clear_floor, fates, go_to, lay, open_game, sea_canvas }

with test_tabs

fn next_step(tab: BrowserTab) -> Text { tab.texts(css(".next-step")).join("") }

// Each species grows up and drifts three times, over 275, 275 and about 280 meters. For worms
// that's 5 + 5, 5 + 5 and 5 + 6 months, for crabs 6 + 7 each time, and for clams 7 + 7, 7 + 7 and
// 7 + 8.
test "following the advice completes the chain" {
  set_time_limit(120s)
  tab = open_game()
  for (x, opening) in [
    (445.0, "The rings show how far larvae can drift. Click inside all three to start a town."),
    (720.0, "Worms need bone inside the pink ring, toward the canyon."),
  ] {
    expect next_step(tab) == opening
    lay(tab, ["skull"], x, 320)
    expect next_step(tab)
      == "Crabs need a rock and any food inside the blue ring, toward the canyon."
    lay(tab, ["rock"], x, 320)
    expect next_step(tab) == "Clams need wood inside the gold ring, toward the canyon."
    lay(tab, ["log"], x, 320)
  }

  expect next_step(tab) == "The chain is complete. Let time run, and watch them cross."
  expect fates(tab) == arrivals([31, 39, 43])
}

test "the advice names a town that has too little food" {
  set_time_limit(120s)
  tab = open_game()
  lay(tab, ["rib", "rock"], 470, 320)
  expect next_step(tab) == "Crabs will starve at Marrowgate before they spawn. Add food there."
}

test "the advice says when the rocks have run out, until Undo brings one back" {
  set_time_limit(120s)
  tab = open_game()
  for x in [350.0, 550.0] { lay(tab, ["skull", "log", "rock"], x, 300) }
  lay(tab, ["rib", "log"], 770, 300)
  expect next_step(tab)
    == "No rock is left for the crabs. The rest of the cargo may help, or you can undo some pieces."
  for _ in 0..3 { tab.click("Undo") }
  expect next_step(tab) == "Crabs need a rock and any food inside the blue ring, toward the canyon."
}

test "the advice only says that crabs will starve if they do before time stops" {
  set_time_limit(120s)
  tab = open_game()
  lay(tab, ["skull"], 450, 300)
  go_to(tab, 25)
  lay(tab, ["rock"], 450, 300)
  expect next_step(tab) == "Crabs would starve at Marrowgate before they spawn. Add food there."
  clear_floor(tab)
  lay(tab, ["rib", "rock"], 445, 320)
  expect next_step(tab) == "Crabs will starve at Marrowgate before they spawn. Add food there."
}

test "the caption says what a piece would do before it's dropped" {
  set_time_limit(120s)
  tab = open_game()
  caption = css(".caption > *")
  aim(tab, 555, 320)
  expect tab.texts(caption) == ["Start a town", "Will be settled by worms"]
  aim(tab, 565, 320)
  expect tab.texts(caption) == ["Start a town", "No larvae will settle here yet"]
  lay(tab, ["skull", "log"], 450, 320)
  tab.click(css("#hold-rock"))
  aim(tab, 500, 320)
  expect tab.texts(caption) == ["Add to Marrowgate", "Will be settled by worms, crabs and clams"]
  tab.hover("Undo")
  expect tab.count(caption) == 0
}

fn caption_at(tab: BrowserTab, x: F64) -> Text {
  aim(tab, x, 320)
  tab.texts(css(".caption small")).join("")
}

test "the caption only promises settlers that come by the month when the crossing ends" {
  set_time_limit(120s)
  tab = open_game()
  lay(tab, ["skull", "log"], 445, 320)
  expect caption_at(tab, 740) == "Would be settled by clams"
  expect caption_at(tab, 720) == "Will be settled by clams"
  lay(tab, ["skull"], 740, 320)
  tab.click(css("#hold-log"))
  expect caption_at(tab, 740) == "Will be settled by worms. Would be settled by clams"

  // The page keeps 150 pixels clear on each side of the caption's middle.
  expect tab.bounding_box(css(".caption")).width <= 300.0
}

test "the caption is above the pointer, but below it near the top, and keeps off the sides" {
  set_time_limit(120s)
  tab = open_game()
  floor = tab.bounding_box(sea_canvas)
  for (x, y, middle, top) in [
    (600.0, 191.0, 600.0, 66.0),
    (600.0, 189.0, 600.0, 229.0),
    (10.0, 400.0, 150.0, 275.0),
    (floor.width - 10.0, 400.0, floor.width - 150.0, 275.0),
  ] {
    tab.point_at(sea_canvas, x, y)
    box = tab.bounding_box(css(".caption"))
    expect ((box.x + box.width / 2.0).round(), (box.y - floor.y).round()) == (middle, top)
  }
}
