import test_tabs { BrowserTab, TestColor, css, wait }
import ../helpers {
  aim, arrivals, clear_floor, color, fates, go_to, lay, open_game, play_to_the_end, step,
}

with test_tabs

fn next_step(tab: BrowserTab) -> Text { tab.texts(css(".next-step")).join("") }

test "the outlook counts down, and turns urgent with eight months left" {
  set_time_limit(120s)
  tab = open_game()
  expect fates(tab) == List.filled(3, "Will die out in 28 months")
  step(tab, 19)
  expect tab.count(css(".urgent")) == 0
  step(tab, 1)
  expect fates(tab) == List.filled(3, "Will die out in 8 months") and tab.count(css(".urgent")) == 3
}

// Each species grows up and drifts three times, over 275, 275 and about 280 meters. For worms
// that's 5 + 5, 5 + 5 and 5 + 6 months, for crabs 6 + 7 each time, and for clams 7 + 7, 7 + 7 and
// 7 + 8.
test "following the advice completes the chain" {
  set_time_limit(120s)
  tab = open_game()
  for (x, opening) in [
    (445.0, "The rings show how far larvae can drift. Click inside all three to start a town."),
    (720.0, "Worms need bone inside the pink ring, toward the canyon."),
  ] {
    expect next_step(tab) == opening
    lay(tab, ["skull"], x, 320)
    expect next_step(tab)
      == "Crabs need a rock and any food inside the blue ring, toward the canyon."
    lay(tab, ["rock"], x, 320)
    expect next_step(tab) == "Clams need wood inside the gold ring, toward the canyon."
    lay(tab, ["log"], x, 320)
  }

  expect next_step(tab) == "The chain is complete. Let time run, and watch them cross."
  expect fates(tab) == arrivals([31, 39, 43])
}

test "the advice names a town that has too little food" {
  set_time_limit(120s)
  tab = open_game()
  lay(tab, ["rib", "rock"], 470, 320)
  expect next_step(tab) == "Crabs will starve at Marrowgate before they spawn. Add food there."
}

test "the advice says when the rocks have run out, until Undo brings one back" {
  set_time_limit(120s)
  tab = open_game()
  for x in [350.0, 550.0] { lay(tab, ["skull", "log", "rock"], x, 300) }
  lay(tab, ["rib", "log"], 770, 300)
  expect next_step(tab)
    == "No rock is left for the crabs. The rest of the cargo may help, or you can undo some pieces."
  for _ in 0..3 { tab.click("Undo") }
  expect next_step(tab) == "Crabs need a rock and any food inside the blue ring, toward the canyon."
}

test "the caption says what a piece would do before it's dropped" {
  set_time_limit(120s)
  tab = open_game()
  caption = css(".caption > *")
  aim(tab, 555, 320)
  expect tab.texts(caption) == ["Start a town", "Will be settled by worms"]
  aim(tab, 565, 320)
  expect tab.texts(caption) == ["Start a town", "No larvae will settle here yet"]
  lay(tab, ["skull", "log"], 450, 320)
  tab.click(css("#hold-rock"))
  aim(tab, 500, 320)
  expect tab.texts(caption) == ["Add to Marrowgate", "Will be settled by worms, crabs and clams"]
  tab.hover("Undo")
  expect tab.count(caption) == 0
}

// A thin line may fall between pixels, so this takes the strongest of three.
fn line_color(tab: BrowserTab, x: F64, y: F64) -> TestColor {
  [x - 1.0, x, x + 1.0].map(near => color(tab, near, y)).max_by(it => it.a)
    else panic("there are three")
}

// The whale is at 170. With two neighbors, clams drift 340 meters, worms 390 and crabs 420.
test "each ring is drawn at its larvae's range, and moves on with its chain" {
  set_time_limit(120s)
  tab = open_game()
  (gold, pink, blue) =
    (line_color(tab, 510, 320), line_color(tab, 560, 320), line_color(tab, 590, 320))
  expect gold.a > 70 and gold.r > gold.g > gold.b
  expect pink.a > 70 and pink.r > pink.b > pink.g
  expect blue.a > 70 and blue.b > blue.g > blue.r

  // Clams that live alone drift 270.
  lay(tab, ["log"], 450, 320)
  wait(250ms)
  expect line_color(tab, 720, 320).a > 70 and line_color(tab, 510, 320).a < 70
}

test "no card promises an arrival that the end of the crossing would cut short" {
  set_time_limit(120s)
  tab = open_game()
  for x in [445.0, 720.0] { lay(tab, ["skull"], x, 320) }
  expect fates(tab)
    == ["Would arrive in 31 months", "Will die out in 28 months", "Will die out in 28 months"]
  play_to_the_end(tab)
  expect fates(tab) == ["Would arrive in 3 months", "Died out", "Died out"]
  expect tab.count(css(".urgent")) == 2
}

fn caption_at(tab: BrowserTab, x: F64) -> Text {
  aim(tab, x, 320)
  tab.texts(css(".caption small")).join("")
}

test "the caption only promises settlers that come by the month when the crossing ends" {
  set_time_limit(120s)
  tab = open_game()
  lay(tab, ["skull", "log"], 445, 320)
  expect caption_at(tab, 740) == "Would be settled by clams"
  expect caption_at(tab, 720) == "Will be settled by clams"
  lay(tab, ["skull"], 740, 320)
  tab.click(css("#hold-log"))
  expect caption_at(tab, 740) == "Will be settled by worms. Would be settled by clams"

  // The page keeps 150 pixels clear on each side of the caption's middle.
  expect tab.bounding_box(css(".caption")).width <= 300.0
}

test "the advice only says that crabs will starve if they do before time stops" {
  set_time_limit(120s)
  tab = open_game()
  lay(tab, ["skull"], 450, 300)
  go_to(tab, 25)
  lay(tab, ["rock"], 450, 300)
  expect next_step(tab) == "Crabs would starve at Marrowgate before they spawn. Add food there."
  clear_floor(tab)
  lay(tab, ["rib", "rock"], 445, 320)
  expect next_step(tab) == "Crabs will starve at Marrowgate before they spawn. Add food there."
}
