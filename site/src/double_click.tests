import json
import test_tabs { BrowserTab, css, wait }
import ./helpers {
  aim, build_chain, cargo, finish, go_to, lay, listed, load_text, month, open_game, sea_canvas,
  tally,
}
import ./rules/games { any_luck, solved }
import ./rules/point { Point }
import ./rules/progress { Progress }
import ./rules/voyage { Voyage }

with test_tabs

// Each scene has a part of the page whose buttons are tried. None of those is meant to count twice.
table Scene   | buttons: Str {
  chooser     | "dialog button"
  field_guide | "dialog header button"
  question    | "dialog button"
  won         | ".ending button"
  lost        | ".ending button"
  plan        | ".almanac button"
  narrow_plan | ".plan li:first-child button"
  revision    | ".reviser button:not(.icon)"
  warning     | ".toast button"
}

// The next crossing has been won too, so its card has a button where this one's was. The two ribs
// are alike, and Open Water already has its luck.
fn saved_games(scene: Scene) -> Text {
  var ribs = Voyage(:first_fall, any_luck)
  for _ in 0..2 { _ = ribs.lay(:rib, Point(450, 300)) }
  var progress = Progress {}
  progress.keep(Voyage(:open_water, any_luck))
  progress.keep(solved(:brine_lake, any_luck).in_month(99))
  progress.keep(match scene {
    :won => solved(:first_fall, any_luck).in_month(99)
    :lost => ribs.in_month(99)
    else => ribs
  })

  json.encode(progress)
}

fn set_up(tab: BrowserTab, scene: Scene, save: Str) {
  tab.resize(if scene == :narrow_plan { 500 } else { 1280 }, 800)
  load_text(tab, save)
  wait(500ms)
  match scene {
    :chooser => tab.click(css("#crossing"))
    :field_guide => tab.click("How to play")
    :question => tab.click("Start over")
    :won | :lost => {}
    :plan | :narrow_plan => tab.click("Revise")
    :revision => {
      for target in ["Revise", css("#month-0"), "A month later"] { tab.click(target) }
    }
    :warning => lay(tab, ["rib"], 1000, 280)
  }
}

// Points at a pixel of the window, and returns the target that has it.
fn point(tab: BrowserTab, x: F64, y: F64) -> Text {
  surface = css(if tab.count(css("dialog")) > 0 { "dialog" } else { "html" })
  box = tab.bounding_box(surface)
  tab.point_at(surface, x - box.x, y - box.y)
  surface
}

// What's saved and what's on show, once the pointer has clicked there and gone.
fn outcome(tab: BrowserTab, x: F64, y: F64, is_double: Bool) -> (Text?, Text) {
  surface = point(tab, x, y)
  if is_double {
    tab.double_click(surface)
  } else {
    tab.pointer_down()
    tab.pointer_up()
  }

  _ = point(tab, 1, 1)
  (tab.stored(:local, "progress"), tab.screen())
}

fn expect_one_click(tab: BrowserTab, scene: Scene, x: F64, y: F64) {
  save = saved_games(scene)
  set_up(tab, scene, save)
  single = outcome(tab, x, y, false)
  set_up(tab, scene, save)
  expect outcome(tab, x, y, true) == single
}

test "a double click on any button of a dialog, a card or a panel does just what one click does" {
  set_time_limit(5m)
  scene = each(Scene.all)
  tab = open_game()
  set_up(tab, scene, saved_games(scene))
  for box in tab.bounding_boxes(css(scene.buttons)) {
    expect_one_click(tab, scene, box.x + box.width / 2.0, box.y + box.height / 2.0)
  }
}

test "a double click beside a dialog closes it, and doesn't reach what's behind" {
  set_time_limit(5m)
  tab = open_game()
  behind = tab.bounding_box(each(sea_canvas, "Timeline", "Next month", css("#hold-rib")))
  expect_one_click(tab, :chooser, behind.x + 30.0, behind.y + behind.height / 2.0)
}

test "a double click takes back one piece, but counts twice on Undo and Next month" {
  set_time_limit(120s)
  tab = open_game()
  build_chain(tab)
  tab.click("Revise")
  tab.double_click("Take back the skull at Marrowgate in month 0")
  expect tally(tab) == "5 pieces · par 6"
  expect listed(tab)[..4] == ["Marrowgate", "Rock month 0", "Log month 0", "Lantern Quay"]
  tab.click("Undo")
  expect tally(tab) == "6 pieces · par 6"
  tab.double_click("Undo")
  tab.double_click("Next month")
  expect tally(tab) == "4 pieces · par 6" and month(tab) == "Month 2"
}

test "a double click in a dialog or on a card drops nothing, but one on the floor drops two" {
  set_time_limit(120s)
  tab = open_game()
  build_chain(tab)
  for _ in 0..4 { tab.click("Undo") }
  tab.click(css("#crossing"))
  tab.double_click(css("#cross-first_fall"))
  expect tally(tab) == "2 pieces · par 6"
  for _ in 0..4 { tab.click("Redo") }
  expect finish(tab) == "Wins in month 43"
  tab.click("Start over")
  tab.double_click("Clear the floor")
  expect tally(tab) == "0 pieces · par 6"
  go_to(tab, 28)
  tab.double_click("Go back 6 months")
  expect month(tab) == "Month 22" and tally(tab) == "0 pieces · par 6"
  tab.click(css("#hold-rib"))
  aim(tab, 445, 320)
  tab.double_click(sea_canvas)
  expect cargo(tab) == "Rib ×2, Skull ×2, Log ×3, Rock ×2"
}
