import json
import test_tabs { BrowserTab, css, wait }
import ./helpers { open_game }
import ./rules/games { solved }
import ./rules/point { Point }
import ./rules/progress { Progress }
import ./rules/voyage { Voyage }

with test_tabs

// Each scene has a part of the page whose buttons are tried. None of those is meant to count twice.
table Scene   | buttons: Str {
  chooser     | "dialog button"
  field_guide | "dialog header button"
  question    | "dialog button"
  won         | ".ending button"
  lost        | ".ending button"
  plan        | ".almanac button"
  narrow_plan | ".plan li:first-child button"
  revision    | ".reviser button:not(.icon)"
  warning     | ".toast button"
}

// The next crossing has been won too, so its card has a button where this one's was. The two ribs
// are alike, and Open Water already has its luck.
fn saved_games(scene: Scene) -> Text {
  var ribs = Voyage(:first_fall)
  for _ in 0..2 { _ = ribs.lay(:rib, Point(450, 300)) }
  var progress = Progress {}
  progress.keep(Voyage(:open_water, 7))
  progress.keep(solved(:brine_lake).in_month(99))
  progress.keep(match scene {
    :won => solved(:first_fall).in_month(99)
    :lost => ribs.in_month(99)
    else => ribs
  })

  json.encode(progress)
}

fn set_up(tab: BrowserTab, scene: Scene, save: Str) {
  tab.resize(if scene == :narrow_plan { 500 } else { 1280 }, 800)
  helpers.load_text(tab, save)
  wait(500ms)
  match scene {
    :chooser => tab.click(css("#crossing"))
    :field_guide => tab.click("How to play")
    :question => tab.click("Start over")
    :won | :lost => {}
    :plan | :narrow_plan => tab.click("Revise")
    :revision => {
      for target in ["Revise", css("#month-0"), "A month later"] { tab.click(target) }
    }
    :warning => helpers.lay(tab, ["rib"], 1000, 280)
  }
}

// Points at a pixel of the window, and returns the target that has it.
fn point(tab: BrowserTab, x: F64, y: F64) -> Text {
  surface = css(if tab.count(css("dialog")) > 0 { "dialog" } else { "html" })
  box = tab.bounding_box(surface)
  tab.point_at(surface, x - box.x, y - box.y)
  surface
}

// What's saved and what's on show, once the pointer has clicked there and gone.
fn outcome(tab: BrowserTab, x: F64, y: F64, is_double: Bool) -> (Text?, Text) {
  surface = point(tab, x, y)
  if is_double {
    tab.double_click(surface)
  } else {
    tab.pointer_down()
    tab.pointer_up()
  }

  _ = point(tab, 1, 1)
  (tab.stored(:local, "progress"), tab.screen())
}

fn expect_one_click(tab: BrowserTab, scene: Scene, x: F64, y: F64) {
  save = saved_games(scene)
  set_up(tab, scene, save)
  single = outcome(tab, x, y, false)
  set_up(tab, scene, save)
  expect outcome(tab, x, y, true) == single
}

test "a double click on any button of a dialog, a card or a panel does just what one click does" {
  set_time_limit(5m)
  scene = each(Scene.all)
  tab = open_game()
  set_up(tab, scene, saved_games(scene))
  for box in tab.bounding_boxes(css(scene.buttons)) {
    expect_one_click(tab, scene, box.x + box.width / 2.0, box.y + box.height / 2.0)
  }
}

test "a double click beside a dialog closes it, and doesn't reach what's behind" {
  set_time_limit(5m)
  tab = open_game()
  behind = tab.bounding_box(each(helpers.sea_canvas, "Timeline", "Next month", css("#hold-rib")))
  expect_one_click(tab, :chooser, behind.x + 30.0, behind.y + behind.height / 2.0)
}
