// Steps that the page's tests share. Places are in meters, on the first crossing unless another is
// given.
import json
import test_tabs { BrowserTab, TestColor, css, open_tab, wait }
import ./rules/chapters { Chapter }
import ./rules/currents { Luck }
import ./rules/progress { Progress, Record }
import ./rules/voyage { Voyage }

pub const sea_canvas = css("#sea")
pub const full_cargo = "Rib ×4, Skull ×2, Log ×3, Rock ×2"

// Few frames make a long game quick to play.
pub fn open_game() -> BrowserTab {
  tab = open_tab("/")
  tab.set_frame_rate(4)
  wait(500ms)
  tab
}

// Opens the page on a save of this voyage, with no stars.
pub fn open_plan(voyage: Voyage) -> BrowserTab {
  tab = open_game()
  load(tab, voyage)
  tab
}

pub fn load(tab: BrowserTab, voyage: Voyage) {
  progress = Progress { current: voyage.chapter, records: [Record { logbook: voyage.logbook() }] }
  load_text(tab, json.encode(progress))
  wait(500ms)
}

// Opens the page again with this as its save. If it's heard, the page first takes it for another
// tab's.
pub fn load_text(tab: BrowserTab, save: Str, is_heard: Bool = true) {
  tab.store(:local, "progress", save, is_heard: is_heard)
  tab.reload()
}

pub fn saved_text(tab: BrowserTab) -> Text {
  tab.stored(:local, "progress") else panic("nothing is saved")
}

// The luck of the saved game of Open Water.
pub fn saved_luck(tab: BrowserTab) -> Luck? {
  progress = json.decode<Progress>(saved_text(tab))
  (progress.logbook(:open_water) else panic("it hasn't been opened")).luck
}

// The whole chart is centered in the canvas.
pub fn pixel(tab: BrowserTab, x: F64, y: F64, chapter: Chapter = :first_fall) -> (F64, F64) {
  box = tab.bounding_box(sea_canvas)
  (width, height) = (F64(chapter.floor().width), F64(chapter.floor().height))
  scale = min(box.width / width, box.height / height)
  (box.width / 2.0 + (x - width / 2.0) * scale, box.height / 2.0 + (y - height / 2.0) * scale)
}

pub fn aim(tab: BrowserTab, x: F64, y: F64, chapter: Chapter = :first_fall) {
  (across, down) = pixel(tab, x, y, chapter)
  tab.point_at(sea_canvas, across, down)
}

pub fn click_at(tab: BrowserTab, x: F64, y: F64, chapter: Chapter = :first_fall) {
  aim(tab, x, y, chapter)
  tab.pointer_down()
  tab.pointer_up()
}

pub fn lay(tab: BrowserTab, kinds: [Str], x: F64, y: F64, chapter: Chapter = :first_fall) {
  for kind in kinds {
    tab.click(css("#hold-{kind}"))
    click_at(tab, x, y, chapter)
  }
}

pub fn color(
  tab: BrowserTab,
  x: F64,
  y: F64,
  layer: Str = sea_canvas,
  chapter: Chapter = :first_fall,
) -> TestColor {
  (across, down) = pixel(tab, x, y, chapter)
  tab.color_at(layer, across, down)
}

pub fn cargo(tab: BrowserTab) -> Text { tab.texts(css(".cargo strong")).join(", ") }

pub fn crossing(tab: BrowserTab) -> Text { tab.texts(css("#crossing")).join("") }

pub fn month(tab: BrowserTab) -> Text { tab.texts(css(".month")).join("") }

pub fn tally(tab: BrowserTab) -> Text { tab.texts(css(".tally")).join("") }

pub fn current(tab: BrowserTab) -> Text { tab.texts(css(".current")).join("") }

const directions: List<Text> = [
  "north", "northeast", "east", "southeast", "south", "southwest", "west", "northwest",
]

// The direction that the floor names, in a month when the current has just turned.
pub fn new_direction(tab: BrowserTab) -> Text {
  line = current(tab)
  directions.first_where(it => line == "Current runs {it}, and turns in 12 months")
    else panic("the floor says {line}")
}

pub fn fates(tab: BrowserTab) -> List<Text> { tab.texts(css(".outlook p")) }

// What the three cards say if each species will arrive after these many months.
pub fn arrivals(months: [Int]) -> List<Text> { months.map(it => "Will arrive in {it} months") }

// The words at the end of the timeline.
pub fn finish(tab: BrowserTab) -> Text { tab.texts(css(".finish")).join("") }

// What the messages on show say, without their buttons.
pub fn messages(tab: BrowserTab) -> Text {
  tab.texts(css(".toast")).join(" ").replace(" OK", "").replace(" ×", "")
}

// Opens the chooser, and counts each crossing's stars there.
pub fn stars(tab: BrowserTab) -> List<Int> {
  tab.click(css("#crossing"))
  earned = Chapter.all.map(chapter => Int(tab.count(css("#cross-{chapter.name} .earned"))))
  tab.press("escape")
  earned
}

// The towns and pieces in the plan's panel.
pub fn listed(tab: BrowserTab) -> List<Text> { tab.texts(css(".plan h3, .plan li > span")) }

pub fn choose(tab: BrowserTab, chapter: Chapter) {
  tab.click(css("#crossing"))
  tab.click(css("#cross-{chapter.name}"))
}

pub fn clear_floor(tab: BrowserTab, button: Str = "Start over") {
  tab.click(button)
  tab.click("Clear the floor")
}

pub fn go_to(tab: BrowserTab, wanted: Int) { tab.type("Timeline", "{wanted}") }

pub fn step(tab: BrowserTab, months: Int) {
  for _ in 0..months { tab.click("Next month") }
}

// The worms then arrive in month 31, the crabs in 39 and the clams in 43.
pub fn build_chain(tab: BrowserTab) {
  for x in [445.0, 720.0] { lay(tab, ["skull", "rock", "log"], x, 320) }
}

pub fn play_to_the_end(tab: BrowserTab) {
  tab.click("Triple speed")
  tab.click("Play")
  wait(12s)
}
