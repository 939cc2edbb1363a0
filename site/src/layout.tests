// The page at each size, most of all on a phone's touch screen.
import test_tabs { BoundingBox, BrowserTab, css, open_blank_tab, wait }
import ./helpers { sea_canvas }
import ./rules/chapters { Chapter, old_currents }
import ./rules/games { any_luck, solved }
import ./rules/larder { Kind }
import ./rules/point { Point }
import ./rules/voyage { Voyage }
import ./viewport { narrow_frame }

with test_tabs

fn open_phone(width: Int, height: Int) -> BrowserTab {
  tab = open_blank_tab()
  tab.add_touch_screen()
  tab.resize(width, height)
  tab.visit("/")
  tab.set_frame_rate(4)
  wait(500ms)
  tab
}

fn is_inside(box: BoundingBox, frame: BoundingBox) -> Bool {
  frame.x <= box.x + 0.5
    and frame.y <= box.y + 0.5
    and box.x + box.width <= frame.x + frame.width + 0.5
    and box.y + box.height <= frame.y + frame.height + 0.5
}

test "on a small phone on its side, the chain can be dropped by touch, and its card can be used" {
  set_time_limit(120s)
  (width, height, least) = each((568, 320, 160.0), (667, 375, 188.0), (740, 360, 180.0))
  tab = open_phone(width, height)
  expect tab.bounding_box(sea_canvas).height >= least
  if tab.is_enabled("Show all") { tab.tap("Show all") }
  for x in [445.0, 720.0] {
    for kind in ["skull", "rock", "log"] {
      tab.tap(css("#hold-{kind}"))
      (across, down) = helpers.pixel(tab, x, 320)
      tab.finger_down(sea_canvas, across, down)
      tab.finger_up()
    }
  }

  helpers.go_to(tab, 43)
  expect tab.has_text(css(".ending p"), "You used 6 pieces, and par is 6.")
  for part in tab.bounding_boxes(css(".ending p, .ending button")) {
    expect is_inside(part, tab.bounding_box(sea_canvas))
  }

  for target in ["Play again", "Cancel", "See the family tree", "Close the panel"] {
    tab.tap(target)
  }

  tab.tap("On to The Brine Lake")
  expect helpers.tally(tab) == "0 pieces · par 10"
}

// Three small phones, the narrowest screen that shows the whole floor, and two larger ones.
const sideways = [(568, 320), (600, 320), (667, 375), (740, 360), (720, 540), (932, 430)]

// The floor has half of the screen each way, and every control and line of text is whole and clear.
fn expect_playable(tab: BrowserTab, width: Int, height: Int) {
  screen = BoundingBox { x: 0, y: 0, width: F64(width), height: F64(height) }
  floor = tab.bounding_box(sea_canvas)
  expect is_inside(floor, screen)
  expect floor.width >= screen.width / 2.0 and floor.height >= screen.height / 2.0
  for words in tab.bounding_boxes(css(".stage p, .stage button")) { expect is_inside(words, floor) }

  // The panel scrolls, and the timeline's marks lie on its slider.
  parts = tab.bounding_boxes(css(".game :is(button, input, p, h2):not(.almanac *, .mark)"))
  expect_clear(parts, width, height)
  expect not tab.overflows_horizontally(css("html, .game p, .cargo button"))
}

fn expect_clear(parts: [BoundingBox], width: Int, height: Int) {
  for i, part in parts {
    expect is_inside(part, BoundingBox { x: 0, y: 0, width: F64(width), height: F64(height) })
    expect (width, parts[..i].filter(other => shrunk(other).overlaps(part))) == (width, [])
  }
}

// Neighbors may share an edge.
fn shrunk(box: BoundingBox) -> BoundingBox {
  BoundingBox { x: box.x + 0.5, y: box.y + 0.5, width: box.width - 1.0, height: box.height - 1.0 }
}

// Where the whale is in a new game. Under 600 pixels, the view starts close in at the western edge.
fn whale_box(tab: BrowserTab, chapter: Chapter) -> BoundingBox {
  (floor, chart) = (tab.bounding_box(sea_canvas), chapter.floor())
  var scale = min(floor.width / F64(chart.width), floor.height / F64(chart.height))
  var middle = helpers.pixel(tab, F64(chart.whale.x), F64(chart.whale.y), chapter)
  if floor.width < 600.0 {
    scale *= F64(chart.width) / 640.0
    middle = (F64(chart.whale.x) * scale, floor.height / 2.0)
  }

  // The skull shows that it's really there.
  skull = tab.color_at(sea_canvas, middle.0 + 68.0 * scale, middle.1 - 18.0 * scale)
  expect skull.a > 200 and skull.r > 150
  BoundingBox {
    x: floor.x + middle.0 - 145.0 * scale,
    y: floor.y + middle.1 - 65.0 * scale,
    width: 280.0 * scale,
    height: 120.0 * scale,
  }
}

test "on any phone on its side, each new game can be played, and nothing covers its whale" {
  set_time_limit(120s)
  (width, height) = each(sideways)
  tab = open_phone(width, height)
  new_games = Chapter.all.map(chapter => Voyage(chapter, any_luck))
  for voyage in new_games + [Voyage(:open_water, old_currents)] {
    helpers.load(tab, voyage)
    expect_playable(tab, width, height)
    whale = whale_box(tab, voyage.chapter)
    expect is_inside(whale, tab.bounding_box(sea_canvas)) and tab.is_visible(css(".next-step"))
    for words in tab.bounding_boxes(css(".stage p, .stage button")) {
      expect not words.overlaps(whale)
    }
  }
}

test "on any phone on its side, a loss, a win and a revision all fit" {
  set_time_limit(120s)
  (width, height) = each(sideways)
  tab = open_phone(width, height)

  // This win has the longest button, and these revisions say the most.
  var late = solved(:timber_ship, any_luck).in_month(30)
  _ = late.lay(:rib, Point(700, 210))
  for voyage in [Voyage(:turning_tide, any_luck), late.revised(:change_month(9, 100))] {
    helpers.load(tab, voyage.in_month(999))
    expect tab.count(css(".ending")) == 1
    expect_playable(tab, width, height)
  }

  tab.tap("Revise")
  for steps in [[css("#month-9"), "A month later"], [css("#move-9"), sea_canvas]] {
    for target in steps { tab.tap(target) }
    expect_playable(tab, width, height)
    tab.tap("Cancel")
  }
}

// A game of Open Water that's still under way in month 100.
fn long_game() -> Voyage {
  var voyage = Voyage(:open_water, 7)
  for i, (x, y) in [(430, 400), (670, 400), (910, 400), (910, 640), (670, 640), (430, 640)] {
    voyage = voyage.in_month(20 * i)
    for kind in [Kind.skull, Kind.rib, Kind.log, Kind.rock] { _ = voyage.lay(kind, Point(x, y)) }
  }

  voyage
}

test "on a narrow phone, the month can be read whole, and overlaps no button" {
  set_time_limit(120s)
  tab = open_phone(each(320, 360, 375, 390), 700)
  for (voyage, month) in [(Voyage(:first_fall, any_luck), 12), (long_game(), 100)] {
    helpers.load(tab, voyage.in_month(month))
    expect helpers.month(tab) == "Month {month}" and not tab.overflows_horizontally(css(".month"))
    words = shrunk(tab.bounding_box(css(".month")))
    expect not tab.bounding_boxes(css(".top-bar button")).any(button => button.overlaps(words))
  }
}

test "at every width, each part of the top bar is whole and clear of the others" {
  set_time_limit(5m)
  (is_touched, height) = each((true, 700), (true, 320), (false, 700))
  tab = if is_touched { open_phone(320, height) } else { helpers.open_game() }
  helpers.load(tab, long_game().in_month(100))
  for width in 320..=1200 {
    if width > 420 and width % 16 > 1 { continue }  // A style changes just after a whole rem.
    tab.resize(width, height)
    expect (width, tab.overflows_horizontally(css(".top-bar, .top-bar p"))) == (width, false)
    expect_clear(tab.bounding_boxes(css(".top-bar :is(button, p, h1)")), width, height)
  }
}

// A phone shows 640 meters, from the western edge, so the tap is 100 meters east of the whale.
test "on a phone everything fits, and the view starts at the whale" {
  set_time_limit(120s)
  tab = helpers.open_game()
  tab.resize(360, 720)
  wait(500ms)
  expect not tab.overflows_horizontally(css("html"))
  tab.finger_down(sea_canvas, 152, tab.bounding_box(sea_canvas).height / 2.0 + 22.0)
  tab.finger_up()
  tab.click("Family tree")
  tab.click("Towns")
  expect tab.texts(css("tbody tr"))[0] == "Whalefall worms, crabs, clams 124 20"
}

test "a low window stacks the cards, and hides the title unless it's wide, as a touch screen does" {
  set_time_limit(120s)
  (is_touched, width, height, has_title, is_stacked) = each(
    (false, 1000, 512, false, true),
    (false, 1000, 513, true, false),
    (false, 1000, 600, true, false),
    (false, 1280, 512, true, true),
    (true, 1000, 600, false, false),
  )
  tab = if is_touched { open_phone(width, height) } else { helpers.open_game() }
  tab.resize(width, height)
  cards = tab.bounding_boxes(css(".outlook li"))
  (columns, rows) = (Set.of(cards.map(it => "{it.x}")).size, Set.of(cards.map(it => "{it.y}")).size)
  expect tab.is_visible(css("h1")) == has_title
  expect (columns, rows) == if is_stacked { (1, 3) } else { (3, 1) }
}

const main_sheet: Str = embed "../style.css"
const view_files = embed "views/"

// The query that style.css gives for a layout.
fn query_for(layout: Str) -> Str {
  (main_sheet.cut_text("\n   {layout} = ").1 else panic("{layout} isn't listed")).cut('\n').0
}

test "every media query is made of the layouts that it names, as style.css spells them" {
  view_sheets = view_files.filter(it => it.0.ends_with(".css")).map(it => it.1.utf8_lossy())
  parts = (main_sheet + view_sheets.join("")).split_text("@media ").list()
  expect parts.size > 1
  for i in 1..parts.size {
    label = parts[i - 1].split_text("/* Layout: ").list().last()?.strip_suffix(" */\n")
    alternatives = (label else panic("a query names no layout")).split_text(", ").list()
    meant = alternatives.map(it => it.split_text(" and ").list().map(query_for).join(" and "))
    expect parts[i].cut('{').0.words().list().join(" ") == meant.join(", ")
  }
}

test "the close-in layout starts at the width where the view does" {
  expect query_for("close-in") == "(width < {narrow_frame.to_fixed(0)}px)"
}
