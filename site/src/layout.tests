// The page on a phone's touch screen.
import test_tabs { BoundingBox, BrowserTab, css, open_blank_tab, wait }
import ./helpers { sea_canvas }

with test_tabs

fn open_phone(width: Int, height: Int) -> BrowserTab {
  tab = open_blank_tab()
  tab.add_touch_screen()
  tab.resize(width, height)
  tab.visit("/")
  tab.set_frame_rate(4)
  wait(500ms)
  tab
}

fn is_inside(box: BoundingBox, frame: BoundingBox) -> Bool {
  frame.x <= box.x + 0.5
    and frame.y <= box.y + 0.5
    and box.x + box.width <= frame.x + frame.width + 0.5
    and box.y + box.height <= frame.y + frame.height + 0.5
}

// The ticket's case 5.
test "on a small phone on its side, the chain can be dropped by touch, and its card can be used" {
  set_time_limit(120s)
  (width, height, least) = each((568, 320, 160.0), (667, 375, 188.0), (740, 360, 180.0))
  tab = open_phone(width, height)
  expect tab.bounding_box(sea_canvas).height >= least
  if tab.is_enabled("Show all") { tab.tap("Show all") }
  for x in [445.0, 720.0] {
    for kind in ["skull", "rock", "log"] {
      tab.tap(css("#hold-{kind}"))
      (across, down) = helpers.pixel(tab, x, 320)
      tab.finger_down(sea_canvas, across, down)
      tab.finger_up()
    }
  }

  helpers.go_to(tab, 43)
  expect tab.has_text(css(".ending p"), "You used 6 pieces, and par is 6.")
  for part in tab.bounding_boxes(css(".ending p, .ending button")) {
    expect is_inside(part, tab.bounding_box(sea_canvas))
  }

  for target in ["Play again", "Cancel", "See the family tree", "Close the panel"] {
    tab.tap(target)
  }

  tab.tap("On to The Brine Lake")
  expect helpers.tally(tab) == "0 pieces · par 10"
}
