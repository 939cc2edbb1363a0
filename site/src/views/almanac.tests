import test_tabs { BrowserTab, css, role, wait }
import ../helpers { build_chain, color, go_to, lay, open_game, play_to_the_end }

with test_tabs

// In Marrowgate, worms eat 6 portions of the skull before the crabs land in month 13. The other 38
// last until month 23, when the crabs start on the 12 of wood that the clams have left.
test "the family tree grows as it's watched, and traces a colony back to the whale" {
  set_time_limit(120s)
  tab = open_game()
  build_chain(tab)
  tab.click("Family tree")
  play_to_the_end(tab)
  expect tab.texts(css(".colony")) == [
    "Whalefall worms 0–20",
    "Marrowgate worms 10–23",
    "Lantern Quay worms 20–34",
    "Canyon worms 31–now",
    "Whalefall crabs 0–20",
    "Marrowgate crabs 13–26",
    "Lantern Quay crabs 26–39",
    "Canyon crabs 39–now",
    "Whalefall clams 0–20",
    "Marrowgate clams 14–26",
    "Lantern Quay clams 28–38",
    "Canyon clams 43–now",
  ]
  expect tab.texts(css("[aria-level='3'] .name"))
    == ["worms", "crabs", "clams"].map(name => "Lantern Quay {name}")

  tab.click(css(".name", text: "Lantern Quay worms"))
  expect tab.texts(css(".biography")) == [
    "Its larvae left Marrowgate in month 15, and settled in month 20. It had its last meal in month 34.",
  ]

  // The worms' thread from the whale peaks here, and the clams' dips there.
  wait(250ms)
  expect color(tab, 307, 262).a == 255 and color(tab, 307, 345).a < 255
}

test "going back to before a chosen colony was born lets go of it" {
  set_time_limit(120s)
  tab = open_game()
  lay(tab, ["rib"], 445, 320)
  tab.click("Family tree")
  tab.click("Play")
  wait(8s)
  tab.click(css(".name", text: "Marrowgate worms"))
  tab.click("Undo")
  wait(500ms)
  expect tab.count(css(".colony")) == 3
  expect tab.is_visible("Choose a colony to trace its line back to the whale.")
}

test "the table of towns has each one's residents and food" {
  set_time_limit(120s)
  tab = open_game()
  lay(tab, ["skull", "log"], 445, 320)
  tab.click("Family tree")
  tab.click(role(:tab, "Towns"))
  tab.click("Play")
  wait(9.5s)
  expect tab.is_visible("Month 12")
  expect tab.texts(css("tbody tr"))
    == ["Whalefall worms, crabs, clams 32 8", "Marrowgate worms 40 20", "The Canyon nobody 0 0"]
}

test "a branch that's been closed stays closed as the tree grows" {
  set_time_limit(120s)
  tab = open_game()
  lay(tab, ["rib", "log"], 445, 320)
  tab.click("Family tree")
  tab.click("Play")
  wait(8s)
  tab.click(css(".name", text: "Whalefall worms"))
  tab.press("left")
  wait(4s)
  expect tab.texts(css(".name"))
    == ["Whalefall worms", "Whalefall crabs", "Whalefall clams", "Marrowgate clams"]
}

fn topic_on_show(tab: BrowserTab) -> Text {
  tab.texts(css(".almanac [aria-selected=true]")).join("")
}

test "the family tree is on show under Colonies and Towns, but not under Plan" {
  set_time_limit(120s)
  tab = open_game()
  build_chain(tab)
  go_to(tab, 43)
  tab.click("Revise")
  expect topic_on_show(tab) == "Plan" and tab.attribute("Family tree", "aria-pressed") == "false"
  tab.click("See the family tree")
  expect topic_on_show(tab) == "Colonies" and not tab.is_visible("See the family tree")
  tab.click(role(:tab, "Towns"))
  expect topic_on_show(tab) == "Towns" and tab.attribute("Family tree", "aria-pressed") == "true"
  for (key, shown) in [("f", ""), ("f", "Colonies"), ("e", "Plan"), ("e", "")] {
    tab.press(key)
    expect topic_on_show(tab) == shown
  }
}
