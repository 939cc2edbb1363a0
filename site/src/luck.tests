// Open Water's luck and every crossing's currents, as the player meets them on the page.
import test_tabs { BrowserTab, css }
import ./helpers {
  choose, clear_floor, current, fates, go_to, lay, new_direction, open_game, saved_luck, step,
}

with test_tabs

// Goes to each of the first three years, which no crossing is lost before, and then to month 0.
fn first_directions(tab: BrowserTab) -> List<Text> {
  var seen = List<Text>()
  for month in [24, 12, 0] {
    go_to(tab, month)
    seen.insert(0, new_direction(tab))
  }

  seen
}

test "Open Water's current holds for twelve months, and then takes another direction" {
  set_time_limit(120s)
  tab = open_game()
  choose(tab, :open_water)
  expect tab.texts(css(".story")) == ["A wide plain, a full hold, and a current that wanders."]
  first = new_direction(tab)
  step(tab, 11)
  expect current(tab) == "Current runs {first}, and turns in 1 month"
  step(tab, 1)
  second = new_direction(tab)
  go_to(tab, 24)
  expect first != second and second != new_direction(tab)
}

test "all eight directions come up when Open Water is started over 200 times" {
  set_time_limit(10m)
  tab = open_game()
  choose(tab, :open_water)
  var seen = Set<Text>()
  for _ in 0..200 {
    clear_floor(tab)
    seen.add(new_direction(tab))
  }

  expect seen.size == 8
}

test "the other crossings' currents are the same however often they're started over" {
  set_time_limit(120s)
  tab = open_game()
  choose(tab, :turning_tide)
  for _ in 0..3 {
    expect first_directions(tab) == ["north", "south", "north"]
    clear_floor(tab)
  }

  choose(tab, :abyss)
  for _ in 0..3 {
    expect first_directions(tab) == ["southeast", "west", "north"]
    clear_floor(tab)
  }
}

test "a game keeps its luck through Undo, Redo, a reload and a visit to another crossing" {
  set_time_limit(120s)
  tab = open_game()
  choose(tab, :open_water)
  luck = saved_luck(tab)
  expect luck is not none
  currents = first_directions(tab)
  lay(tab, ["skull", "log"], 490, 400, chapter: :open_water)
  cards = fates(tab)
  tab.click("Undo")
  tab.reload()
  tab.click("Redo")
  choose(tab, :abyss)
  choose(tab, :open_water)
  tab.click("Start over")
  tab.press("escape")
  expect first_directions(tab) == currents and fates(tab) == cards
  expect saved_luck(tab) == luck
}

// Nothing is dropped, so only the luck tells one game from the next.
test "two tabs share a game's luck, and trying again in one gives both new luck" {
  set_time_limit(120s)
  (one, other) = (open_game(), open_game())
  choose(one, :open_water)
  luck = saved_luck(one)
  choose(other, :open_water)
  expect saved_luck(other) == luck and first_directions(other) == first_directions(one)
  go_to(one, 28)
  clear_floor(one, "Try again")
  second_luck = saved_luck(one)
  clear_floor(other)
  third_luck = saved_luck(other)
  expect Set.of([luck, second_luck, third_luck, none]).size == 4
  expect first_directions(one) == first_directions(other) and saved_luck(one) == third_luck
}
