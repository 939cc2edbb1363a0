import ./rules/chapters { Chapter }
import ./rules/currents { Luck }
import ./rules/games { any_luck }
import ./rules/point { Point }

expect Set.of(List.filled_by(145, town => town_name(town))).size == 145

test "a town's sign counts its bone and its wood apart" {
  var sea = Sea(Chapter.first_fall.chart(any_luck))
  town = sea.lay(:rock, Point(450, 300))
  expect town_name(town) == "Marrowgate" and provisions(sea, town) == "no food"
  sea.advance()
  expect provisions(sea, whalefall) == "76 bone · 19 wood"
}

const late_rib = Drop { month: 43, kind: :rib, at: Point(450, 300) }

expect schedule(late_rib, 44) == "month 43" and schedule(late_rib, 43) == "month 43, too late"

expect current(Chapter.first_fall.chart(any_luck), 3) == "Still water"
expect current(Chapter.timber_ship.chart(any_luck), 3) == "Current runs northwest"

expect current(Chapter.turning_tide.chart(any_luck), 11)
  == "Current runs north, and turns in 1 month"

expect current(Chapter.turning_tide.chart(any_luck), 12)
  == "Current runs south, and turns in 12 months"

test "a wandering current is named for the way that it runs" (luck: Luck, month: u8) {
  chart = Chapter.open_water.chart(luck)
  flow = chart.current_in(month)
  north_or_south = if flow.y < 0 { "north" } else if flow.y > 0 { "south" } else { "" }
  east_or_west = if flow.x < 0 { "west" } else if flow.x > 0 { "east" } else { "" }
  wait = if month % 12 == 11 { "1 month" } else { "{12 - month % 12} months" }
  expect current(chart, month) == "Current runs {north_or_south}{east_or_west}, and turns in {wait}"
}

test "a loss is put down to what became of the last of the species" (
  chapter: Chapter,
  seed: u32,
  luck: Luck?,
) {
  history = games.play(chapter, seed, luck)
  (before, end) = (history[history.size - 2], history[history.size - 1])
  :lost(species) = end.outcome() else return
  had_home = List
    .filled_by(before.towns.size, town => before.family.residents(town))
    .any(residents => residents.has(species))
  expect cause_of_loss(end.family, species)
    == if had_home {
      "Their last colony ran out of food."
    } else {
      "Their larvae found no new home in time."
    }
}

// The crabs land in month 18, and the worms finish the rib before their first turn to eat.
test "a colony that never got a meal isn't said to have had a last one" {
  var sea = Sea(Chapter.first_fall.chart(any_luck))
  _ = sea.lay(:rib, Point(450, 300))
  for _ in 0..17 { sea.advance() }
  _ = sea.lay(:rock, Point(450, 300))
  for _ in 0..2 { sea.advance() }
  expect colony_name(sea.family.colonies[4]) == "Marrowgate crabs"
  expect biography(sea.family, 4)
    == "Its larvae left Whalefall in month 9, and settled in month 18. It starved before its first meal."
}

// The later the rock comes, the less there is for the crabs.
test "each dead colony's biography ends with the last meal that it was seen to eat" {
  var sea = Sea(Chapter.first_fall.chart(any_luck))
  _ = sea.lay(each(Kind.rib, Kind.skull, Kind.log), Point(450, 300))
  rock_month = each(0..28)
  var last_meals = Map<Int, Size>()
  for month in 0..60 {
    if month == rock_month { _ = sea.lay(:rock, Point(450, 300)) }
    before = copy sea
    sea.advance()
    for number, colony in before.family.colonies {
      has_less = provisions(sea, colony.town) != provisions(before, colony.town)
      if has_less and sea.family.colonies[number].is_alive_in(sea.month()) {
        last_meals[number] = sea.month()
      }
    }
  }

  for number in 0..sea.family.colonies.size {
    ending = last_meals.get(number).map(month => "It had its last meal in month {month}.")
    expect biography(sea.family, number).ends_with(ending else "It starved before its first meal.")
  }
}
