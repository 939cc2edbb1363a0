import ./rules/chapters { Chapter }
import ./rules/games
import ./rules/point { Point }

expect Set.of(List.filled_by(145, town => town_name(town))).size == 145

test "a town's sign counts its bone and its wood apart" {
  var sea = Sea(Chapter.first_fall.chart())
  town = sea.lay(:rock, Point(450, 300))
  expect town_name(town) == "Marrowgate" and provisions(sea, town) == "no food"
  sea.advance()
  expect provisions(sea, whalefall) == "76 bone · 19 wood"
}

expect current(Chapter.first_fall.chart(), 3) == "Still water"
expect current(Chapter.timber_ship.chart(), 3) == "Current runs northwest"
expect current(Chapter.turning_tide.chart(), 11) == "Current runs north, and turns in 1 month"
expect current(Chapter.turning_tide.chart(), 12) == "Current runs south, and turns in 12 months"

test "a loss is put down to what became of the last of the species" (chapter: Chapter, seed: u32) {
  history = games.play(chapter, seed)
  (before, end) = (history[history.size - 2], history[history.size - 1])
  :lost(species) = end.outcome() else return
  had_home = List
    .filled_by(before.towns.size, town => before.family.residents(town))
    .any(residents => residents.has(species))
  expect cause_of_loss(end.family, species)
    == if had_home {
      "Their last colony ran out of food."
    } else {
      "Their larvae found no new home in time."
    }
}
