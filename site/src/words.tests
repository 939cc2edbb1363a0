import ./rules/chapters { Chapter }
import ./rules/point { Point }

expect Set.of(List.filled_by(145, town => town_name(town))).size == 145

test "a town's sign counts its bone and its wood apart" {
  var sea = Sea(Chapter.first_fall.chart())
  town = sea.lay(:rock, Point(450, 300))
  expect town_name(town) == "Marrowgate" and provisions(sea, town) == "no food"
  sea.advance()
  expect provisions(sea, whalefall) == "76 bone · 19 wood"
}
