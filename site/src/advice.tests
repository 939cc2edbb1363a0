import ./rules/chapters { Chapter }
import ./rules/chart { Chart }

test "the advice never asks for a piece when nothing of use is left" {
  var sea = Sea(Chart { ..Chapter.first_fall.chart(), cargo: [(:log, 2)] })
  _ = sea.lay(:log, Point(450, 300))
  expect next_step(Forecast(sea))
    == "Nothing is left for the worms. Undo some pieces, and try another way."
}

test "a colony that lands on a crumb, with nobody behind it, is its species' last hope" {
  var sea = Sea(Chapter.first_fall.chart())
  for _ in 0..27 { sea.advance() }
  for kind in [Kind.rib, Kind.rock] { _ = sea.lay(kind, Point(450, 300)) }
  sea.advance()
  expect next_step(Forecast(sea))
    == "The worms will starve before they can spawn. Give their town more food."
}

test "a preview names the residents of a town, or says why a piece can't go there" {
  sea = Sea(Chapter.brine_lake.chart())
  expect preview(sea, :rib, sea.chart.whale).detail == "Home to worms, crabs and clams"
  expect preview(sea, :rib, Point(700, 200)).heading == "Nothing can live in the brine."
}

expect outlook(:dies_out(9), 8) == "Will die out in 1 month"
  and outlook(:dies_out(9), 9) == "Died out"
