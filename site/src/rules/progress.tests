import ./point { Point }
import ./voyage { Move }

fn with_pieces(count: Size) -> Logbook {
  Logbook { moves: List.filled(count, Move { month: 0, kind: :rib, at: Point(0, 0) }) }
}

test "only a win earns stars, and nothing takes them away" {
  var progress = Progress {}
  progress.keep(with_pieces(2), false)
  expect progress.stars(:first_fall) == 0
  progress.keep(with_pieces(8), true)
  progress.keep(with_pieces(9), true)
  progress.keep(with_pieces(0), false)
  expect progress.stars(:first_fall) == 2 and progress.stars(:abyss) == 0
  progress.keep(with_pieces(6), true)
  expect progress.stars(:first_fall) == 3
}
