import ./games { any_luck, solved }
import ./point { Point }

// First Fall's solution has six pieces, and wins in month 43. These ribs are out of everyone's way.
fn won_with_ribs(months: [Int]) -> Voyage {
  var voyage = solved(:first_fall, any_luck)
  for month in months {
    voyage = voyage.in_month(month)
    _ = voyage.lay(:rib, Point(900, 550))
  }

  voyage.in_month(43)
}

test "only a win earns stars, and nothing takes them away" {
  var progress = Progress {}
  progress.keep(solved(:first_fall, any_luck).in_month(42))
  expect progress.stars(:first_fall) == 0
  progress.keep(won_with_ribs([42, 42]))
  progress.keep(won_with_ribs([42, 42, 42]))
  progress.keep(Voyage(:first_fall, any_luck).in_month(28))
  expect progress.stars(:first_fall) == 2 and progress.stars(:abyss) == 0
  progress.keep(won_with_ribs([]))
  expect progress.stars(:first_fall) == 3
}

test "a piece that's too late to land isn't in the best score" {
  var progress = Progress {}
  progress.keep(won_with_ribs([42, 43, 43]))
  expect progress.best(:first_fall) == 7
}

test "a crossing that was never opened has no record, and one that lost its game keeps its stars" {
  progress = Progress { records: [Record.without_game(:abyss, 15)] }
  expect progress.record(:first_fall) is none and progress.logbook(:first_fall) is none
  expect progress.logbook(:abyss) is none and progress.stars(:abyss) == 3
}
