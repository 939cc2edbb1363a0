// The currents of a game's first few years.
fn years(luck: Int, count: Size) -> List<Point> {
  List.filled_by(count, year => Currents.wandering(Luck(luck)).in_month(year * 12))
}

test "a wandering current turns every twelve months, and at no other time" (luck: Luck) {
  currents = Currents.wandering(luck)
  for month in 1..=240 {
    expect (currents.in_month(month) != currents.in_month(month - 1)) == (month % 12 == 0)
  }
}

test "it runs at 7 meters a month, or on a diagonal at 5 each way" (luck: Luck) {
  for current in years(luck, 20) {
    expect (current.x.abs(), current.y.abs()) is (7, 0) | (0, 7) | (5, 5)
  }
}

// Each of the 56 pairs should come 100 times, give or take 10.
test "each direction is as likely as the next, and so is each of the seven that can follow it" {
  year = each(1, 2, 5)
  var pairs = Map<(Point, Point), Int>()
  for luck in 0..5600 {
    currents = years(luck, year + 1)
    pairs.get_or_insert((currents[year - 1], currents[year]), 0) += 1
  }

  expect pairs.size == 8 * 7 and pairs.all((_, count) => 60 <= count <= 140)
}

test "no two of these games have the same currents, and none goes round in a cycle" {
  games = List.filled_by(200, luck => years(luck, 40))
  expect Set.of(games).size == games.size
  for game in games {
    for period in 1..=24 { expect game[period..] != game[..game.size - period] }
  }
}

// West, northwest, north, southeast, northeast and west. If these change, so do people's saved
// games.
expect years(2027, 6)
  == [Point(-7, 0), Point(-5, -5), Point(0, -7), Point(5, 5), Point(5, -5), Point(-7, 0)]
