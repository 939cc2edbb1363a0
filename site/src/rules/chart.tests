const plain = Chart {
  width: 1000,
  height: 600,
  whale: Point(100, 300),
  canyon: Point(900, 300),
  cargo: [],
}

test "an island in a pool is firm ground, and a pool's corners are rounded off" {
  pool = shore([(200, 100), (600, 100), (600, 500), (200, 500)])
  island = shore([(350, 250), (450, 250), (450, 350), (350, 350)])
  chart = Chart { ..plain, shores: [pool, island] }
  expect chart.is_brine(Point(210, 300)) and chart.is_brine(Point(590, 300))
  expect not chart.is_brine(Point(190, 300)) and not chart.is_brine(Point(610, 300))
  expect not chart.is_brine(Point(400, 300))
  expect not chart.is_brine(Point(210, 110))
}

test "the currents take turns, a year at a time" {
  chart = Chart { ..plain, currents: :in_turn([Point(1, 0), Point(2, 0)]) }
  months: List<Size> = [0, 11, 12, 23, 24]
  expect months.map(month => chart.current_in(month).x) == [1, 1, 2, 2, 1]
}

expect plain.has_floor(Point(850, 600)) and not plain.has_floor(Point(851, 300))
