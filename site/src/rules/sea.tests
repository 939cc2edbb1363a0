const plain = Chart {
  width: 1000,
  height: 600,
  whale: Point(100, 300),
  canyon: Point(700, 300),
  cargo: [(:rib, 9), (:skull, 1), (:log, 9), (:rock, 9)],
}

test "a piece joins the nearest town within 110 meters, and otherwise founds one" {
  var sea = Sea(plain)
  expect sea.lay(:rib, Point(210, 300)) == whalefall
  expect sea.lay(:rib, Point(211, 300)) == 2
  expect sea.lay(:log, Point(160, 300)) == 2
  expect sea.towns == [plain.canyon, plain.whale, Point(211, 300)]
  expect sea.cargo_left(:rib) == 7
}

test "each place where a piece can't go has its own refusal" {
  pool = [Point(300, 0), Point(400, 0), Point(400, 100), Point(300, 100)]
  var sea = Sea(Chart { ..plain, shores: [pool] })
  expect sea.lay(:rib, Point(350, 50)) fails Refusal.in_brine
  expect sea.lay(:rib, Point(650, 300)) fails Refusal.at_canyon
  expect sea.lay(:rib, Point(800, 50)) fails Refusal.off_chart
  _ = sea.lay(:skull, plain.whale)
  expect sea.lay(:skull, Point(400, 400)) fails Refusal.none_left
  for _ in 0..3 { _ = sea.lay(:rock, plain.whale) }
  expect sea.lay(:rock, plain.whale) fails Refusal.town_full
}
