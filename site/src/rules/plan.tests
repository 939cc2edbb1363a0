import ./chapters { Chapter }

const first = Point(450, 300)
const second = Point(730, 300)

fn first_fall() -> Plan { Plan(Chapter.first_fall.chart()) }

test "drops land by their months, and then in the order in which they were given them" {
  var plan = first_fall()
  for (kind, month) in [(Kind.rib, 9), (Kind.log, 0), (Kind.rock, 9), (Kind.skull, 0)] {
    _ = plan.add(kind, first, month)
  }

  expect plan.drops.map(drop => drop.kind) == [:log, :skull, :rib, :rock]
  expect plan.add(:rib, first, -1) fails Refusal.before_the_start
}

test "a piece joins a town that's only planned, and starts it in the same place" {
  var plan = first_fall()
  _ = plan.add(:log, first, 10)
  expect plan.add(:rock, Point(560, 300), 0).at == first
  expect plan.add(:rock, Point(561, 300), 0).at == Point(561, 300)
}

test "the older town is the one whose first piece lands first" {
  var plan = first_fall()
  _ = plan.add(:log, first, 10)
  _ = plan.add(:log, second, 5)
  expect (plan.town_at(second), plan.town_at(first)) == (2, 3)
}

// The ticket's case 6.
test "planned pieces are out of the cargo, and take up their town's places" {
  var plan = first_fall()
  for kind in List.filled(4, Kind.rib) + List.filled(3, Kind.log) { _ = plan.add(kind, first, 10) }
  expect plan.add(:skull, first, 0) fails Refusal.town_full
  expect plan.add(:rib, Point(700, 300), 0) fails Refusal.none_left
  expect plan.drops.size == 7
}
