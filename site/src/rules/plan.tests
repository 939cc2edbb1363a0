import ./chapters { Chapter }
import ./games { any_luck }

const first = Point(450, 300)
const second = Point(730, 300)

fn first_fall() -> Plan { Plan(Chapter.first_fall.chart(any_luck)) }

test "drops land by their months, and then in the order in which they were given them" {
  var plan = first_fall()
  for (kind, month) in [(Kind.rib, 9), (Kind.log, 0), (Kind.rock, 9), (Kind.skull, 0)] {
    _ = plan.add(kind, first, month)
  }

  expect plan.drops.map(drop => drop.kind) == [:log, :skull, :rib, :rock]
  expect plan.add(:rib, first, -1) fails Refusal.before_the_start
}

test "a piece joins a town that's only planned, and starts it in the same place" {
  var plan = first_fall()
  _ = plan.add(:log, first, 10)
  expect plan.add(:rock, Point(560, 300), 0).at == first
  expect plan.add(:rock, Point(561, 300), 0).at == Point(561, 300)
}

test "the older town is the one whose first piece lands first" {
  var plan = first_fall()
  _ = plan.add(:log, first, 10)
  _ = plan.add(:log, second, 5)
  expect (plan.town_at(second), plan.town_at(first)) == (2, 3)
}

test "planned pieces are out of the cargo, and take up their town's places" {
  var plan = first_fall()
  for kind in List.filled(4, Kind.rib) + List.filled(3, Kind.log) { _ = plan.add(kind, first, 10) }
  expect plan.add(:skull, first, 0) fails Refusal.town_full
  expect plan.add(:rib, Point(700, 300), 0) fails Refusal.none_left
  expect plan.drops.size == 7
}

test "a town stays put while it has any piece, and goes with its last" {
  var plan = first_fall()
  _ = plan.add(:skull, first, 0)
  _ = plan.add(:log, Point(500, 300), 0)
  plan.take_back(0)
  expect plan.layout.cargo_left(:skull) == 2 and plan.layout.towns[2..] == [first]
  plan.change_month(0, 10)
  expect plan.add(:rock, Point(540, 300), 0).at == first and plan.layout.towns[2..] == [first]
  for _ in 0..2 { plan.take_back(0) }
  expect plan == first_fall()
  expect plan.take_back(0) fails Refusal.not_the_players
}

test "a piece that's given a month lands last in it, and one that's moved keeps its turn" {
  var plan = first_fall()
  for (kind, month) in [(Kind.rib, 0), (Kind.log, 5), (Kind.rock, 5)] {
    _ = plan.add(kind, first, month)
  }

  plan.change_month(0, 5)
  plan.move_piece(0, second)
  expect plan.drops.map(drop => (drop.kind, drop.month, drop.at))
    == [(:log, 5, second), (:rock, 5, first), (:rib, 5, first)]
  expect plan.change_month(0, 5) fails Refusal.no_change
  expect plan.change_month(0, -1) fails Refusal.before_the_start
}

test "a piece is moved under the rules for a drop, but is never in its own way" {
  var plan = first_fall()
  for kind in List.filled(4, Kind.rib) + List.filled(3, Kind.log) { _ = plan.add(kind, first, 0) }
  _ = plan.add(:skull, second, 9)
  expect plan.move_piece(7, Point(500, 300)) fails Refusal.town_full
  expect plan.move_piece(7, Point(900, 280)) fails Refusal.at_canyon
  expect plan.move_piece(7, Point(700, -1)) fails Refusal.off_chart
  expect plan.move_piece(0, Point(500, 300)) fails Refusal.no_change

  // The skull's town goes with it, and there's no rib left in the cargo.
  plan.move_piece(7, Point(740, 300))
  plan.move_piece(0, Point(700, 300))
  expect plan.layout.towns[2..] == [Point(740, 300), first]
}

test "a town moves to firm floor that's over 110 meters from every other, even a planned one" {
  var plan = Plan(Chapter.timber_ship.chart(any_luck))
  (town, planned, wreck) = (Point(400, 100), Point(400, 400), Point(700, 210))
  for (place, month) in [(town, 0), (wreck, 0), (town, 7), (planned, 99)] {
    _ = plan.add(:rib, place, month)
  }

  number = plan.town_at(town)
  expect plan.move_town(number, Point(400, 290)) fails Refusal.too_close
  expect plan.move_town(number, Point(1200, 430)) fails Refusal.too_close
  expect plan.move_town(number, Point(750, 600)) fails Refusal.in_brine
  expect plan.move_town(number, Point(1251, 100)) fails Refusal.off_chart
  for fixed in 0..number {
    expect plan.move_town(fixed, Point(200, 100)) fails Refusal.not_the_players
  }

  plan.move_town(number, Point(400, 101))
  plan.move_town(number, Point(400, 289))
  expect plan.drops.map(drop => drop.at) == [Point(400, 289), wreck, Point(400, 289), planned]
}
