test "crabs need a rock as well as food, and eat bone first" {
  var larder = Larder()
  larder.add(:log, 0)
  expect Species.all.filter(species => species.can_live_in(larder, 0)) == [:clams]
  larder.add(:rock, 0)
  expect Species.all.filter(species => species.can_live_in(larder, 0)) == [:crabs, :clams]
  expect Species.crabs.next_meal(larder, 0) == some(:wood)
  larder.add(:rib, 0)
  expect Species.crabs.next_meal(larder, 0) == some(:bone)
}

expect List.filled_by(15, age => age).filter(age => Species.worms.spawns_at(age)) == [5, 8, 11, 14]
