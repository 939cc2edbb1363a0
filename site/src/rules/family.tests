const home = Point(0, 0)
const still = Point(0, 0)

test "a colony that misses a month is dead for good, and can't spawn" {
  var family = Family(0, home)
  family.pass_month([1, 2])
  family.pass_month([0, 1, 2])
  family.spawn(0, still)
  expect family.residents(0) == [:crabs, :clams]
  expect not family.survives(:worms)
}

test "larvae outlive their parent, and still record it" {
  var family = Family(0, home)
  family.spawn(1, still)
  expect family.adrift[0].neighbors == 2
  family.pass_month([])
  expect family.survives(:crabs)
  expect not family.settle(0, 1, Point(90, 0))
  family.pass_month([])
  expect family.settle(0, 1, Point(90, 0))
  expect family.adrift.is_empty() and family.residents(1) == [:crabs]
  expect family.ancestry(3) == [3, 1]
}

test "a lone colony's worm larvae are lost after six months" {
  var family = Family(0, home)
  family.pass_month([0])
  family.spawn(0, still)
  for _ in 0..6 {
    expect family.survives(:worms)
    family.pass_month([])
    family.lose_spent_larvae()
  }

  expect not family.survives(:worms)
}
