fn worms(current: Point = Point(0, 0), neighbors: Size = 0) -> Brood {
  Brood { species: :worms, parent: 0, set_out: 0, from: Point(0, 0), current, neighbors }
}

fn site(x: Int, y: Int, is_suitable: Bool = true) -> Site { Site { at: Point(x, y), is_suitable } }

test "in still water, worms reach 320 meters exactly" {
  expect worms().can_reach(Point(192, 256)) and not worms().can_reach(Point(192, 257))
}

test "the cloud spreads by 55 meters a month" {
  expect worms().covers(Point(110, 0), 2) and not worms().covers(Point(111, 0), 2)
}

test "the range is the limit with the current, and the lifespan is the limit against it" {
  brood = worms(current: Point(20, 0))
  expect brood.can_reach(Point(320, 0)) and not brood.can_reach(Point(321, 0))
  expect brood.can_reach(Point(-210, 0)) and not brood.can_reach(Point(-211, 0))
}

test "two neighbors add 70 meters and two months" {
  brood = worms(current: Point(20, 0), neighbors: 2)
  expect brood.can_reach(Point(390, 0)) and not brood.can_reach(Point(391, 0))
  expect brood.can_reach(Point(-280, 0)) and not brood.can_reach(Point(-281, 0))
}

test "larvae choose the nearest site that suits them, and the earlier of two as near" {
  sites = [site(200, 0), site(50, 0, is_suitable: false), site(0, 150), site(-150, 0)]
  expect worms().choose(sites) == 2
  expect worms().choose([]) is none
}

test "a nearer site that's too far upstream is passed over" {
  expect worms(current: Point(20, 0)).choose([site(-250, 0), site(300, 0)]) == 1
}
