// A cloud of larvae: how far it can drift, and where it settles.
import ./point { Point, squared_gap }
import ./species { Species }

// Larvae from a shared town set out better fed. Each neighboring species adds this much.
pub const range_per_neighbor = 35
pub const lifespan_per_neighbor = 1

pub data Brood {
  species: Species,
  parent: Size,   // The number of the colony that spawned it.
  set_out: Size,  // The month in which it was spawned.
  from: Point,
  current: Point,   // How far the water that it was spawned into moves each month.
  neighbors: Size,  // How many other species were living in its town.
}

pub fn Brood.range(self) -> Int { @species.range + @neighbors * range_per_neighbor }

pub fn Brood.lifespan(self) -> Int { @species.lifespan + @neighbors * lifespan_per_neighbor }

// The current carries the middle of the cloud, and the larvae swim out from there.
pub fn Brood.middle(self, age: Int) -> Point {
  Point(@from.x + @current.x * age, @from.y + @current.y * age)
}

// Whether some of the larvae can be at this place when they're `age` months old.
pub fn Brood.covers(self, place: Point, age: Int) -> Bool {
  claim if result { age <= @lifespan() and place.is_within(@range(), @from) }
  claim result == @can_be_at(place, age)

  1 <= age <= @lifespan()
    and place.is_within(@range(), @from)
    and place.is_within(@species.speed * age, @middle(age))
}

// The larvae are alive, the place is in range, and they can swim what the current doesn't carry
// them.
pub spec fn Brood.can_be_at(self, place: Point, age: Int) -> Bool {
  opaque

  east = place.x - @from.x - @current.x * age
  south = place.y - @from.y - @current.y * age
  swum = @species.speed * age
  1 <= age <= @lifespan()
    and squared_gap(@from, place) <= @range() * @range()
    and east * east + south * south <= swum * swum
}

pub fn Brood.can_reach(self, place: Point) -> Bool { @covers(place, @lifespan()) }

// Reach is judged by the last month alone. That misses no place, if the larvae outswim the current.
pub proof fn reach_misses_nothing(brood: Brood, place: Point, age: Int) {
  require squared_gap(Point(0, 0), brood.current) <= brood.species.speed * brood.species.speed
  require brood.can_be_at(place, age)
  claim brood.can_be_at(place, brood.lifespan())

  (east, south) = (place.x - brood.from.x, place.y - brood.from.y)
  downstream = east * brood.current.x + south * brood.current.y
  lead = brood.species.speed * brood.species.speed - squared_gap(Point(0, 0), brood.current)
  stays_covered(east * east + south * south, downstream, lead, age, brood.lifespan())
}

// This is the last line of can_be_at, multiplied out.
proof fn stays_covered(gap: Int, downstream: Int, lead: Int, age: Int, later: Int) {
  require gap >= 0 and lead >= 0 and 1 <= age <= later
  require gap <= age * (2 * downstream + lead * age)
  claim gap <= later * (2 * downstream + lead * later)
}

// A town as one species' larvae find it.
pub data Site { at: Point, is_suitable: Bool }

pub fn Brood.could_settle(self, site: Site) -> Bool { site.is_suitable and @can_reach(site.at) }

// The position of the nearest suitable site in reach. The earlier one wins a tie.
pub fn Brood.choose(self, sites: [Site]) -> Size? {
  claim (result is none) == every site in sites { not @would_do(site) }
  claim if result is some(chosen) { @is_best(sites, chosen, sites.size) }

  var nearest: Size? = none
  for i, site in sites {
    invariant (nearest is none) == every j in 0..i { not @would_do(sites[j]) }
    invariant if nearest is some(best) { @is_best(sites, best, i) }

    if not @could_settle(site) { continue }
    if nearest is some(best) and @remoteness(sites[best]) <= @remoteness(site) { continue }
    nearest = i
  }

  nearest
}

fn Brood.remoteness(self, site: Site) -> Int { @from.squared_distance(site.at) }

pub spec fn Brood.would_do(self, site: Site) -> Bool {
  site.is_suitable and @can_be_at(site.at, @lifespan())
}

// Of the first `count` sites, `chosen` will do, and no other that would do is nearer, or is as near
// and earlier.
pub spec fn Brood.is_best(self, sites: [Site], chosen: Int, count: Int) -> Bool {
  0 <= chosen < count <= sites.size and @would_do(sites[chosen]) and every other in 0..count {
    gap = squared_gap(@from, sites[other].at) - squared_gap(@from, sites[chosen].at)
    not @would_do(sites[other]) or gap > 0 or (gap == 0 and chosen <= other)
  }
}
