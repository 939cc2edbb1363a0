// One crossing: the towns that the player furnishes, and what happens in them each month.
import ./brood { Brood, Site }
import ./chart { Chart }
import ./family { Family, keeps_the_record }
import ./larder { Kind, Larder, Piece, is_no_fuller }
import ./month
import ./point { Point, squared_gap }
import ./species { Species }

// The numbers of the two towns that every crossing starts with.
pub const canyon = 0
pub const whalefall = 1

// A piece that lands within this many meters of a town becomes part of it.
pub const joining_distance = 110
pub const max_pieces_in_town = 7

pub type Refusal =
  | none_left
  | off_chart
  | in_brine
  | at_canyon
  | town_full
  // Only a plan gives the rest.
  | before_the_start
  | too_close
  | not_the_players
  | no_change

pub type Landing = founds | joins(town: Size) | refused(Refusal)

pub type Sea {
  pub readonly chart: Frozen<Chart>,
  pub readonly towns: List<Point>,
  pub readonly larder: Larder,
  pub readonly family: Family,
  pub readonly laid: List<Kind>,  // What the player has taken from the cargo.
}
  // Every colony lives in a town, at the very place where that town is.
  claim every colony in @family.colonies { @towns.get(colony.town) == colony.at }
  // Every piece came with the whale, was part of a wreck, or has left the cargo.
  claim @larder.pieces.map(piece => piece.kind)
    == [Kind.whale, Kind.log, Kind.rock] + @chart.wreckage.map(wreck => wreck.0) + @laid
  claim every kind in @laid { @laid.count(other => other == kind) <= @chart.supply(kind) }

pub fn Sea.new(chart: Chart) -> Sea {
  claim result.month() == 0 and result.family.adrift.is_empty() and result.laid.is_empty()

  var towns: List<Point> = [chart.canyon, chart.whale]
  var larder = Larder()
  larder.add(:whale, whalefall)
  larder.add(:log, whalefall)
  larder.add(:rock, whalefall)
  for (kind, place) in chart.wreckage {
    town = towns.find(place) else towns.size
    if town == towns.size { towns.push(place) }
    larder.add(kind, town)
  }

  Sea { chart: Frozen.of(chart), towns, larder, family: Family(whalefall, chart.whale), laid: [] }
}

pub fn Sea.month(self) -> Size { @family.month }

pub fn Sea.cargo_left(self, kind: Kind) -> Int {
  @chart.supply(kind) - @laid.count(other => other == kind)
}

pub fn Sea.town_near(self, place: Point) -> Size? {
  nearest = try @towns.min_by(town => town.squared_distance(place))
  if nearest.is_within(joining_distance, place) { @towns.find(nearest) } else { none }
}

// Whether another piece can join this town.
pub fn Sea.has_room(self, town: Int) -> Bool {
  town != canyon and @larder.pieces_in(town).size < max_pieces_in_town
}

// What would come of dropping a piece here.
pub fn Sea.landing(self, kind: Kind, place: Point) -> Landing {
  claim match result {
    :joins(town) => @cargo_left(kind) > 0 and is_nearby(self, place, town) and can_grow(self, town)
    :founds => @cargo_left(kind) > 0 and is_apart(self, place) and is_firm(self, place)
    :refused(:none_left) => @cargo_left(kind) <= 0
    :refused(:at_canyon) => is_nearby(self, place, canyon)
    :refused(:town_full) => any town in 1..@towns.size {
      is_nearby(self, place, town) and not can_grow(self, town)
    }
    :refused(:off_chart) => is_apart(self, place) and not @chart.has_floor(place)
    :refused(:in_brine) => is_apart(self, place) and @chart.is_brine(place)
    :refused(_) => false
  }

  if @cargo_left(kind) <= 0 { return :refused(:none_left) }
  if @town_near(place) is some(town) {
    if town == canyon { return :refused(:at_canyon) }
    if not @has_room(town) { return :refused(:town_full) }
    return :joins(town)
  }

  if not @chart.has_floor(place) { return :refused(:off_chart) }
  if @chart.is_brine(place) { :refused(:in_brine) } else { :founds }
}

// The town is close enough to join, and no other is closer.
spec fn is_nearby(sea: Sea, place: Point, town: Int) -> Bool {
  at = sea.towns.get(town) else return false
  squared_gap(at, place) <= joining_distance * joining_distance
    and every other in sea.towns { squared_gap(at, place) <= squared_gap(other, place) }
}

spec fn is_apart(sea: Sea, place: Point) -> Bool {
  every at in sea.towns { squared_gap(at, place) > joining_distance * joining_distance }
}

pub spec fn is_firm(sea: Sea, place: Point) -> Bool {
  sea.chart.has_floor(place) and not sea.chart.is_brine(place)
}

spec fn can_grow(sea: Sea, town: Int) -> Bool {
  town != canyon and sea.larder.pieces.count(piece => piece.town == town) < max_pieces_in_town
}

// Drops a piece, and returns the number of the town that it ends up in.
pub fn Sea.lay(edit self, kind: Kind, place: Point) -> Size {
  claim fails == ((old self).landing(kind, place) is :refused(_))
  claim if fails {
    identical(self, old self)
  } else {
    gains_one_piece(self, old self, kind, place, result)
  }

  // A new piece never tops up an old one.
  claim every i, piece in old @larder.pieces { @larder.pieces.get(i) == piece }

  town = match @landing(kind, place) {
    :refused(why) => fail why
    :joins(number) => number
    :founds => @towns.size
  }

  if town == @towns.size { @towns.push(place) }
  @larder.add(kind, town)
  @laid.push(kind)
  town
}

// One whole piece has gone from the cargo to `town`, which is the nearest to `place`, or is new and
// right there if none is close. Nothing else has changed.
pub spec fn gains_one_piece(
  later: Sea,
  earlier: Sea,
  kind: Kind,
  place: Point,
  town: Size,
) -> Bool {
  is_in_place = if town < earlier.towns.size {
    later.towns == earlier.towns and is_nearby(earlier, place, town) and can_grow(earlier, town)
  } else {
    later.towns == earlier.towns + [place]
      and town == earlier.towns.size
      and is_apart(earlier, place)
      and is_firm(earlier, place)
  }

  is_in_place
    and earlier.cargo_left(kind) > 0
    and later.laid == earlier.laid + [kind]
    and later.larder.pieces == earlier.larder.pieces + [Piece { kind, town, food: kind.portions }]
    and later.larder.eaten == earlier.larder.eaten
    and identical(later.family, earlier.family)
    and identical(later.chart, earlier.chart)
}

// In each month the colonies eat, then the larvae drift, and then the grown colonies spawn.
pub fn Sea.advance(edit self) {
  claim @month() == old @month() + 1
  claim identical(self, Sea { ..old self, larder: @larder, family: @family })
  claim is_no_fuller(@larder, old @larder)
  claim keeps_the_record(@family, old @family)
  claim month.keeps_feeding_rule(self, old self)
  claim month.keeps_settling_rule(self, old self)
  claim month.keeps_spawning_rule(self, old self)

  fed = feed(edit @larder, @family)
  @family.pass_month(fed)
  @drift_all()
  @spawn_all()
}

// The older colonies eat first. Returns the numbers of those that will live another month.
fn feed(edit larder: Larder, family: Family) -> List<Int> {
  claim is_no_fuller(larder, old larder)
  claim every number, colony in family.colonies {
    if result.has(number) {
      colony.town == canyon or month.has_eaten(larder, old larder, colony.species, colony.town)
    } else if colony.is_alive_in(family.month) {
      colony.town != canyon and not month.has_meal(larder, colony.species, colony.town)
    }
  }

  var fed = List<Int>()
  for number, colony in family.colonies {
    invariant is_no_fuller(larder, old larder) and every done in fed { done < number }
    invariant every done in 0..number {
      diner = family.colonies[done]
      if fed.has(done) {
        diner.town == canyon or month.has_eaten(larder, old larder, diner.species, diner.town)
      } else if diner.is_alive_in(family.month) {
        diner.town != canyon and not month.has_meal(larder, diner.species, diner.town)
      }
    }

    if not colony.is_alive_in(family.month) { continue }
    if colony.town == canyon or dine(edit larder, colony.species, colony.town) { fed.push(number) }
  }

  fed
}

// A colony eats its fill, or else what's left. Returns whether it got anything.
fn dine(edit larder: Larder, species: Species, town: Int) -> Bool {
  claim is_no_fuller(larder, old larder)
  claim result == (larder.eaten > old larder.eaten)
  claim result == month.has_meal(old larder, species, town)
  claim if result { month.has_eaten(larder, old larder, species, town) }
  claim larder.eaten <= old larder.eaten + species.appetite
  claim larder.eaten == old larder.eaten + species.appetite
    or not month.has_meal(larder, species, town)

  var bites = 0
  while bites < species.appetite {
    material = species.next_meal(larder, town) else break
    if larder.bite(town, material) { bites += 1 }
  }

  bites > 0
}

// The canyon welcomes everyone, and any town has room for one colony of each species.
pub fn Sea.suits(self, species: Species, town: Int) -> Bool {
  claim result == month.is_suitable(self, species, town, @family.colonies.size)

  (town == canyon or species.can_live_in(@larder, town)) and not @family.lives_in(species, town)
}

fn Sea.sites(self, species: Species) -> List<Site> {
  claim result.size == @towns.size and every town, site in result {
    site.at == @towns[town]
      and site.is_suitable == month.is_suitable(self, species, town, @family.colonies.size)
  }

  List.filled_by(@towns.size, town => Site { at: @towns[town], is_suitable: @suits(species, town) })
}

// The town that a brood is making for. It chooses afresh each month, so a new piece can lure it.
pub fn Sea.destination(self, brood: Brood) -> Size? {
  spec turn = @family.colonies.size
  claim if result is some(town) {
    month.is_nearest(self, brood, town, turn)
  } else {
    every town in 0..@towns.size { not month.is_candidate(self, brood, town, turn) }
  }

  brood.choose(@sites(brood.species))
}

// Each brood has one turn, and the older ones go first.
fn Sea.drift_all(edit self) {
  spec were_adrift = old @family.adrift
  spec first = old @family.colonies.size
  claim month.is_later_that_month(self, old self)
  claim every number in first..@family.colonies.size {
    month.settled_rightly(self, number, old @family.adrift)
  }

  claim every brood in old @family.adrift { month.had_its_chance(self, brood, first) }
  claim every brood in @family.adrift {
    were_adrift.has(brood) and @month() - brood.set_out < brood.lifespan()
  }

  var position = 0
  while position < @family.adrift.size {
    invariant month.is_later_that_month(self, old self) and 0 <= position <= @family.adrift.size
    invariant every brood in @family.adrift { were_adrift.has(brood) }
    invariant every brood in were_adrift {
      month.has_settled(self, brood, first) or @family.adrift.has(brood)
    }

    invariant every done in 0..position {
      month.could_not_settle(self, @family.adrift[done], first)
    }

    invariant every number in first..@family.colonies.size {
      month.settled_rightly(self, number, were_adrift)
    }

    spec before_turn = self
    if not @drift(position) { position += 1 }
    proof month.turns_stay_fair(self, before_turn, were_adrift, first)
  }

  spec before_losses = self
  @family.lose_spent_larvae()
  proof month.turns_stay_fair(self, before_losses, were_adrift, first)
}

// Returns whether the brood has settled.
fn Sea.drift(edit self, position: Size) -> Bool {
  spec larvae = (old @family).adrift[position]
  spec turn = (old @family).colonies.size
  claim month.is_later_that_month(self, old self)
  claim if not result {
    identical(self, old self) and month.is_short_of_home(self, larvae, turn)
  }

  claim if result {
    @family.colonies == old @family.colonies + [@family.colonies[turn]]
      and @family.adrift == (old @family.adrift)[..position] + (old @family.adrift)[position + 1..]
      and month.settled_rightly(self, turn, [larvae])
  }

  town = @destination(@family.adrift[position]) else return false
  @family.settle(position, town, @towns[town])
}

fn Sea.spawn_all(edit self) {
  claim month.is_later_that_month(self, old self)
  claim @family.colonies == old @family.colonies
  claim @family.adrift.starts_with(old @family.adrift)
  claim every brood in @family.adrift {
    (old @family.adrift).has(brood) or month.spawned_rightly(self, brood)
  }

  claim every number, colony in @family.colonies {
    if month.is_due_to_spawn(self, colony) { month.has_spawned(self, number) }
  }

  for number in 0..@family.colonies.size {
    if @is_spawning(number) { @family.spawn(number, @chart.current_in(@month())) }
  }
}

// Those who have reached the canyon have finished their journey.
fn Sea.is_spawning(self, number: Size) -> Bool {
  colony = @family.colonies[number]
  colony.town != canyon and colony.species.spawns_at(@month() - colony.born)
}

pub fn Sea.has_arrived(self, species: Species) -> Bool { @family.lives_in(species, canyon) }

pub type Outcome = under_way | won | lost(Species)

pub fn Sea.outcome(self) -> Outcome {
  claim (result == :won) == every species: Species { is_across(@family, species) }
  claim (result is :lost(_)) == any species: Species { is_extinct(@family, species) }
  claim if result is :lost(gone) { is_extinct(@family, gone) }
  claim (result == :under_way) == is_under_way(@family)

  if Species.all.first_where(species => not @family.survives(species)) is some(species) {
    return :lost(species)
  }

  if Species.all.all(species => @has_arrived(species)) { :won } else { :under_way }
}

pub spec fn is_under_way(family: Family) -> Bool {
  opaque

  (any species: Species { not is_across(family, species) })
    and every species: Species { not is_extinct(family, species) }
}

spec fn is_across(family: Family, species: Species) -> Bool {
  any colony in family.colonies {
    colony.species == species and colony.town == canyon and colony.last_alive == family.month
  }
}

spec fn is_extinct(family: Family, species: Species) -> Bool {
  (every colony in family.colonies {
    colony.species != species or colony.last_alive < family.month
  }) and every brood in family.adrift { brood.species != species }
}
