// What the player should do next, given the forecast and what's left in the cargo.
import ./forecast { Forecast }
import ./larder { Kind }
import ./sea { Sea, canyon, max_pieces_in_town }
import ./species { Species, eats }

pub type Shortage = food | rock | room

pub type Hint =
  | start_a_town
  | let_time_run
  | feed_survivors(Species)
  | feed_hungry(species: Species, town: Size)
  | extend_chain(Species)
  | bring_food(species: Species, town: Size)
  | bring_rock(species: Species, town: Size)
  | improvise(species: Species, shortage: Shortage)
  | undo(Species)

// A species that's about to starve comes first, and then the one whose chain ends farthest from the
// canyon.
pub fn hint(forecast: Forecast) -> Hint {
  claim fits_the_cargo(result, forecast.planned)
  claim if result == :let_time_run {
    every species: Species { forecast.end.has_arrived(species) }
  }

  // A player whose pieces have completed the chain is told so, and is never sent back.
  claim if every species: Species { forecast.end.has_arrived(species) } {
    result == :let_time_run or forecast.planned.laid.is_empty()
  }

  goal = forecast.end.chart.canyon
  stranded = Species.all.filter(species => not forecast.end.has_arrived(species))
  if stranded.first_where(species => forecast.frontier(species) is none) is some(doomed) {
    return rescue(forecast.planned, doomed)
  }

  if forecast.planned.laid.is_empty() { return :start_a_town }
  hindmost =
    stranded.min_by(species => -(forecast.frontier(species) else goal).squared_distance(goal))
  help_along(forecast, hindmost else return :let_time_run)
}

// A hint only asks for pieces that are left, and only names a town that can take one. It only
// reports a shortage that's real. A piece can help a species that has no use for it, by feeding or
// luring its neighbors, so a hint only gives up when there's no move left to make.
pub spec fn fits_the_cargo(given: Hint, sea: Sea) -> Bool {
  has_rock = sea.cargo_left(:rock) > 0
  match given {
    :start_a_town => sea.laid.is_empty()
    :let_time_run => true
    :feed_survivors(species) => carries_food(sea, species) and has_open_home(sea, species)
    :feed_hungry(species, town) | :bring_food(species, town) =>
      carries_food(sea, species) and takes_pieces(sea, town)
    :extend_chain(species) => carries_food(sea, species) and (has_rock or species != :crabs)
    :bring_rock(species, town) => species == :crabs and has_rock and takes_pieces(sea, town)
    :improvise(species, :food) => not carries_food(sea, species)
    :improvise(species, :rock) => species == :crabs and not has_rock
    :improvise(species, :room) => not has_open_home(sea, species)
    :undo(_) => every kind: Kind { sea.cargo_left(kind) <= 0 }
  }
}

spec fn carries_food(sea: Sea, species: Species) -> Bool {
  any kind: Kind { eats(species, kind.material) and sea.cargo_left(kind) > 0 }
}

spec fn takes_pieces(sea: Sea, town: Size) -> Bool {
  town != canyon and sea.larder.pieces.count(piece => piece.town == town) < max_pieces_in_town
}

spec fn has_open_home(sea: Sea, species: Species) -> Bool {
  any colony in sea.family.colonies {
    colony.species == species and colony.is_alive_in(sea.month()) and takes_pieces(sea, colony.town)
  }
}

fn rescue(sea: Sea, species: Species) -> Hint {
  claim fits_the_cargo(result, sea) and result != :let_time_run

  if not can_feed(sea, species) { return run_short(sea, species) }
  has_room = sea.family.colonies.any(
    it => it.species == species and it.is_alive_in(sea.month()) and sea.has_room(it.town)
  )
  if has_room { :feed_survivors(species) } else { :improvise(species, :room) }
}

fn help_along(forecast: Forecast, species: Species) -> Hint {
  claim fits_the_cargo(result, forecast.planned) and result != :let_time_run

  sea = forecast.planned
  (has_food, has_rock) = (can_feed(sea, species), can_shelter(sea, species))
  if has_food and forecast.hungry_town(species) is some(town) and sea.has_room(town) {
    return :feed_hungry(species, town)
  }

  if has_food and (has_rock or not species.needs_rock()) { return :extend_chain(species) }

  // The cargo can't make a whole home, but it may have what a town ahead is missing.
  stock = forecast.stock()
  for town in forecast.towns_ahead(species) {
    if not sea.has_room(town) { continue }
    if stock.has_rock(town) {
      if has_food { return :bring_food(species, town) }
    } else if has_rock and species.next_meal(stock, town) is not none {
      return :bring_rock(species, town)
    }
  }

  run_short(sea, species)
}

// What to say when the cargo can't make a whole home for this species.
fn run_short(sea: Sea, species: Species) -> Hint {
  if Kind.all.all(kind => sea.cargo_left(kind) <= 0) { return :undo(species) }
  :improvise(species, if can_feed(sea, species) { :rock } else { :food })
}

fn can_feed(sea: Sea, species: Species) -> Bool {
  Kind.all.any(kind => eats(species, kind.material) and sea.cargo_left(kind) > 0)
}

fn can_shelter(sea: Sea, species: Species) -> Bool {
  species.needs_rock() and sea.cargo_left(:rock) > 0
}
