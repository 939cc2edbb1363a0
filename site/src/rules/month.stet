// What has to be true of a month, as the claims of Sea.advance put it. None of this runs, and it's
// kept apart from the code that it judges. `sea` is always the sea at the end of the month.
import ./brood { Brood }
import ./family { Colony }
import ./larder { Larder, Material }
import ./point { squared_gap }
import ./sea { Sea, canyon }
import ./species { Species, spawning_interval }

pub spec fn is_next_month(sea: Sea, before: Sea) -> Bool {
  keeps_feeding_rule(sea, before)
    and keeps_settling_rule(sea, before)
    and keeps_spawning_rule(sea, before)
}

pub spec fn keeps_feeding_rule(sea: Sea, before: Sea) -> Bool {
  every number, colony in before.family.colonies {
    if colony.is_alive_in(before.month()) {
      lived_by_its_food(sea, sea.family.colonies[number], before.larder)
    }
  }
}

pub spec fn keeps_settling_rule(sea: Sea, before: Sea) -> Bool {
  first = before.family.colonies.size
  were_adrift = before.family.adrift
  (every number in first..sea.family.colonies.size { settled_rightly(sea, number, were_adrift) })
    and (every brood in were_adrift { had_its_chance(sea, brood, first) })
    and (every brood in sea.family.adrift { sea.month() - brood.set_out < brood.lifespan() })
}

pub spec fn keeps_spawning_rule(sea: Sea, before: Sea) -> Bool {
  were_adrift = before.family.adrift
  (every brood in sea.family.adrift { were_adrift.has(brood) or spawned_rightly(sea, brood) })
    and every number, colony in sea.family.colonies {
      if is_due_to_spawn(sea, colony) { has_spawned(sea, number) }
    }
}

// Of a colony that was alive last month: it lives on in the canyon. Elsewhere it only lives on by
// using up some of its town's food, and only dies if that's all gone.
spec fn lived_by_its_food(sea: Sea, colony: Colony, larder_before: Larder) -> Bool {
  if colony.last_alive == sea.month() {
    colony.town == canyon or has_eaten(sea.larder, larder_before, colony.species, colony.town)
  } else {
    colony.town != canyon and not has_meal(sea.larder, colony.species, colony.town)
  }
}

// This colony began this month, from larvae that were adrift and had got as far as their nearest
// town.
pub spec fn settled_rightly(sea: Sea, number: Int, were_adrift: [Brood]) -> Bool {
  colony = sea.family.colonies[number]
  brood = colony.origin else return false
  were_adrift.has(brood)
    and colony.born == sea.month()
    and is_nearest(sea, brood, colony.town, number)
    and brood.can_be_at(colony.at, sea.month() - brood.set_out)
}

// Larvae either settle or have a reason not to, and those that don't drift on while they live.
// `first` is the number that the month's first new colony gets.
pub spec fn had_its_chance(sea: Sea, brood: Brood, first: Int) -> Bool {
  is_spent = sea.month() - brood.set_out >= brood.lifespan()
  has_settled(sea, brood, first)
    or (could_not_settle(sea, brood, first) and (is_spent or sea.family.adrift.has(brood)))
}

pub spec fn could_not_settle(sea: Sea, brood: Brood, first: Int) -> Bool {
  any turn in first..=sea.family.colonies.size { is_short_of_home(sea, brood, turn) }
}

pub spec fn has_settled(sea: Sea, brood: Brood, first: Int) -> Bool {
  any number in first..sea.family.colonies.size { sea.family.colonies[number].origin == brood }
}

// When their turn came, the larvae had nowhere to go, or hadn't got there yet. In their last month,
// only the first of those will do.
pub spec fn is_short_of_home(sea: Sea, brood: Brood, turn: Int) -> Bool {
  age = sea.month() - brood.set_out
  every town, place in sea.towns {
    not (is_nearest(sea, brood, town, turn) and brood.can_be_at(place, age))
      and not (is_candidate(sea, brood, town, turn) and age == brood.lifespan())
  }
}

// No other candidate is nearer the parent, or is as near and older.
pub spec fn is_nearest(sea: Sea, brood: Brood, town: Int, turn: Int) -> Bool {
  is_candidate(sea, brood, town, turn) and every other, place in sea.towns {
    gap = squared_gap(brood.from, place) - squared_gap(brood.from, sea.towns[town])
    if is_candidate(sea, brood, other, turn) { gap > 0 or (gap == 0 and town <= other) }
  }
}

// A town is in reach if the larvae can be there in their last month.
pub spec fn is_candidate(sea: Sea, brood: Brood, town: Int, turn: Int) -> Bool {
  0 <= town < sea.towns.size
    and brood.can_be_at(sea.towns[town], brood.lifespan())
    and is_suitable(sea, brood.species, town, turn)
}

// The town has what the species needs, and no living colony of it. Broods take turns, and each may
// take a town from the next, so only the first `turn` colonies count.
pub spec fn is_suitable(sea: Sea, species: Species, town: Int, turn: Int) -> Bool {
  (town == canyon or has_needs(sea.larder, species, town))
    and every number, colony in sea.family.colonies {
      if number < turn and colony.species == species and colony.town == town {
        colony.last_alive < sea.month()
      }
    }
}

spec fn has_needs(larder: Larder, species: Species, town: Int) -> Bool {
  has_meal(larder, species, town)
    and (species != :crabs
      or any piece in larder.pieces { piece.town == town and piece.kind == :rock })
}

pub spec fn has_meal(larder: Larder, species: Species, town: Int) -> Bool {
  (species != :clams and has_some(larder, :bone, town))
    or (species != :worms and has_some(larder, :wood, town))
}

// The town has less than it did of something that this species eats.
pub spec fn has_eaten(later: Larder, earlier: Larder, species: Species, town: Int) -> Bool {
  any i, piece in earlier.pieces {
    is_food = match piece.kind.material {
      :bone => species != :clams
      :wood => species != :worms
      :stone => false
    }

    piece.town == town and is_food and later.pieces[i].food < piece.food
  }
}

spec fn has_some(larder: Larder, material: Material, town: Int) -> Bool {
  any piece in larder.pieces {
    piece.town == town and piece.kind.material == material and piece.food > 0
  }
}

// A living colony outside the canyon spawns when it's grown, and at each interval after that.
pub spec fn is_due_to_spawn(sea: Sea, colony: Colony) -> Bool {
  months_grown = sea.month() - colony.born - colony.species.maturity
  colony.last_alive == sea.month()
    and colony.town != canyon
    and months_grown >= 0
    and months_grown % spawning_interval == 0
}

// These larvae set out this month, in this month's current, and with the range and lifespan that
// their parent's neighbors earn them.
pub spec fn spawned_rightly(sea: Sea, brood: Brood) -> Bool {
  parent = sea.family.colonies[brood.parent]
  is_due_to_spawn(sea, parent)
    and brood.set_out == sea.month()
    and brood.current == sea.chart.current_in(sea.month())
    and brood.neighbors == Species.all.count(
      other => other != parent.species and sea.family.lives_in(other, parent.town)
    )
}

pub spec fn has_spawned(sea: Sea, parent: Int) -> Bool {
  any brood in sea.family.adrift { brood.parent == parent and brood.set_out == sea.month() }
}

// A colony that begins later in the month doesn't change what an earlier brood found.
proof fn turn_stays_fair(later: Sea, earlier: Sea, brood: Brood, turn: Int) {
  require is_later_that_month(later, earlier) and turn <= earlier.family.colonies.size
  claim every town in 0..earlier.towns.size {
    is_nearest(later, brood, town, turn) == is_nearest(earlier, brood, town, turn)
  }

  claim is_short_of_home(later, brood, turn) == is_short_of_home(earlier, brood, turn)
}

// The same, for all of the broods that have had their turn.
pub proof fn turns_stay_fair(later: Sea, earlier: Sea, were_adrift: [Brood], first: Int) {
  require is_later_that_month(later, earlier)
  claim every number in 0..earlier.family.colonies.size {
    if settled_rightly(earlier, number, were_adrift) { settled_rightly(later, number, were_adrift) }
  } by {
    if earlier.family.colonies[number].origin is some(brood) {
      turn_stays_fair(later, earlier, brood, number)
    }
  }

  claim every brood in were_adrift {
    if could_not_settle(earlier, brood, first) { could_not_settle(later, brood, first) }
  } by {
    prove every turn in first..=earlier.family.colonies.size {
      is_short_of_home(later, brood, turn) == is_short_of_home(earlier, brood, turn)
    } by {
      turn_stays_fair(later, earlier, brood, turn)
    }
  }
}

pub spec fn is_later_that_month(later: Sea, earlier: Sea) -> Bool {
  later.month() == earlier.month()
    and identical(later.chart, earlier.chart)
    and later.towns == earlier.towns
    and later.larder == earlier.larder
    and later.laid == earlier.laid
    and later.family.colonies.starts_with(earlier.family.colonies)
}
