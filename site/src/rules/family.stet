// Every colony that has ever lived, who its parent was, and the larvae that are still adrift.
import ./brood { Brood }
import ./point { Point }
import ./species { Species }

pub data Colony {
  species: Species,
  town: Size,
  at: Point,
  born: Size,
  last_alive: Size,
  origin: Brood?,  // The larvae that it grew from. Only a founder has none.
}

pub fn Colony.is_alive_in(self, month: Int) -> Bool { @born <= month <= @last_alive }

// The story starts with one founder of each species, and they come first in the list.
const founder_count = 3

// A colony's number is its position in `colonies`, which only ever grows.
pub type Family {
  pub readonly month: Size,
  pub readonly colonies: List<Colony>,
  pub readonly adrift: List<Brood>,
}
  claim @colonies.size >= founder_count
  claim every colony in @colonies { colony.born <= colony.last_alive <= @month }
  claim every brood in @adrift { had_living_parent(brood, @colonies) }
  claim every number, colony in @colonies { (colony.origin is none) == (number < founder_count) }
  // A parent comes before its child in the list, so nobody is their own ancestor.
  claim every number, colony in @colonies {
    if colony.origin is some(brood) {
      brood.parent < number and had_living_parent(brood, @colonies) and grew_from(colony, brood)
    }
  }
  // A town never has two colonies of one species at once: the earlier died before the later began.
  claim every number, later in @colonies {
    every other, earlier in @colonies {
      if other < number and earlier.species == later.species and earlier.town == later.town {
        earlier.last_alive < later.born
      }
    }
  }

spec fn had_living_parent(brood: Brood, colonies: [Colony]) -> Bool {
  parent = colonies.get(brood.parent) else return false
  parent.species == brood.species
    and parent.at == brood.from
    and parent.born <= brood.set_out <= parent.last_alive
}

spec fn grew_from(colony: Colony, brood: Brood) -> Bool {
  colony.species == brood.species
    and brood.set_out < colony.born <= brood.set_out + brood.lifespan()
    and colony.at.is_within(brood.range(), brood.from)
}

// The record is never rewritten. Each colony keeps its number, species, parent, town and birth. One
// that was alive may have lived longer, and one that was dead is just as it was.
pub spec fn keeps_the_record(later: Family, earlier: Family) -> Bool {
  later.month >= earlier.month
    and later.colonies.size >= earlier.colonies.size
    and every number, was in earlier.colonies {
      now = later.colonies[number]
      now == Colony { ..was, last_alive: now.last_alive }
        and now.last_alive >= was.last_alive
        and (was.last_alive == earlier.month or now.last_alive == was.last_alive)
    }
}

pub fn Family.new(town: Size, at: Point) -> Family {
  claim result.month == 0

  founders =
    Species.all.map(species => Colony { species, town, at, born: 0, last_alive: 0, origin: none })
  Family { month: 0, colonies: founders, adrift: [] }
}

// Starts the next month. A colony lives into it if it's alive now and is among those `fed`.
pub fn Family.pass_month(edit self, fed: [Int]) {
  claim @month == old @month + 1 and @colonies.size == old @colonies.size
  claim every number, colony in old @colonies {
    @colonies[number].is_alive_in(@month) == (colony.is_alive_in(old @month) and fed.has(number))
  }

  claim keeps_the_record(self, old self) and @adrift == old @adrift

  for number in 0..@colonies.size {
    if @colonies[number].last_alive == @month and fed.has(number) {
      @colonies[number].last_alive += 1
    }
  }

  @month += 1
}

// A colony that has died can't spawn, so this then does nothing.
pub fn Family.spawn(edit self, parent: Size, current: Point) {
  Colony { species, town, at, last_alive, .. } = @colonies[parent]
  if last_alive < @month { return }
  neighbors = @residents(town).count(other => other != species)
  @adrift.push(Brood { species, parent, set_out: @month, from: at, current, neighbors })
}

// Turns a brood into a colony, if it has drifted as far as `at`. Returns whether it has.
pub fn Family.settle(edit self, position: Size, town: Size, at: Point) -> Bool {
  proved require if @adrift.get(position) is some(larvae) { not @lives_in(larvae.species, town) }

  brood = copy @adrift[position]
  if not brood.covers(at, @month - brood.set_out) { return false }
  _ = @adrift.remove(position)
  @colonies.push(Colony {
    species: brood.species,
    town,
    at,
    born: @month,
    last_alive: @month,
    origin: brood,
  })

  true
}

// Larvae that have come to the end of their lifespan are lost.
pub fn Family.lose_spent_larvae(edit self) {
  claim every brood in @adrift { @month < brood.set_out + brood.lifespan() }

  month = @month
  @adrift.retain(brood => month - brood.set_out < brood.lifespan())
}

pub fn Family.lives_in(self, species: Species, town: Int) -> Bool {
  @colonies.any(
    colony => colony.species == species and colony.town == town and colony.is_alive_in(@month)
  )
}

pub fn Family.residents(self, town: Int) -> List<Species> {
  Species.all.filter(species => @lives_in(species, town))
}

// Whether the species has a living colony, or any larvae adrift.
pub fn Family.survives(self, species: Species) -> Bool {
  @colonies.any(colony => colony.species == species and colony.is_alive_in(@month))
    or @adrift.any(brood => brood.species == species)
}

// A colony's number, then its parent's, and so on back to its founder.
pub fn Family.ancestry(self, number: Size) -> List<Size> {
  var line: List<Size> = [number]
  while @colonies[line[line.size - 1]].origin is some(brood) { line.push(brood.parent) }
  line
}
