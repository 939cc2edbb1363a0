// The three kinds of resident, and what each of them needs.
import ./larder { Larder, Material }

// A colony eats `appetite` portions a month, and first spawns when it's `maturity` months old. Its
// larvae swim `speed` meters a month, for at most `range` meters and `lifespan` months.
pub table Species | label: Str | appetite: Size | maturity: Size | speed: Size | range: Size
    | lifespan: Size {
  worms | "Worms" | 2 | 5 | 55 | 320 | 6
  crabs | "Crabs" | 2 | 6 | 45 | 350 | 8
  clams | "Clams" | 1 | 7 | 40 | 270 | 7
}

// A grown colony spawns again after this many months.
pub const spawning_interval = 3

pub table eats(species: Species, material: Material) -> Bool {
  :worms or :crabs | :bone => true
  :clams or :crabs | :wood => true
  _                | _     => false
}

pub fn Species.needs_rock(self) -> Bool { self == :crabs }

pub fn Species.spawns_at(self, age: Int) -> Bool {
  age >= @maturity and (age - @maturity) % spawning_interval == 0
}

// What this species would eat next in a town. Crabs finish the bone before they start on the wood.
pub fn Species.next_meal(self, larder: Larder, town: Int) -> Material? {
  Material.all.first_where(material => eats(self, material) and larder.has_food(town, material))
}

pub fn Species.can_live_in(self, larder: Larder, town: Int) -> Bool {
  claim result == match self {
    :worms => larder.has_food(town, :bone)
    :clams => larder.has_food(town, :wood)
    :crabs =>
      larder.has_rock(town) and (larder.has_food(town, :bone) or larder.has_food(town, :wood))
  }

  @next_meal(larder, town) is not none and (larder.has_rock(town) or not @needs_rock())
}
