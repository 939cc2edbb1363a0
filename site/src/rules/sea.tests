import ./chapters { Chapter }
import ./currents { Luck }
import ./games

const plain = Chart {
  width: 1000,
  height: 600,
  whale: Point(100, 300),
  canyon: Point(700, 300),
  cargo: [(:rib, 9), (:skull, 1), (:log, 9), (:rock, 9)],
}

test "a piece joins the nearest town within 110 meters, and otherwise founds one" {
  var sea = Sea(plain)
  expect sea.lay(:rib, Point(210, 300)) == whalefall
  expect sea.lay(:rib, Point(211, 300)) == 2
  expect sea.lay(:log, Point(160, 300)) == 2
  expect sea.towns == [plain.canyon, plain.whale, Point(211, 300)]
  expect sea.cargo_left(:rib) == 7
}

test "each place where a piece can't go has its own refusal" {
  pool = [Point(300, 0), Point(400, 0), Point(400, 100), Point(300, 100)]
  var sea = Sea(Chart { ..plain, shores: [pool] })
  expect sea.lay(:rib, Point(350, 50)) fails Refusal.in_brine
  expect sea.lay(:rib, Point(650, 300)) fails Refusal.at_canyon
  expect sea.lay(:rib, Point(800, 50)) fails Refusal.off_chart
  _ = sea.lay(:skull, plain.whale)
  expect sea.lay(:skull, Point(400, 400)) fails Refusal.none_left
  for _ in 0..3 { _ = sea.lay(:rock, plain.whale) }
  expect sea.lay(:rock, plain.whale) fails Refusal.town_full
}

fn run(edit sea: Sea, months: Int) {
  for _ in 0..months { sea.advance() }
}

// Worms and crabs eat the whale's 80 portions in 20 months, and the clams eat the log's 20.
test "left alone, the founders starve after twenty months" {
  var sea = Sea(plain)
  run(edit sea, 20)
  expect sea.larder.eaten == 100 and sea.family.residents(whalefall).size == 3
  run(edit sea, 1)
  expect sea.family.residents(whalefall).is_empty()

  // The last worm larvae set out in month 20, with eight months to live.
  run(edit sea, 6)
  expect sea.outcome() == :under_way
  run(edit sea, 1)
  expect sea.outcome() == :lost(:worms)
}

test "one shared town halfway carries everyone to the canyon" {
  var sea = Sea(plain)
  for kind in [Kind.skull, Kind.log, Kind.rock] { _ = sea.lay(kind, Point(400, 300)) }
  run(edit sea, 30)
  expect sea.family.colonies[3..].map(colony => (colony.species, colony.town, colony.born)) == [
    (:worms, 2, 11), (:crabs, 2, 13), (:clams, 2, 15),
    (:worms, canyon, 22), (:crabs, canyon, 26), (:clams, canyon, 30),
  ]
  expect sea.outcome() == :won
}

test "a piece that's dropped in time rescues larvae whose parent has starved" {
  var sea = Sea(plain)
  run(edit sea, 27)
  town = sea.lay(:rib, Point(300, 300))
  run(edit sea, 1)
  expect sea.family.residents(town) == [:worms]
  expect sea.family.colonies[3].origin?.set_out == 20
}

// The town and the month of each colony but the founders.
fn arrivals(sea: Sea) -> List<(Size, Size)> {
  sea.family.colonies[3..].map(colony => (colony.town, colony.born))
}

// Worms spawn in months 5 and 8, and take four months to swim 200 meters.
test "the older of two towns as near gets the first brood, and the other gets the next" {
  for first_y in [100, 500] {
    var sea = Sea(plain)
    older = sea.lay(:rib, Point(100, first_y))
    newer = sea.lay(:rib, Point(100, 600 - first_y))
    run(edit sea, 12)
    expect arrivals(sea) == [(older, 9), (newer, 12)]
  }
}

// After two months the larvae are at the town downstream, but it takes five to get to the other.
test "larvae pass by a town that they get to first, for one that's nearer their parent" {
  var sea = Sea(Chart { ..plain, whale: Point(200, 300), currents: :in_turn([Point(25, 0)]) })
  _ = sea.lay(:rib, Point(360, 300))
  upstream = sea.lay(:rib, Point(50, 300))
  run(edit sea, 9)
  expect arrivals(sea).is_empty()
  run(edit sea, 1)
  expect arrivals(sea)[0] == (upstream, 10)
}

test "of two broods that get to a town in one month, the older settles and the other drifts on" {
  var sea = Sea(plain)
  run(edit sea, 10)
  _ = sea.lay(:rib, Point(250, 300))
  run(edit sea, 1)
  expect sea.family.colonies[3..].filter_map(colony => colony.origin?.set_out) == [5]
  expect sea.family.adrift.filter(it => it.species == :worms).map(it => it.set_out) == [8, 11]
}

test "the older colony gets the last of the food" {
  var larder = Larder()
  larder.add(:rib, whalefall)
  for _ in 0..14 { _ = larder.bite(whalefall, :bone) }
  expect feed(edit larder, Family(whalefall, plain.whale)) == [0]
}

test "crabs that finish the bone make up their meal with wood" {
  var larder = Larder()
  for kind in [Kind.rib, Kind.log] { larder.add(kind, whalefall) }
  for _ in 0..15 { _ = larder.bite(whalefall, :bone) }
  expect dine(edit larder, :crabs, whalefall)
  expect larder.pieces.map(piece => piece.food) == [0, 19]
}

type Step { kind: Kind, column: u8, row: u8, months: u8 }

test "in any game, all who live have eaten, and larvae that can settle do" (steps: List<Step>) {
  var sea = Sea(Chart { ..plain, currents: :in_turn([Point(10, 5), Point(-15, 0)]) })
  for step in steps {
    place = Point(Int(step.column) % 12 * 60, Int(step.row) % 10 * 60)
    if sea.landing(step.kind, place) is not :refused(_) { _ = sea.lay(step.kind, place) }
    for _ in 0..step.months % 6 {
      before = copy sea
      sea.advance()
      check_month(before, sea)
    }
  }
}

test "the same goes for whole games on every crossing" (chapter: Chapter, seed: u32, luck: Luck?) {
  history = games.play(chapter, seed, luck)
  for i in 1..history.size {
    if history[i].month() > history[i - 1].month() { check_month(history[i - 1], history[i]) }
  }
}

fn check_month(before: Sea, after: Sea) {
  living = after.family.colonies.filter(colony => colony.is_alive_in(after.month()))
  expect Set.of(living.map(colony => (colony.species, colony.town))).size == living.size
  for town in whalefall..after.towns.size {
    diners = living.filter(colony => colony.town == town and colony.born < after.month())
    eaten = food_in(before, town) - food_in(after, town)
    expect diners.size <= eaten <= diners.sum(colony => colony.species.appetite)
  }

  for town in whalefall..after.towns.size { check_meals(before, after, town) }
  check_larvae(before, after)
}

// A model of one town's meals, from the field guide. The older colonies come first in the record.
fn check_meals(before: Sea, after: Sea, town: Int) {
  var bone = before.larder.portions(town, :bone), wood = before.larder.portions(town, :wood)
  for number, colony in before.family.colonies {
    if colony.town != town or colony.last_alive < before.month() { continue }
    (of_bone, of_wood) = match colony.species {
      :worms => (min(bone, 2), 0)
      :clams => (0, min(wood, 1))
      :crabs => (min(bone, 2), min(wood, 2 - min(bone, 2)))
    }

    bone -= of_bone
    wood -= of_wood
    expect after.family.colonies[number].is_alive_in(after.month()) == (of_bone + of_wood > 0)
  }

  expect (after.larder.portions(town, :bone), after.larder.portions(town, :wood)) == (bone, wood)
}

fn check_larvae(before: Sea, after: Sea) {
  newcomers = after.family.colonies[before.family.colonies.size..]

  // A colony sends out one brood at a time, and each is adrift or has founded one colony.
  broods = after.family.adrift + after.family.colonies.filter_map(colony => colony.origin)
  expect Set.of(broods.map(brood => (brood.parent, brood.set_out))).size == broods.size

  for brood in before.family.adrift {
    is_lost = not after.family.adrift.has(brood) and not newcomers.any(it => it.origin == brood)
    if is_lost { expect after.destination(brood) is none }
  }

  for brood in after.family.adrift {
    // A brood whose goal has just been taken by a rival only chooses again next month.
    if newcomers.any(colony => colony.species == brood.species) { continue }
    town = after.destination(brood) else continue
    expect not brood.covers(after.towns[town], after.month() - brood.set_out)
  }
}

fn food_in(sea: Sea, town: Int) -> Int { sea.larder.pieces_in(town).sum(piece => piece.food) }
