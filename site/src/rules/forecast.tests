import ./chapters { Chapter }
import ./chart { Chart }
import ./currents { Luck }
import ./games
import ./larder { Kind }

const plain = Chart {
  width: 1000,
  height: 600,
  whale: Point(100, 300),
  canyon: Point(700, 300),
  cargo: [(:rib, 9), (:skull, 9), (:log, 9), (:rock, 9)],
}

const halfway = Point(400, 300)

// The founders' last broods set out in months 20, 18 and 19, and live for 8, 10 and 9 months.
test "with nothing laid, each species dies out with its last larvae" {
  forecast = Forecast(Sea(plain))
  expect Species.all.map(species => forecast.fate(species))
    == [:dies_out(28), :dies_out(28), :dies_out(28)]
  expect forecast.frontier(:clams) == plain.whale
  expect forecast.reaches(:clams, plain.whale).map(brood => brood.range()) == [340]
}

// The clams land in month 15 and last spawn in 34. Alone they drift 270 meters, which is 30 short.
test "a log halfway moves only the clams on, and not far enough" {
  var sea = Sea(plain)
  town = sea.lay(:log, halfway)
  forecast = Forecast(sea)
  expect forecast.fate(:clams) == :dies_out(41)
  expect forecast.frontier(:clams) == halfway and forecast.frontier(:worms) == plain.whale
  expect forecast.settlers(town).map(it => (it.species, it.born)) == [(:clams, 15)]
}

// The worms land in month 11 and the crabs in 13, and the rib is gone by 16. Crabs need until 19.
test "crabs that share one rib with worms starve before they spawn" {
  var sea = Sea(plain)
  town = sea.lay(:rib, halfway)
  _ = sea.lay(:rock, halfway)
  forecast = Forecast(sea)
  expect forecast.hungry_town(:crabs) == town
  expect forecast.hungry_town(:worms) is none and forecast.fate(:worms) == :arrives(22)

  // Once the last crabs there have starved, it's too late for more food to help.
  for _ in 0..18 { sea.advance() }
  expect Forecast(sea).hungry_town(:crabs) is none
}

// Everyone's last larvae are lost in month 28, unless they settle in it.
test "a planned piece is forecast to feed nobody until its month" {
  rib = Drop { month: 27, kind: :rib, at: halfway }
  expect Forecast(Sea(plain), [rib]).settlers(2).map(it => it.species) == [:worms]
  expect Forecast(Sea(plain), [Drop { ..rib, month: 28 }]).settlers(2).is_empty()
}

// The worms grow up on the skull, and reach the rib after the others have died out.
test "a piece that's too late for the crossing still counts toward what would happen" {
  drops = [
    Drop { month: 0, kind: :skull, at: Point(250, 300) },
    Drop { month: 28, kind: :rib, at: Point(500, 300) },
  ]
  forecast = Forecast(Sea(plain), drops)
  expect forecast.last_month() == 28 and drops.map(it => it.is_too_late(28)) == [false, true]
  expect forecast.fate(:worms) is :arrives(_)
  expect Forecast(Sea(plain), drops[..1]).fate(:worms) is :dies_out(_)
}

test "what's forecast comes true, in the very month" (
  pieces: List<(Kind, u8, u8)>,
  species: Species,
) {
  var sea = Sea(plain)
  for (kind, x, y) in pieces {
    place = Point(Int(x) % 8 * 90, Int(y) % 7 * 90)
    if sea.landing(kind, place) is not :refused(_) { _ = sea.lay(kind, place) }
  }

  fate = Forecast(sea).fate(species)
  while sea.family.survives(species) and not sea.has_arrived(species) { sea.advance() }
  expect fate
    == if sea.has_arrived(species) { :arrives(sea.month()) } else { :dies_out(sea.month()) }
}

test "a forecast comes true from any moment of a game, on every crossing" (
  chapter: Chapter,
  seed: u32,
  luck: Luck?,
) {
  set_time_limit(120s)
  history = games.play(chapter, seed, luck)
  for moment in Int(seed % 8)..history.size by 8 { check_forecast(history[moment]) }
}

// Lets time run with nothing more laid, and compares the fates and the colonies to come.
fn check_forecast(now: Sea) {
  forecast = Forecast(now)
  for species in Species.all.filter(it => not is_on_its_way(now, it)) {
    expect match forecast.fate(species) {
      :arrives(month) => now.has_arrived(species) and month <= now.month()
      :dies_out(_) => false
      :extinct => not now.family.survives(species)
    }
  }

  var sea = copy now
  var awaited = Species.all.filter(species => is_on_its_way(now, species))
  while not awaited.is_empty() {
    sea.advance()
    for species in awaited {
      expect sea.has_arrived(species) == (forecast.fate(species) == :arrives(sea.month()))
      expect sea.family.survives(species) == (forecast.fate(species) != :dies_out(sea.month()))
    }

    awaited.retain(species => is_on_its_way(sea, species))
  }

  newcomers = sea.family.colonies[now.family.colonies.size..]
  for town in 0..now.towns.size {
    settlers = newcomers.filter(colony => colony.town == town).map(colony => colony.species)
    expect forecast.settlers(town).map(colony => colony.species)
      == Species.all.filter(species => settlers.has(species))
  }

  for brood in now.family.adrift {
    children = newcomers.filter(colony => colony.origin == brood)
    expect children.size <= 1 and forecast.child_of(brood) == children.first()
  }
}

fn is_on_its_way(sea: Sea, species: Species) -> Bool {
  sea.family.survives(species) and not sea.has_arrived(species)
}
