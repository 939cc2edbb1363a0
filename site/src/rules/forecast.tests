import ./chart { Chart }
import ./larder { Kind }

const plain = Chart {
  width: 1000,
  height: 600,
  whale: Point(100, 300),
  canyon: Point(700, 300),
  cargo: [(:rib, 9), (:skull, 9), (:log, 9), (:rock, 9)],
}

const halfway = Point(400, 300)

// The founders' last broods set out in months 20, 18 and 19, and live for 8, 10 and 9 months.
test "with nothing laid, each species dies out with its last larvae" {
  forecast = Forecast(Sea(plain))
  expect Species.all.map(species => forecast.fate(species))
    == [:dies_out(28), :dies_out(28), :dies_out(28)]
  expect forecast.frontier(:clams) == plain.whale
  expect forecast.reaches(:clams, plain.whale).map(brood => brood.range()) == [340]
}

// The clams land in month 15 and last spawn in 34. Alone they drift 270 meters, which is 30 short.
test "a log halfway moves only the clams on, and not far enough" {
  var sea = Sea(plain)
  town = sea.lay(:log, halfway)
  forecast = Forecast(sea)
  expect forecast.fate(:clams) == :dies_out(41)
  expect forecast.frontier(:clams) == halfway and forecast.frontier(:worms) == plain.whale
  expect forecast.settlers(town) == [:clams]
}

// The worms land in month 11 and the crabs in 13, and the rib is gone by 16. Crabs need until 19.
test "crabs that share one rib with worms starve before they spawn" {
  var sea = Sea(plain)
  town = sea.lay(:rib, halfway)
  _ = sea.lay(:rock, halfway)
  forecast = Forecast(sea)
  expect forecast.hungry_town(:crabs) == town
  expect forecast.hungry_town(:worms) is none and forecast.fate(:worms) == :arrives(22)

  // Once the last crabs there have starved, it's too late for more food to help.
  for _ in 0..18 { sea.advance() }
  expect Forecast(sea).hungry_town(:crabs) is none
}

test "what's forecast comes true, in the very month" (
  pieces: List<(Kind, u8, u8)>,
  species: Species,
) {
  var sea = Sea(plain)
  for (kind, x, y) in pieces {
    place = Point(Int(x) % 8 * 90, Int(y) % 7 * 90)
    if sea.landing(kind, place) is not :refused(_) { _ = sea.lay(kind, place) }
  }

  fate = Forecast(sea).fate(species)
  while sea.family.survives(species) and not sea.has_arrived(species) { sea.advance() }
  expect fate
    == if sea.has_arrived(species) { :arrives(sea.month()) } else { :dies_out(sea.month()) }
}
