// A town: its pieces, its residents, and the lights that they string between them.
import browser
import math { tau }
import ../rules/family { Colony }
import ../rules/larder { Piece }
import ../rules/plan { Plan }
import ../rules/sea { Sea, canyon, whalefall }
import ../rules/species { Species }
import ./brush { Pen, Spot, disc, glow, line, mix, noise, placed, white }
import ./creatures { paint_creature, species_tint }
import ./floor { canyon_light }
import ./pieces { paint_piece, perches, slump }

// Where a town's pieces stand, in the order that they come. The whale needs more room.
const plots = [
  Spot(0, 0), Spot(-50, 28), Spot(50, 26), Spot(-52, -20), Spot(50, -22), Spot(0, -42), Spot(4, 38),
]

const whale_plots = [
  Spot(0, 0), Spot(-66, 42), Spot(72, 46), Spot(-84, -38), Spot(84, -44), Spot(0, -58), Spot(6, 50),
]

pub fn plot(sea: Sea, town: Int, position: Int) -> Spot {
  offset = if town == whalefall { whale_plots[position] } else { plots[position] }
  Spot.of(sea.towns[town]).plus(offset.x, offset.y)
}

// Where the plan's piece of this number will stand.
pub fn plot_of(plan: Plan, piece: Size) -> Spot {
  town = plan.town_at(plan.drops[piece].at)
  earlier = plan.layout.larder.pieces[..plan.start.larder.pieces.size + piece]
  plot(plan.layout, town, earlier.count(other => other.town == town))
}

data Building { piece: Piece, at: Spot }

fn Building.fullness(self) -> F64 {
  if @piece.kind.portions == 0 { 1 } else { F64(@piece.food) / F64(@piece.kind.portions) }
}

fn Building.perches(self) -> List<Spot> {
  perches(@piece.kind).map(perch => @at.plus(perch.x, perch.y * slump(@fullness())))
}

// The colony that makes its home on this piece. Nobody lives on one that's been eaten bare.
fn Building.tenant(self, colonies: [Colony]) -> Colony? {
  species: Species = match @piece.kind.material {
    :bone => :worms
    :wood => :clams
    :stone => :crabs
  }

  colonies.first_where(colony => colony.species == species and @fullness() > 0.0)
}

// `lift` is how far above the floor the town's newest piece still is, as it sinks.
pub fn paint_town(pen: Pen, sea: Sea, town: Int, time: F64, lift: F64 = 0.0) {
  colonies = sea.family.colonies.filter(it => it.town == town and it.is_alive_in(sea.month()))
  center = Spot.of(sea.towns[town])
  for colony in colonies {
    angle = tau * F64(Int(colony.species)) / 3.0 - 1.6
    brightness = 0.3 + (time + angle).sin() * 0.04
    glow(pen, center.out(angle, 34), 150, species_tint(colony.species), brightness, squash: 0.7)
  }

  if town == canyon {
    paint_beacon(pen, center, time)
    for colony in colonies { paint_arrivals(pen, colony, time) }
    return
  }

  pieces = sea.larder.pieces_in(town)
  var buildings =
    List.filled_by(pieces.size, i => Building { piece: pieces[i], at: plot(sea, town, i) })

  buildings[buildings.size - 1].at.y -= lift
  for building in buildings.sorted_by(it => it.at.y.to_int_clamped()) {
    paint_building(pen, building, building.tenant(colonies), sea.month(), time)
  }

  paint_garlands(pen, buildings, colonies, time)
}

fn paint_building(pen: Pen, building: Building, tenant: Colony?, month: Int, time: F64) {
  lamp = tenant.map(colony => species_tint(colony.species))
  placed(
    pen,
    building.at,
    1,
    () => paint_piece(pen, building.piece.kind, building.fullness(), lamp),
  )
  colony = tenant else return
  places = if colony.species == :crabs { crab_walk(building.at, time) } else { building.perches() }

  // A colony starts with three residents on each piece, and fills it as it grows up.
  for i, place in places[..min(places.size, 3 + month - colony.born)] {
    placed(
      pen,
      place,
      mix(0.8, 1.1, noise(i, colony.town)),
      () => paint_creature(pen, colony.species, i + colony.town, time),
    )
  }
}

fn crab_walk(den: Spot, time: F64) -> List<Spot> {
  List.filled_by(4, i => {
    stroll = (time * mix(0.25, 0.5, noise(i, 5)) + F64(i) * 2.0 + den.x).sin() * 7.0
    den.plus(24.0 - F64(i) * 23.0 + stroll, 11.0 + F64(i % 2) * 9.0)
  })
}

// This marks the very point that larvae have to reach.
fn paint_beacon(pen: Pen, at: Spot, time: F64) {
  glow(pen, at, 46.0 + time.sin() * 6.0, canyon_light, 0.5)
  disc(pen, at, 3, white.css())
  for mote in 0..14 {
    rise = (time * 0.12 + noise(mote, 1)).floor_mod(1.0)
    sway = (time * 0.6 + F64(mote)).sin() * rise * 24.0
    disc(pen, at.plus(sway, -rise * 95.0), 1.4, canyon_light.css(1.0 - rise))
  }
}

fn paint_arrivals(pen: Pen, colony: Colony, time: F64) {
  for i in 0..7 {
    // Successive turns of the golden angle spread the three species evenly through each other.
    turn = F64(i * 3 + Int(colony.species))
    at = Spot.of(colony.at).plus(10, 0).out(turn * 2.4, 12.5 * (turn + 0.5).sqrt())
    placed(pen, at, 1.1, () => paint_creature(pen, colony.species, i, time))
  }
}

// Strings of lamps run from roof to roof, in the colors of whoever lives in the town.
fn paint_garlands(pen: Pen, buildings: [Building], colonies: [Colony], time: F64) {
  if colonies.is_empty() { return }
  standing = buildings.filter(building => building.fullness() > 0.0)
  roofs = standing.map(building => building.perches()[0]).sorted_by(roof => roof.x.to_int_clamped())
  for i in 1..roofs.size {
    (from, to) = (roofs[i - 1], roofs[i])
    sag = from.toward(to, 0.5).plus(0, 15.0 + (time + from.x).sin() * 2.0)
    line(pen, "M{from.x} {from.y}Q{sag.x} {sag.y} {to.x} {to.y}", 0.6, white.css(0.45))
    for lamp in 1..7 {
      at = from.along_curve(sag, to, F64(lamp) / 7.0)
      tint = species_tint(colonies[lamp % colonies.size].species)
      glow(pen, at, 8, tint, 0.6 + (time * 2.0 + F64(lamp)).sin() * 0.25)
      disc(pen, at, 1.6, tint.toward(white, 0.3).css())
    }
  }
}
