// Nothing in the sea is left to chance once a game has its luck, so it can be run ahead to see what
// will happen if the player changes nothing.
import ./brood { Brood }
import ./family { Colony }
import ./larder { Larder }
import ./plan { Drop, furnished, land_due }
import ./point { Point }
import ./sea { Sea, canyon }
import ./species { Species }

pub data Forecast {
  start: Sea,
  coming: List<Drop>,  // The plan's drops that haven't landed yet.
  planned: Sea,  // The start with all of those down, which shows the cargo and room that's left.
  end: Sea,
  broods: List<Brood>,
}

// The food is finite, so sooner or later each species has either arrived or died out. Pieces go on
// landing until then, even if the crossing has ended.
pub fn Forecast.new(now: Sea, coming: [Drop] = []) -> Forecast {
  var end = copy now
  var broods = copy now.family.adrift
  while Species.all.any(species => end.family.survives(species) and not end.has_arrived(species)) {
    land_due(edit end, coming)
    end.advance()
    broods.append(end.family.adrift.filter(brood => brood.set_out == end.month()))
  }

  Forecast { start: now, coming, planned: furnished(now, coming), end, broods }
}

pub type Fate = arrives(month: Int) | dies_out(month: Int) | extinct

pub fn Forecast.fate(self, species: Species) -> Fate {
  // Lost larvae leave no record, so there's no telling when a species that's gone died out.
  if not @start.family.survives(species) { return :extinct }
  colonies = @colonies(species)
  if colonies.first_where(colony => colony.town == canyon) is some(colony) {
    return :arrives(colony.born)
  }

  starved = colonies.map(colony => colony.last_alive + 1)
  lost = @broods.filter(brood => brood.species == species and @child_of(brood) is none)
  months = starved + lost.map(brood => brood.set_out + brood.lifespan())
  :dies_out(months.max() else panic("every species has a founder"))
}

// When a fate comes. For a species that's already gone, that counts as the month on show.
pub fn Forecast.month_of(self, fate: Fate) -> Int {
  match fate {
    :arrives(month) | :dies_out(month) => month
    :extinct => @start.month()
  }
}

pub fn Forecast.is_winning(self) -> Bool { Species.all.all(species => @end.has_arrived(species)) }

// The crossing is lost when the first species dies out, or else won when the last arrives.
pub fn Forecast.last_month(self) -> Int {
  fates = Species.all.map(species => @fate(species))
  first_loss = fates.filter(fate => fate is not :arrives(_)).map(fate => @month_of(fate)).min()
  first_loss else fates.map(fate => @month_of(fate)).max() else panic("there are three species")
}

// Time stops at a loss, though the forecast follows the other species to their end.
pub fn Forecast.is_lost_before(self, month: Int) -> Bool {
  not @is_winning() and @last_month() < month
}

// What's in the towns now, together with the pieces that will land before the crossing ends.
pub fn Forecast.stock(self) -> Larder {
  last_month = @last_month()
  furnished(@start, @coming.filter(drop => not drop.is_too_late(last_month))).larder
}

// The colony that a brood will become, unless it's going to be lost.
pub fn Forecast.child_of(self, brood: Brood) -> Colony? {
  @end.family.colonies.first_where(colony => colony.origin == brood)
}

fn Forecast.colonies(self, species: Species) -> List<Colony> {
  @end.family.colonies.filter(colony => colony.species == species)
}

// Where a species' chain ends: the place nearest the canyon that it still sends larvae from.
pub fn Forecast.frontier(self, species: Species) -> Point? {
  if @end.has_arrived(species) { return none }
  own = @broods.filter(brood => brood.species == species)
  own.min_by(brood => brood.from.squared_distance(@end.chart.canyon))?.from
}

// One brood for each different reach that the species' larvae will have from this place.
pub fn Forecast.reaches(self, species: Species, from: Point) -> List<Brood> {
  own = @broods.filter(brood => brood.species == species and brood.from == from)
  Map.of(own, brood => ((brood.current, brood.neighbors), brood)).values()
}

// The towns inside the species' ring that are nearer the canyon than the end of its chain.
pub fn Forecast.towns_ahead(self, species: Species) -> List<Size> {
  from = @frontier(species) else return []
  (goal, ring) = (@end.chart.canyon, @reaches(species, from))
  var ahead = List<Size>()
  for town, place in @end.towns {
    is_nearer = place.squared_distance(goal) < from.squared_distance(goal)
    if is_nearer and ring.any(brood => brood.can_reach(place)) { ahead.push(town) }
  }

  ahead
}

// For each species that's going to settle in this town, the next colony that it starts there.
pub fn Forecast.settlers(self, town: Int) -> List<Colony> {
  Species.all.filter_map(
    species => @colonies(species).first_where(it => it.town == town and it.born > @start.month())
  )
}

// The month in which the species next has a colony starve in this town.
pub fn Forecast.next_starving(self, species: Species, town: Int) -> Int? {
  months = @colonies(species).filter(it => it.town == town).map(it => it.last_alive + 1)
  months.first_where(month => @start.month() < month <= @end.month())
}

// The town where the species' chain breaks because its last colony starves before it can spawn.
pub fn Forecast.hungry_town(self, species: Species) -> Size? {
  remaining = @colonies(species).filter(colony => colony.last_alive >= @start.month())
  foremost =
    try remaining.min_by(it => (it.at.squared_distance(@end.chart.canyon), it.born - it.last_alive))
  is_too_brief = foremost.last_alive - foremost.born < species.maturity
  if foremost.town != canyon and is_too_brief { foremost.town } else { none }
}
