// Every piece that the player has taken from the cargo, with the month and the town that it's for.
import ./chart { Chart }
import ./larder { Kind }
import ./point { Point }
import ./sea { Refusal, Sea, joining_distance }

// `at` is the middle of the piece's town, and not the spot that was clicked. So whichever piece
// lands first starts the town in the same place, and the town lasts for as long as it has any.
pub data Drop { month: Int, kind: Kind, at: Point }

// `last_month` is the one in which the crossing is won or lost.
pub fn Drop.is_too_late(self, last_month: Int) -> Bool { @month >= last_month }

pub type Plan {
  pub readonly start: Sea,         // The sea as the player finds it.
  pub readonly drops: List<Drop>,  // In the order in which they land.

  // The sea with every piece down at once. It has the cargo that's left and the room in each town,
  // and it numbers the towns as the crossing will.
  pub readonly layout: Sea,
}

pub fn Plan.new(chart: Chart) -> Plan { lay_out(Sea(chart), []) }

fn lay_out(start: Sea, take drops: List<Drop>) -> Plan {
  layout = furnished(start, drops)
  Plan { start, drops, layout }
}

// The sea with these pieces down, whatever their months.
pub fn furnished(sea: Sea, drops: [Drop]) -> Sea {
  var later = copy sea
  for drop in drops { land(edit later, drop) }
  later
}

// Lands the drops that are for the sea's month.
pub fn land_due(edit sea: Sea, drops: [Drop]) {
  for drop in drops {
    if drop.month == sea.month() { land(edit sea, drop) }
  }
}

// A piece lands as if it were dropped by hand. A plan has saved it a place, so nothing is in its
// way.
pub fn land(edit sea: Sea, drop: Drop) {
  town = sea.lay(drop.kind, drop.at) catch _ { panic("a planned piece was refused") }
  if sea.towns[town] != drop.at { panic("a planned piece missed its town") }
}

// The number of the town that's at this very place.
pub fn Plan.town_at(self, at: Point) -> Size {
  @layout.towns.find(at) else panic("every drop has a town")
}

// The middle of the town that a piece would join or start, if it were dropped here.
fn Plan.home_for(self, kind: Kind, place: Point) -> Point {
  match @layout.landing(kind, place) {
    :refused(why) => fail why
    :joins(town) => @layout.towns[town]
    :founds => place
  }
}

// A drop lands after those that already have its month.
fn schedule(drops: [Drop], drop: Drop) -> List<Drop> {
  turn = drops.find_where(other => other.month > drop.month) else drops.size
  drops[..turn] + [drop] + drops[turn..]
}

pub fn Plan.add(edit self, kind: Kind, place: Point, month: Int) -> Drop {
  if month < 0 { fail Refusal.before_the_start }
  drop = Drop { month, kind, at: @home_for(kind, place) }
  self = lay_out(@start, schedule(@drops, drop))
  drop
}

// A piece's number is its position in `drops`. Only a damaged save asks for one that isn't there.
fn Plan.drop(self, piece: Int) -> Drop { @drops.get(piece) else fail Refusal.not_the_players }

fn Plan.others(self, piece: Int) -> List<Drop> { @drops[..piece] + @drops[piece + 1..] }

pub fn Plan.take_back(edit self, piece: Int) {
  _ = @drop(piece)
  self = lay_out(@start, @others(piece))
}

pub fn Plan.change_month(edit self, piece: Int, month: Int) {
  drop = @drop(piece)
  if month < 0 { fail Refusal.before_the_start }
  if month == drop.month { fail Refusal.no_change }
  self = lay_out(@start, schedule(@others(piece), Drop { ..drop, month }))
}

// The piece is lifted first, so it isn't in its own way. It keeps its turn in its month.
pub fn Plan.move_piece(edit self, piece: Int, place: Point) {
  drop = @drop(piece)
  at = lay_out(@start, @others(piece)).home_for(drop.kind, place)
  if at == drop.at { fail Refusal.no_change }
  var drops = copy @drops
  drops[piece].at = at
  self = lay_out(@start, drops)
}

// The canyon, the whale and the wrecks come first among the towns.
pub fn Plan.is_movable(self, town: Int) -> Bool { @start.towns.size <= town < @layout.towns.size }

pub fn Plan.move_town(edit self, town: Int, place: Point) {
  if not @is_movable(town) { fail Refusal.not_the_players }
  from = @layout.towns[town]
  if place == from { fail Refusal.no_change }
  if @layout.towns.any(other => other != from and other.is_within(joining_distance, place)) {
    fail Refusal.too_close
  }

  if not @layout.chart.has_floor(place) { fail Refusal.off_chart }
  if @layout.chart.is_brine(place) { fail Refusal.in_brine }
  drops = @drops.map(drop => if drop.at == from { Drop { ..drop, at: place } } else { drop })
  self = lay_out(@start, drops)
}
