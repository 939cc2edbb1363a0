// Every piece that the player has taken from the cargo, with the month and the town that it's for.
import ./chart { Chart }
import ./larder { Kind }
import ./point { Point }
import ./sea { Refusal, Sea }

// `at` is the middle of the piece's town, and not the spot that was clicked. So whichever piece
// lands first starts the town in the same place, and the town lasts for as long as it has any.
pub data Drop { month: Int, kind: Kind, at: Point }

// `last_month` is the one in which the crossing is won or lost.
pub fn Drop.is_too_late(self, last_month: Int) -> Bool { @month >= last_month }

pub type Plan {
  pub readonly start: Sea,         // The sea as the player finds it.
  pub readonly drops: List<Drop>,  // In the order in which they land.

  // The sea with every piece down at once. It has the cargo that's left and the room in each town,
  // and it numbers the towns as the crossing will.
  pub readonly layout: Sea,
}

pub fn Plan.new(chart: Chart) -> Plan { lay_out(Sea(chart), []) }

fn lay_out(start: Sea, take drops: List<Drop>) -> Plan {
  layout = furnished(start, drops)
  Plan { start, drops, layout }
}

// The sea with these pieces down, whatever their months.
pub fn furnished(sea: Sea, drops: [Drop]) -> Sea {
  var later = copy sea
  for drop in drops { land(edit later, drop) }
  later
}

// Lands the drops that are for the sea's month.
pub fn land_due(edit sea: Sea, drops: [Drop]) {
  for drop in drops {
    if drop.month == sea.month() { land(edit sea, drop) }
  }
}

// A piece lands as if it were dropped by hand. A plan has saved it a place, so nothing is in its
// way.
pub fn land(edit sea: Sea, drop: Drop) {
  town = sea.lay(drop.kind, drop.at) catch _ { panic("a planned piece was refused") }
  if sea.towns[town] != drop.at { panic("a planned piece missed its town") }
}

// The number of the town that's at this very place.
pub fn Plan.town_at(self, at: Point) -> Size {
  @layout.towns.find(at) else panic("every drop has a town")
}

// The middle of the town that a piece would join or start, if it were dropped here.
fn Plan.home_for(self, kind: Kind, place: Point) -> Point {
  match @layout.landing(kind, place) {
    :refused(why) => fail why
    :joins(town) => @layout.towns[town]
    :founds => place
  }
}

// A drop lands after those that already have its month.
fn schedule(drops: [Drop], drop: Drop) -> List<Drop> {
  turn = drops.find_where(other => other.month > drop.month) else drops.size
  drops[..turn] + [drop] + drops[turn..]
}

pub fn Plan.add(edit self, kind: Kind, place: Point, month: Int) -> Drop {
  if month < 0 { fail Refusal.before_the_start }
  drop = Drop { month, kind, at: @home_for(kind, place) }
  self = lay_out(@start, schedule(@drops, drop))
  drop
}
