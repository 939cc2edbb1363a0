// Every piece that the player has taken from the cargo, with the month and the town that it's for.
import ./by_hand { after_drop, after_drops, due_in }
import ./chart { Chart }
import ./larder { Kind }
import ./point { Point, squared_gap }
import ./sea { Refusal, Sea, gains_one_piece, is_firm, joining_distance }

// `at` is the middle of the piece's town, and not the spot that was clicked. So whichever piece
// lands first starts the town in the same place, and the town lasts for as long as it has any.
pub data Drop { month: Int, kind: Kind, at: Point }

// `last_month` is the one in which the crossing is won or lost.
pub fn Drop.is_too_late(self, last_month: Int) -> Bool { @month >= last_month }

pub type Plan {
  pub readonly start: Sea,         // The sea as the player finds it.
  pub readonly drops: List<Drop>,  // In the order in which they land.

  // The sea with every piece down at once. It has the cargo that's left and the room in each town,
  // and it numbers the towns as the crossing will.
  pub readonly layout: Sea,
}
  claim @start.month() == 0 and @start.laid.is_empty() and is_in_order(@drops)
  // Every piece could be dropped by hand, so none is beyond the cargo or its town's room.
  claim identical(after_drops(@start, @drops), some(@layout))
  // What has left the cargo is just what's in the plan, once each.
  claim @layout.laid == @drops.map(drop => drop.kind) and identical(@layout.chart, @start.chart)

spec fn is_in_order(drops: [Drop]) -> Bool {
  every later, drop in drops {
    drop.month >= 0 and every earlier in 0..later { drops[earlier].month <= drop.month }
  }
}

pub fn Plan.new(chart: Chart) -> Plan { lay_out(Sea(chart), []) }

fn lay_out(take start: Sea, take drops: List<Drop>) -> Plan {
  proved require start.month() == 0 and start.laid.is_empty() and is_in_order(drops)
  claim identical(result.start, start) and result.drops == drops

  layout = furnished(start, drops)
  Plan { start, drops, layout }
}

// The sea with these pieces down, whatever their months.
pub fn furnished(sea: Sea, drops: [Drop]) -> Sea {
  claim identical(after_drops(sea, drops), some(result)) and identical(result.chart, sea.chart)
  claim result.laid == sea.laid + drops.map(drop => drop.kind)

  var later = copy sea
  for i, drop in drops {
    invariant identical(after_drops(sea, drops[..i]), some(later))

    land(edit later, drop)
  }

  later
}

// Lands the drops that are for the sea's month.
pub fn land_due(edit sea: Sea, drops: [Drop]) {
  claim identical(after_drops(old sea, due_in(drops, old sea.month())), some(sea))
  claim sea.larder.pieces.starts_with(old sea.larder.pieces)
    and sea.towns.starts_with(old sea.towns)

  for i, drop in drops {
    invariant identical(after_drops(old sea, due_in(drops[..i], old sea.month())), some(sea))

    if drop.month == sea.month() { land(edit sea, drop) }
  }
}

// A piece lands as if it were dropped by hand. A plan has saved it a place, so nothing is in its
// way.
pub fn land(edit sea: Sea, drop: Drop) {
  claim identical(after_drop(old sea, drop), some(sea))
  claim any town in 0..sea.towns.size {
    sea.towns[town] == drop.at and gains_one_piece(sea, old sea, drop.kind, drop.at, town)
  }

  town = sea.lay(drop.kind, drop.at) catch _ { panic("a planned piece was refused") }
  if sea.towns[town] != drop.at { panic("a planned piece missed its town") }
}

// The number of the town that's at this very place.
pub fn Plan.town_at(self, at: Point) -> Size {
  @layout.towns.find(at) else panic("every drop has a town")
}

// The middle of the town that a piece would join or start, if it were dropped here.
fn Plan.home_for(self, kind: Kind, place: Point) -> Point {
  claim fails == (@layout.landing(kind, place) is :refused(_))
  claim if succeeds { is_home(@layout, kind, place, result) }

  match @layout.landing(kind, place) {
    :refused(why) => fail why
    :joins(town) => @layout.towns[town]
    :founds => place
  }
}

pub spec fn is_home(layout: Sea, kind: Kind, place: Point, at: Point) -> Bool {
  match layout.landing(kind, place) {
    :refused(_) => false
    :joins(town) => at == layout.towns[town]
    :founds => at == place
  }
}

// This drop is now the last of its month. Every other is as it was, and keeps its turn.
pub spec fn is_added(later: [Drop], earlier: [Drop], drop: Drop) -> Bool {
  every month: Int {
    due_in(later, month)
      == if month == drop.month { due_in(earlier, month) + [drop] } else { due_in(earlier, month) }
  }
}

// A drop lands after those that already have its month.
fn schedule(drops: [Drop], drop: Drop) -> List<Drop> {
  proved require is_in_order(drops) and drop.month >= 0
  claim is_in_order(result) and is_added(result, drops, drop)

  turn = drops.find_where(other => other.month > drop.month) else drops.size
  drops[..turn] + [drop] + drops[turn..]
}

pub fn Plan.add(edit self, kind: Kind, place: Point, month: Int) -> Drop {
  claim fails == (month < 0 or (old @layout).landing(kind, place) is :refused(_))
  claim if fails {
    identical(self, old self)
  } else {
    result.kind == kind
      and result.month == month
      and is_home(old @layout, kind, place, result.at)
      and is_added(@drops, old @drops, result)
      and identical(@start, old @start)
  }

  if month < 0 { fail Refusal.before_the_start }
  drop = Drop { month, kind, at: @home_for(kind, place) }
  self = lay_out(@start, schedule(@drops, drop))
  drop
}

// A piece's number is its position in `drops`. Only a damaged save asks for one that isn't there.
fn Plan.drop(self, piece: Int) -> Drop { @drops.get(piece) else fail Refusal.not_the_players }

fn Plan.others(self, piece: Int) -> List<Drop> { @drops[..piece] + @drops[piece + 1..] }

pub spec fn without(drops: [Drop], piece: Int) -> [Drop] { drops[..piece] + drops[piece + 1..] }

pub fn Plan.take_back(edit self, piece: Int) {
  claim succeeds == (0 <= piece < old @drops.size)
  claim if fails { identical(self, old self) } else { @drops == without(old @drops, piece) }
  claim identical(@start, old @start)

  _ = @drop(piece)
  self = lay_out(@start, @others(piece))
}

pub fn Plan.change_month(edit self, piece: Int, month: Int) {
  claim succeeds
    == (0 <= piece < old @drops.size and month >= 0 and month != (old @drops)[piece].month)
  claim if fails {
    identical(self, old self)
  } else {
    is_added(@drops, without(old @drops, piece), Drop { ..(old @drops)[piece], month })
  }

  claim identical(@start, old @start)

  drop = @drop(piece)
  if month < 0 { fail Refusal.before_the_start }
  if month == drop.month { fail Refusal.no_change }
  self = lay_out(@start, schedule(@others(piece), Drop { ..drop, month }))
}

// The piece is lifted first, so it isn't in its own way. It keeps its turn in its month.
pub fn Plan.move_piece(edit self, piece: Int, place: Point) {
  claim if fails {
    identical(self, old self)
  } else {
    @drops.size == old @drops.size and every number, was in old @drops {
      @drops[number] == if number == piece { Drop { ..was, at: @drops[piece].at } } else { was }
    }
  }

  claim identical(@start, old @start)

  // It goes where a drop would, if it weren't in the plan.
  claim if 0 <= piece < old @drops.size
      and after_drops(@start, without(old @drops, piece)) is some(rest) {
    was = (old @drops)[piece]
    if succeeds {
      is_home(rest, was.kind, place, @drops[piece].at)
    } else {
      rest.landing(was.kind, place) is :refused(_) or is_home(rest, was.kind, place, was.at)
    }
  }

  drop = @drop(piece)
  at = lay_out(@start, @others(piece)).home_for(drop.kind, place)
  if at == drop.at { fail Refusal.no_change }
  var drops = copy @drops
  drops[piece].at = at
  self = lay_out(@start, drops)
}

// The canyon, the whale and the wrecks come first among the towns.
pub fn Plan.is_movable(self, town: Int) -> Bool { @start.towns.size <= town < @layout.towns.size }

pub fn Plan.move_town(edit self, town: Int, place: Point) {
  spec towns = old @layout.towns
  claim succeeds
    == (old @start.towns.size <= town < towns.size
      and place != towns[town]
      and is_firm(old @layout, place)
      and every other in towns {
        other == towns[town] or squared_gap(place, other) > joining_distance * joining_distance
      })

  claim if fails {
    identical(self, old self)
  } else {
    @drops.size == old @drops.size and every number, was in old @drops {
      @drops[number] == if was.at == towns[town] { Drop { ..was, at: place } } else { was }
    }
  }

  claim identical(@start, old @start)

  if not @is_movable(town) { fail Refusal.not_the_players }
  from = @layout.towns[town]
  if place == from { fail Refusal.no_change }
  if @layout.towns.any(other => other != from and other.is_within(joining_distance, place)) {
    fail Refusal.too_close
  }

  if not @layout.chart.has_floor(place) { fail Refusal.off_chart }
  if @layout.chart.is_brine(place) { fail Refusal.in_brine }
  drops = @drops.map(drop => if drop.at == from { Drop { ..drop, at: place } } else { drop })
  self = lay_out(@start, drops)
}
