// The sea that a player would get by dropping a plan's pieces by hand, as the claims of a voyage
// put it. None of this runs, and it's kept apart from the code that it judges. Each answer is none
// if it couldn't be done, as when a piece would be refused.
import ./month { is_next_month }
import ./plan { Drop, is_added }
import ./sea { Sea, is_under_way }

// In each month the sea moves on, and then that month's pieces are dropped, unless it's all over.
pub spec fn sea_by_hand(start: Sea, drops: [Drop], month: Int) -> Sea? {
  sea = if month <= 0 { start } else { try next_month(try sea_by_hand(start, drops, month - 1)) }
  if is_under_way(sea.family) { after_drops(sea, due_in(drops, month)) } else { sea }
}

pub spec fn due_in(drops: [Drop], month: Int) -> [Drop] {
  drops.filter(drop => drop.month == month)
}

spec fn next_month(sea: Sea) -> Sea? {
  if is_under_way(sea.family) { after_month(sea) } else { none }
}

pub spec fn after_drops(sea: Sea, drops: [Drop]) -> Sea? {
  claim if result is some(later) {
    identical(later.family, sea.family) and later.laid.size == sea.laid.size + drops.size
  }

  last = drops.last() else return sea
  after_drop(try after_drops(sea, drops[..drops.size - 1]), last)
}

pub fn after_drop(sea: Sea, drop: Drop) -> Sea? {
  var later = copy sea
  _ = later.lay(drop.kind, drop.at) catch _ { return none }
  later
}

pub fn after_month(sea: Sea) -> Sea? {
  claim if result is some(later) { is_next_month(later, sea) and later.laid == sea.laid }

  var later = copy sea
  later.advance()
  later
}

// A piece does nothing before its month.
proof fn later_drops_wait(start: Sea, drops: [Drop], others: [Drop], month: Int) {
  require month >= 0
    and every earlier in 0..=month { due_in(drops, earlier) == due_in(others, earlier) }
  claim identical(sea_by_hand(start, drops, month), sea_by_hand(start, others, month))

  if month > 0 { later_drops_wait(start, drops, others, month - 1) }
}

// Adding a drop to the plan comes to the same as dropping it on the sea as it was in that month.
pub proof fn added_drop_lands_last(
  start: Sea,
  drops: [Drop],
  others: [Drop],
  drop: Drop,
  sea: Sea,
) {
  require drop.month >= 0 and is_added(drops, others, drop)
  require identical(sea_by_hand(start, others, drop.month), some(sea))
  claim identical(
    sea_by_hand(start, drops, drop.month),
    if is_under_way(sea.family) { after_drop(sea, drop) } else { some(sea) },
  )

  // The two plans have made the same sea until now.
  if drop.month > 0 { later_drops_wait(start, drops, others, drop.month - 1) }
}

// The pieces that are down are those of the earlier months, and this month's unless it's all over.
pub proof fn due_drops_land(start: Sea, drops: [Drop], month: Int) {
  require month >= 0 and start.laid.is_empty() and every drop in drops { drop.month >= 0 }
  claim if sea_by_hand(start, drops, month) is some(sea) {
    just_landed = if is_under_way(sea.family) { due_in(drops, month).size } else { 0 }
    sea.laid.size == drops.count(drop => drop.month < month) + just_landed
  }

  if month > 0 { due_drops_land(start, drops, month - 1) }
}
