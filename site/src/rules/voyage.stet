// A crossing: its plan, the changes that made it, and the sea in the month on show. Replaying the
// changes gives the same plan, which is how a game is undone and restored.
import ./by_hand { added_drop_lands_last, after_month, due_drops_land, sea_by_hand }
import ./chapters { Chapter }
import ./currents { Luck }
import ./family { keeps_the_record }
import ./forecast { Forecast }
import ./larder { Kind }
import ./logbook { Change, Logbook, Step }
import ./month { is_next_month }
import ./plan { Drop, Plan, is_added, is_home, land, land_due, without }
import ./point { Point }
import ./sea { Sea, gains_one_piece, is_under_way }

pub type Voyage {
  pub readonly chapter: Chapter,
  pub readonly luck: Luck?,
  pub readonly plan: Plan,
  pub readonly sea: Sea,
  pub readonly steps: List<Step>,
  pub readonly undone_steps: List<Step>,
}
  // However the player got here, the sea is what dropping the plan's pieces by hand would have
  // made.
  claim is_by_hand(@sea, @plan.start, @plan.drops)
  // Its currents follow from the crossing and its luck alone.
  claim @sea.chart.currents == @chapter.chart(@luck).currents
    and @plan.start.chart.currents == @sea.chart.currents

spec fn is_by_hand(sea: Sea, start: Sea, drops: [Drop]) -> Bool {
  identical(sea_by_hand(start, drops, sea.month()), some(sea))
}

// No move brings other currents.
spec fn is_same_game(later: Voyage, earlier: Voyage) -> Bool {
  later.chapter == earlier.chapter
    and later.luck == earlier.luck
    and later.sea.chart.currents == earlier.sea.chart.currents
}

// Only Open Water keeps its luck.
pub fn Voyage.new(chapter: Chapter, luck: Luck?) -> Voyage {
  claim result.chapter == chapter and if chapter == :open_water { result.luck == luck }

  replay(Logbook { chapter, luck: if chapter.is_left_to_chance() { luck } else { none } })
}

// Every step goes through the rules again, and one that they refuse is left out.
pub fn replay(logbook: Logbook) -> Voyage {
  claim result.chapter == logbook.chapter and result.luck == logbook.luck

  var plan = Plan(logbook.chapter.chart(logbook.luck))
  var steps = List<Step>()
  for step in logbook.steps {
    take_step(edit plan, step) catch _ { continue }
    steps.push(step)
  }

  sea = sea_in(plan, logbook.month)
  Voyage {
    chapter: logbook.chapter,
    luck: logbook.luck,
    plan,
    sea,
    steps,
    undone_steps: logbook.undone_steps,
  }
}

fn take_step(edit plan: Plan, step: Step) {
  claim if succeeds { spares_the_rest(plan.drops, old plan, step.change) }

  match step.change {
    :drop(kind, at) => _ = plan.add(kind, at, step.month)
    :take_back(piece) => plan.take_back(piece)
    :change_month(piece, month) => plan.change_month(piece, month)
    :move_piece(piece, to) => plan.move_piece(piece, to)
    :move_town(town, to) => plan.move_town(town, to)
  }
}

// A change never loses, moves or delays a piece that it isn't about.
spec fn spares_the_rest(later: [Drop], plan: Plan, change: Change) -> Bool {
  match change {
    :drop(_, _) => any drop: Drop { is_added(later, plan.drops, drop) }
    :take_back(piece) => later == without(plan.drops, piece)
    :change_month(piece, month) =>
      is_added(later, without(plan.drops, piece), Drop { ..plan.drops[piece], month })
    :move_piece(piece, _) => later.size == plan.drops.size and every number, was in plan.drops {
      later[number] == if number == piece { Drop { ..was, at: later[number].at } } else { was }
    }
    :move_town(town, to) => later.size == plan.drops.size and every number, was in plan.drops {
      later[number] == if was.at == plan.layout.towns[town] { Drop { ..was, at: to } } else { was }
    }
  }
}

// What the plan makes of the sea by this month, or by the end of the crossing if that's sooner.
fn sea_in(plan: Plan, month: Int) -> Sea {
  claim is_by_hand(result, plan.start, plan.drops) and stops_at(result, max(month, 0))

  var sea = copy plan.start
  land_in_time(edit sea, plan.drops)
  while sea.month() < month and sea.outcome() == :under_way {
    invariant is_by_hand(sea, plan.start, plan.drops) and sea.month() <= max(month, 0)

    sea.advance()
    land_in_time(edit sea, plan.drops)
  }

  sea
}

spec fn stops_at(sea: Sea, month: Int) -> Bool {
  sea.month() == month or (sea.month() < month and not is_under_way(sea.family))
}

// A drop for the month that ends the crossing is too late.
fn land_in_time(edit sea: Sea, drops: [Drop]) {
  if sea.outcome() == :under_way { land_due(edit sea, drops) }
}

pub fn Voyage.logbook(self) -> Logbook {
  claim result.chapter == @chapter and result.luck == @luck

  Logbook {
    chapter: @chapter,
    luck: @luck,
    steps: @steps,
    undone_steps: @undone_steps,
    month: @sea.month(),
  }
}

// How many pieces have landed, if the month on show is a win.
pub fn Voyage.score(self) -> Int? {
  claim (result is none) == (@sea.outcome() != :won)
  claim if result is some(used) { used == @plan.drops.count(drop => drop.month < @sea.month()) }

  proof due_drops_land(@plan.start, @plan.drops, @sea.month())
  if @sea.outcome() == :won { @sea.laid.size } else { none }
}

pub fn Voyage.forecast(self) -> Forecast { Forecast(@sea, @plan.drops[@sea.laid.size..]) }

// Drops a piece in the month on show, and returns the number of its town.
pub fn Voyage.lay(edit self, kind: Kind, at: Point) -> Size {
  claim fails == ((old @plan.layout).landing(kind, at) is :refused(_))
  claim if fails { identical(self, old self) }
  claim is_same_game(self, old self)
  claim if succeeds {
    drop = Drop { month: @sea.month(), kind, at: @plan.layout.towns[result] }
    is_home(old @plan.layout, kind, at, drop.at)
      and is_added(@plan.drops, old @plan.drops, drop)
      and if is_under_way(old @sea.family) {
        any town in 0..@sea.towns.size { gains_one_piece(@sea, old @sea, kind, drop.at, town) }
      } else {
        identical(@sea, old @sea)
      }
  }

  claim if succeeds {
    @steps == old @steps + [Step { month: @sea.month(), change: :drop(kind, at) }]
      and @undone_steps.is_empty()
  }

  drop = @plan.add(kind, at, @sea.month())
  proof added_drop_lands_last(@plan.start, @plan.drops, old @plan.drops, drop, @sea)
  if @sea.outcome() == :under_way { land(edit @sea, drop) }
  @steps.push(Step { month: @sea.month(), change: :drop(kind, at) })
  @undone_steps.clear()
  @plan.town_at(drop.at)
}

// What the change would make of the month on show, or of the end if that's then sooner.
pub fn Voyage.revised(self, change: Change) -> Voyage {
  claim if succeeds {
    spares_the_rest(result.plan.drops, @plan, change) and stops_at(result.sea, @sea.month())
  }

  claim if succeeds { is_same_game(result, self) }

  step = Step { month: @sea.month(), change }
  var plan = copy @plan
  take_step(edit plan, step)
  sea = sea_in(plan, step.month)
  Voyage { chapter: @chapter, luck: @luck, plan, sea, steps: @steps + [step], undone_steps: [] }
}

// Time stops once the crossing is won or lost.
pub fn Voyage.advance_to(edit self, month: Int) {
  claim keeps_the_record(@sea.family, old @sea.family)
  claim identical(self, Voyage { ..old self, sea: @sea })
  claim @sea.month() == max(month, old @sea.month()) or @sea.outcome() != :under_way
  claim @sea.month() <= max(month, old @sea.month())
  claim if (old @sea).outcome() != :under_way { identical(self, old self) }

  // No piece that was down gains food, and no town moves.
  claim @sea.towns.starts_with(old @sea.towns) and every i, piece in old @sea.larder.pieces {
    now = @sea.larder.pieces[i]
    now.food <= piece.food and now.kind == piece.kind and now.town == piece.town
  }

  // The page asks for one month at a time, so all that Sea.advance claims holds for it. Then the
  // month's pieces land.
  claim if month == old @sea.month() + 1 and (old @sea).outcome() == :under_way {
    is_month_later(@sea, old @sea)
      and after_month(old @sea) is some(moved_on)
      and is_next_month(moved_on, old @sea)
  }

  while @sea.month() < month and @sea.outcome() == :under_way {
    invariant is_by_hand(@sea, @plan.start, @plan.drops)
    invariant if @sea.month() == old @sea.month() { identical(self, old self) }
    invariant if @sea.month() == old @sea.month() + 1 { is_month_later(@sea, old @sea) }

    @sea.advance()
    land_in_time(edit @sea, @plan.drops)
  }
}

spec fn is_month_later(sea: Sea, before: Sea) -> Bool {
  moved_on = after_month(before) else return false
  identical(sea.family, moved_on.family) and sea.larder.pieces.starts_with(moved_on.larder.pieces)
}

// The same plan, with another month on show.
pub fn Voyage.in_month(self, month: Int) -> Voyage {
  claim identical(result, Voyage { ..self, sea: result.sea })
    and stops_at(result.sea, max(month, 0))

  Voyage { ..self, sea: sea_in(@plan, month) }
}

// The voyage as it stood just before its latest change.
pub fn Voyage.undone(self) -> Voyage? {
  claim if result is some(other) { is_same_game(other, self) }

  var logbook = @logbook()
  step = try logbook.steps.pop()
  logbook.undone_steps.push(step)
  replay(Logbook { ..logbook, month: step.month })
}

// The voyage as it stood just after the change that was last undone.
pub fn Voyage.redone(self) -> Voyage? {
  claim if result is some(other) { is_same_game(other, self) }

  var logbook = @logbook()
  step = try logbook.undone_steps.pop()
  logbook.steps.push(step)
  replay(Logbook { ..logbook, month: step.month })
}
