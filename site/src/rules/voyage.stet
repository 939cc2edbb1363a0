// A crossing: its plan, the changes that made it, and the sea in the month on show. Replaying the
// changes gives the same plan, which is how a game is undone and restored.
import ./chapters { Chapter }
import ./family { keeps_the_record }
import ./forecast { Forecast }
import ./larder { Kind }
import ./logbook { Change, Logbook, Step }
import ./month { is_next_month }
import ./plan { Drop, Plan, land, land_due }
import ./point { Point }
import ./sea { Sea, gains_one_piece }

pub type Voyage {
  pub readonly chapter: Chapter,
  pub readonly plan: Plan,
  pub readonly sea: Sea,
  pub readonly steps: List<Step>,
  pub readonly undone_steps: List<Step>,
}

pub fn Voyage.new(chapter: Chapter) -> Voyage { replay(Logbook { chapter }) }

// Every step goes through the rules again, and one that they refuse is left out.
pub fn replay(logbook: Logbook) -> Voyage {
  var plan = Plan(logbook.chapter.chart())
  var steps = List<Step>()
  for step in logbook.steps {
    take_step(edit plan, step) catch _ { continue }
    steps.push(step)
  }

  sea = sea_in(plan, logbook.month)
  Voyage { chapter: logbook.chapter, plan, sea, steps, undone_steps: logbook.undone_steps }
}

fn take_step(edit plan: Plan, step: Step) {
  match step.change {
    :drop(kind, at) => _ = plan.add(kind, at, step.month)
    :take_back(piece) => plan.take_back(piece)
    :change_month(piece, month) => plan.change_month(piece, month)
    :move_piece(piece, to) => plan.move_piece(piece, to)
    :move_town(town, to) => plan.move_town(town, to)
  }
}

// What the plan makes of the sea by this month, or by the end of the crossing if that's sooner.
fn sea_in(plan: Plan, month: Int) -> Sea {
  var sea = copy plan.start
  land_due(edit sea, plan.drops)
  while sea.month() < month and sea.outcome() == :under_way { run_month(edit sea, plan.drops) }
  sea
}

// A drop for the month that ends the crossing is too late.
fn run_month(edit sea: Sea, drops: [Drop]) {
  sea.advance()
  if sea.outcome() == :under_way { land_due(edit sea, drops) }
}

pub fn Voyage.logbook(self) -> Logbook {
  Logbook { chapter: @chapter, steps: @steps, undone_steps: @undone_steps, month: @sea.month() }
}

pub fn Voyage.forecast(self) -> Forecast { Forecast(@sea, @plan.drops[@sea.laid.size..]) }

// Drops a piece in the month on show, and returns the number of its town.
pub fn Voyage.lay(edit self, kind: Kind, at: Point) -> Size {
  claim fails == ((old @plan.layout).landing(kind, at) is :refused(_))
  claim if fails { identical(self, old self) }

  drop = @plan.add(kind, at, @sea.month())
  if @sea.outcome() == :under_way { land(edit @sea, drop) }
  @steps.push(Step { month: @sea.month(), change: :drop(kind, at) })
  @undone_steps.clear()
  @plan.town_at(drop.at)
}

// What the change would make of the month on show, or of the end if that's then sooner.
pub fn Voyage.revised(self, change: Change) -> Voyage {
  step = Step { month: @sea.month(), change }
  var plan = copy @plan
  take_step(edit plan, step)
  sea = sea_in(plan, step.month)
  Voyage { chapter: @chapter, plan, sea, steps: @steps + [step], undone_steps: [] }
}

// Time stops once the crossing is won or lost.
pub fn Voyage.advance_to(edit self, month: Int) {
  claim keeps_the_record(@sea.family, old @sea.family)
  claim identical(self, Voyage { ..old self, sea: @sea })
  claim @sea.month() == max(month, old @sea.month()) or @sea.outcome() != :under_way
  claim @sea.month() <= max(month, old @sea.month())
  claim if (old @sea).outcome() != :under_way { identical(self, old self) }

  while @sea.month() < month and @sea.outcome() == :under_way { run_month(edit @sea, @plan.drops) }
}

// The same plan, with another month on show.
pub fn Voyage.in_month(self, month: Int) -> Voyage { Voyage { ..self, sea: sea_in(@plan, month) } }

// The voyage as it stood just before its latest change.
pub fn Voyage.undone(self) -> Voyage? {
  var logbook = @logbook()
  step = try logbook.steps.pop()
  logbook.undone_steps.push(step)
  replay(Logbook { ..logbook, month: step.month })
}

// The voyage as it stood just after the change that was last undone.
pub fn Voyage.redone(self) -> Voyage? {
  var logbook = @logbook()
  step = try logbook.undone_steps.pop()
  logbook.steps.push(step)
  replay(Logbook { ..logbook, month: step.month })
}
