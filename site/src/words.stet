// What the page says about the sea.
import math { tau }
import ./rules/chart { Chart }
import ./rules/currents { months_per_current }
import ./rules/family { Colony, Family }
import ./rules/larder { Kind, Material }
import ./rules/plan { Drop, Plan }
import ./rules/progress { Loss }
import ./rules/sea { Refusal, Sea, canyon, joining_distance, whalefall }
import ./rules/species { Species }

// The sizes of these lists have no common factor, so 143 towns go by before a name comes again.
const first_halves = [
  "Marrow", "Lantern", "Splinter", "Ivory", "Glimmer", "Baleen", "Drift", "Tallow", "Fathom",
  "Pearl", "Hush",
]

const second_halves = [
  "gate", " Quay", "wick", " Hollow", "stead", " Row", "haven", " Cross", "mouth", " End", "bury",
  " Rest", "fold",
]

pub fn town_name(town: Size) -> Text {
  if town == canyon { return "The Canyon" }
  if town == whalefall { return "Whalefall" }
  earlier = town - whalefall - 1
  "{first_halves[earlier % first_halves.size]}{second_halves[earlier % second_halves.size]}"
}

// The portions that a town has left, as in "44 bone · 20 wood".
pub fn provisions(sea: Sea, town: Int) -> Text {
  if town == canyon { return "journey's end" }
  stocked = Material.all.filter(material => sea.larder.has_food(town, material))
  if stocked.is_empty() { return "no food" }
  stocked.map(material => "{sea.larder.portions(town, material)} {material.name}").join(" · ")
}

pub fn purpose(kind: Kind) -> Text {
  if kind == :rock { "crab shelter" } else { "{kind.portions} {kind.material.name}" }
}

// As in "1 rib, 2 logs".
pub fn pieces(drops: [Drop]) -> Text {
  counts = Kind.all.map(kind => (kind.name, drops.count(drop => drop.kind == kind)))
  counts.filter(it => it.1 > 0).map(((name, count)) => count.with_noun(name, "{name}s")).join(", ")
}

pub fn piece_name(plan: Plan, piece: Size) -> Text {
  drop = plan.drops[piece]
  "the {drop.kind.name} at {town_name(plan.town_at(drop.at))} in month {drop.month}"
}

pub fn schedule(drop: Drop, last_month: Int) -> Text {
  if drop.is_too_late(last_month) { "month {drop.month}, too late" } else { "month {drop.month}" }
}

pub fn explain(refusal: Refusal, kind: Kind) -> Text {
  match refusal {
    :none_left => "You have no {kind.name}s left."
    :off_chart => "That's past the edge of the plain."
    :in_brine => "Nothing can live in the brine."
    :at_canyon => "The canyon needs no furnishing."
    :town_full => "That town has no room for more."
    :before_the_start => "The crossing starts in month 0."
    :too_close => "A town has to be over {joining_distance} m from every other."
    :not_the_players => "The whale and the wrecks stay as they are."
    :no_change => "That's how the plan is already."
  }
}

pub fn loss(lost: Loss) -> Text {
  match lost {
    :game(chapter) => "Your game of {chapter.title} couldn't be read, so it starts afresh."
    :part_of_game(chapter) =>
      "Part of your game of {chapter.title} couldn't be read, and was left out."
    :best_score(chapter) => "Your best score for {chapter.title} couldn't be read."
    :unknown_crossing => "One crossing's save couldn't be read, and nor could its name."
    :everything => "Your save couldn't be read, so every crossing starts afresh."
  }
}

pub fn colony_name(colony: Colony) -> Text {
  home = if colony.town == canyon { "Canyon" } else { town_name(colony.town) }
  "{home} {colony.species.name}"
}

pub fn lifetime(colony: Colony, now: Int) -> Text {
  if colony.is_alive_in(now) { "{colony.born}–now" } else { "{colony.born}–{colony.last_alive}" }
}

pub fn biography(family: Family, number: Size) -> Text {
  colony = family.colonies[number]
  start = if colony.origin is some(brood) {
    birthplace = town_name(family.colonies[brood.parent].town)
    "Its larvae left {birthplace} in month {brood.set_out}, and settled in month {colony.born}."
  } else {
    "This founder was already on the whale when the story began."
  }

  if colony.is_alive_in(family.month) { return start }
  if colony.last_alive == colony.born { return "{start} It starved before its first meal." }
  "{start} It had its last meal in month {colony.last_alive}."
}

// Of a species that has died out this month.
pub fn cause_of_loss(family: Family, species: Species) -> Text {
  has_starved =
    family.colonies.any(it => it.species == species and it.is_alive_in(family.month - 1))
  if has_starved { return "Their last colony ran out of food." }
  "Their larvae found no new home in time."
}

const compass = [
  "east", "southeast", "south", "southwest", "west", "northwest", "north", "northeast",
]

pub fn current(chart: Chart, month: Size) -> Text {
  flow = chart.current_in(month)
  if flow.x == 0 and flow.y == 0 { return "Still water" }
  eighths = (F64(flow.y).atan2(F64(flow.x)) / tau * 8.0).round().to_int_clamped()
  heading = "Current runs {compass[eighths.floor_mod(8)]}"
  if chart.currents.is_steady() { return heading }
  wait = months_per_current - month % months_per_current
  "{heading}, and turns in {wait.with_noun("month", "months")}"
}
