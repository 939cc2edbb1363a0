// What the page tells the player about what's going to happen, and what to do about it.
import ./rules/family { Colony }
import ./rules/forecast { Forecast }
import ./rules/hint { Shortage, hint }
import ./rules/larder { Kind }
import ./rules/plan { Drop }
import ./rules/point { Point }
import ./rules/species { Species }
import ./rules/voyage { Voyage }
import ./words { explain, town_name }

pub table needs(species: Species) -> Str {
  :worms => "bone"
  :crabs => "a rock and any food"
  :clams => "wood"
}

table ring_color(species: Species) -> Str {
  :worms => "pink"
  :crabs => "blue"
  :clams => "gold"
}

pub fn outlook(forecast: Forecast, species: Species) -> Text {
  match forecast.fate(species) {
    :arrives(month) if month <= forecast.start.month() => "Safe in the canyon"
    :arrives(month) => foretell(forecast, "arrive", month)
    :dies_out(month) => foretell(forecast, "die out", month)
    :extinct => "Died out"
  }
}

// Whatever is said of the future takes its verb from here, since time stops when a crossing ends.
table Tense | opening: Str {
  will      | "Will"
  would     | "Would"
}

fn tense(forecast: Forecast, month: Int) -> Tense {
  if forecast.is_lost_before(month) { :would } else { :will }
}

fn foretell(forecast: Forecast, event: Str, month: Int) -> Text {
  wait = (month - forecast.start.month()).with_noun("month", "months")
  "{tense(forecast, month).opening} {event} in {wait}"
}

pub fn next_step(forecast: Forecast) -> Text {
  match hint(forecast) {
    :start_a_town =>
      "The rings show how far larvae can drift. Click inside all three to start a town."
    :let_time_run => "The chain is complete. Let time run, and watch them cross."
    :feed_survivors(species) => {
      :dies_out(month) = forecast.fate(species) else panic("they're alive, and don't arrive")
      verb = tense(forecast, month).name
      "The {species.name} {verb} starve before they can spawn. Give their town more food."
    }
    :feed_hungry(species, town) => {
      month = forecast.next_starving(species, town) else panic("that's why the town is hungry")
      verb = tense(forecast, month).name
      "{species.label} {verb} starve at {town_name(town)} before they spawn. Add food there."
    }
    :extend_chain(species) => "{species.label} need {needs(species)} inside the {ring_color(species)} ring, toward the canyon."
    :bring_food(species, town) =>
      "{species.label} need food at {town_name(town)}, which has a rock."
    :bring_rock(species, town) =>
      "{species.label} need a rock at {town_name(town)}, which has food."
    :improvise(species, shortage) =>
      "{trouble(species, shortage)} The rest of the cargo may help, or you can undo some pieces."
    :undo(species) =>
      "Nothing is left for the {species.name}. Undo some pieces, and try another way."
  }
}

fn trouble(species: Species, shortage: Shortage) -> Text {
  match shortage {
    :food => "No food is left for the {species.name}."
    :rock => "No rock is left for the {species.name}."
    :room => "The {species.name} have no town with room for more food."
  }
}

// How a revised plan would end. `rescheduled` is the drop that's been given a new month, if any.
pub fn prospect(forecast: Forecast, rescheduled: Drop? = none) -> Text {
  last_month = forecast.last_month()
  warning = if rescheduled is some(drop) and drop.is_too_late(last_month) {
    "That's too late for it to land. "
  } else {
    ""
  }

  ending = if forecast.is_winning() { "won" } else { "lost" }
  "{warning}The crossing would be {ending} in month {last_month}, as the cards now show."
}

// What would come of dropping a piece, which the player sees before they do.
pub data Preview { heading: Text, detail: Text, forecast: Forecast? }

pub fn preview(voyage: Voyage, kind: Kind, place: Point) -> Preview {
  var trial = copy voyage
  town = trial.lay(kind, place) catch refusal {
    return Preview { heading: explain(refusal, kind), detail: "", forecast: none }
  }

  forecast = trial.forecast()
  residents = trial.sea.family.residents(town)
  settlers = forecast.settlers(town)
  detail = if not settlers.is_empty() {
    settling(forecast, settlers)
  } else if not residents.is_empty() {
    "Home to {listed(residents)}"
  } else {
    "No larvae will settle here yet"
  }

  // The drop may make a planned town older, and so rename it. This is the name that's on its sign.
  heading = if voyage.plan.layout.landing(kind, place) is :joins(joined) {
    "Add to {town_name(joined)}"
  } else {
    "Start a town"
  }

  Preview { heading, detail, forecast }
}

// As in "Will be settled by worms. Would be settled by clams".
fn settling(forecast: Forecast, settlers: [Colony]) -> Text {
  var sentences = List<Text>()
  for wanted in Tense.all {
    group = settlers.filter(it => tense(forecast, it.born) == wanted).map(it => it.species)
    if not group.is_empty() {
      sentences.push("{wanted.opening} be settled by {listed(group)}")
    }
  }

  sentences.join(". ")
}

fn listed(group: [Species]) -> Text {
  names = group.map(species => species.name)
  last = names.size - 1
  if last == 0 { names[0] } else { "{names[..last].join(", ")} and {names[last]}" }
}
