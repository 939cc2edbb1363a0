// What the page tells the player about what's going to happen, and what to do about it.
import ./rules/forecast { Fate, Forecast }
import ./rules/larder { Kind }
import ./rules/point { Point }
import ./rules/sea { Sea }
import ./rules/species { Species, eats }
import ./words { explain, town_name }

pub table needs(species: Species) -> Str {
  :worms => "bone"
  :crabs => "a rock and any food"
  :clams => "wood"
}

table ring_color(species: Species) -> Str {
  :worms => "pink"
  :crabs => "blue"
  :clams => "gold"
}

pub fn outlook(fate: Fate, now: Int) -> Text {
  match fate {
    :arrives(month) if month <= now => "Safe in the canyon"
    :arrives(month) => "Will arrive in {(month - now).with_noun("month", "months")}"
    :dies_out(month) if month <= now => "Died out"
    :dies_out(month) => "Will die out in {(month - now).with_noun("month", "months")}"
  }
}

// The next thing to do, for whichever species' chain ends farthest from the canyon.
pub fn next_step(forecast: Forecast) -> Text {
  goal = forecast.end.chart.canyon
  stranded = Species.all.filter(species => not forecast.end.has_arrived(species))
  if stranded.first_where(species => forecast.frontier(species) is none) is some(doomed) {
    return "The {doomed.name} will starve before they can spawn. Give their town more food."
  }

  if forecast.end.laid.is_empty() {
    return "The rings show how far larvae can drift. Click inside all three to start a town."
  }

  hindmost =
    stranded.min_by(species => -(forecast.frontier(species) else goal).squared_distance(goal))
  species = hindmost else return "The chain is complete. Let time run, and watch them cross."
  if not has_cargo_for(forecast.end, species) {
    return "Nothing is left for the {species.name}. Undo some pieces, and try another way."
  }

  if forecast.hungry_town(species) is some(town) {
    return "{species.label} will starve at {town_name(town)} before they spawn. Add food there."
  }

  "{species.label} need {needs(species)} inside the {ring_color(species)} ring, toward the canyon."
}

fn has_cargo_for(sea: Sea, species: Species) -> Bool {
  useful = Kind.all.filter(
    kind => eats(species, kind.material) or (kind == :rock and species.needs_rock())
  )
  useful.any(kind => sea.cargo_left(kind) > 0)
}

// What would come of dropping a piece, which the player sees before they do.
pub data Preview { heading: Text, detail: Text, forecast: Forecast? }

pub fn preview(sea: Sea, kind: Kind, place: Point) -> Preview {
  var trial = copy sea
  town = trial.lay(kind, place) catch refusal {
    return Preview { heading: explain(refusal, kind), detail: "", forecast: none }
  }

  forecast = Forecast(trial)
  settlers = forecast.settlers(town)
  residents = sea.family.residents(town)
  detail = if not settlers.is_empty() {
    "Will be settled by {listed(settlers)}"
  } else if not residents.is_empty() {
    "Home to {listed(residents)}"
  } else {
    "No larvae will settle here yet"
  }

  heading = if town < sea.towns.size { "Add to {town_name(town)}" } else { "Start a town" }
  Preview { heading, detail, forecast }
}

fn listed(group: [Species]) -> Text {
  names = group.map(species => species.name)
  last = names.size - 1
  if last == 0 { names[0] } else { "{names[..last].join(", ")} and {names[last]}" }
}
