// What the page says about the sea.
import ./rules/larder { Kind, Material }
import ./rules/sea { Refusal, Sea, canyon, whalefall }

// The sizes of these lists have no common factor, so 143 towns go by before a name comes again.
const first_halves = [
  "Marrow", "Lantern", "Splinter", "Ivory", "Glimmer", "Baleen", "Drift", "Tallow", "Fathom",
  "Pearl", "Hush",
]

const second_halves = [
  "gate", " Quay", "wick", " Hollow", "stead", " Row", "haven", " Cross", "mouth", " End", "bury",
  " Rest", "fold",
]

pub fn town_name(town: Size) -> Text {
  if town == canyon { return "The Canyon" }
  if town == whalefall { return "Whalefall" }
  earlier = town - whalefall - 1
  "{first_halves[earlier % first_halves.size]}{second_halves[earlier % second_halves.size]}"
}

// The portions that a town has left, as in "44 bone · 20 wood".
pub fn provisions(sea: Sea, town: Int) -> Text {
  if town == canyon { return "journey's end" }
  stocked = Material.all.filter(material => sea.larder.has_food(town, material))
  if stocked.is_empty() { return "no food" }
  stocked.map(material => "{sea.larder.portions(town, material)} {material.name}").join(" · ")
}

pub fn purpose(kind: Kind) -> Text {
  if kind == :rock { "crab shelter" } else { "{kind.portions} {kind.material.name}" }
}

pub fn explain(refusal: Refusal, kind: Kind) -> Text {
  match refusal {
    :none_left => "You have no {kind.name}s left."
    :off_chart => "That's past the edge of the plain."
    :in_brine => "Nothing can live in the brine."
    :at_canyon => "The canyon needs no furnishing."
    :town_full => "That town has no room for more."
  }
}
