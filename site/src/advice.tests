import random { Rng }
import ./helpers
import ./rules/chapters { Chapter, old_currents }
import ./rules/chart { Chart }
import ./rules/currents { Luck }
import ./rules/games { any_luck }
import ./rules/sea { Sea }

test "the advice never asks for a piece when nothing of use is left" {
  var sea = Sea(Chart { ..Chapter.first_fall.chart(any_luck), cargo: [(:log, 2)] })
  _ = sea.lay(:log, Point(450, 300))
  expect next_step(Forecast(sea))
    == "No food is left for the worms. The rest of the cargo may help, or you can undo some pieces."
  _ = sea.lay(:log, Point(450, 300))
  expect next_step(Forecast(sea))
    == "Nothing is left for the worms. Undo some pieces, and try another way."
}

// Without a log the clams die out in month 28, and time stops before the worms can starve.
test "a colony that lands on a crumb, with nobody behind it, is its species' last hope" {
  has_log = each(false, true)
  var sea = Sea(Chapter.first_fall.chart(any_luck))
  for _ in 0..27 { sea.advance() }
  for kind in [Kind.rib, Kind.rock] { _ = sea.lay(kind, Point(450, 300)) }
  if has_log { _ = sea.lay(:log, Point(450, 300)) }
  sea.advance()
  verb = if has_log { "will" } else { "would" }
  expect next_step(Forecast(sea))
    == "The worms {verb} starve before they can spawn. Give their town more food."
}

fn lay(edit sea: Sea, kinds: [Kind], x: Int) {
  for kind in kinds { _ = sea.lay(kind, Point(x, 300)) }
}

fn first_fall_with(cargo: List<(Kind, Int)>) -> Sea {
  Sea(Chart { ..Chapter.first_fall.chart(any_luck), cargo })
}

test "once the rocks are gone, the advice doesn't ask for one" {
  var sea = Sea(Chapter.first_fall.chart(any_luck))
  for x in [350, 550] { lay(edit sea, [:skull, :log, :rock], x) }
  lay(edit sea, [:rib, :log], 770)
  expect next_step(Forecast(sea))
    == "No rock is left for the crabs. The rest of the cargo may help, or you can undo some pieces."
}

test "if the last rock already lies ahead, the advice asks only for food there" {
  var sea = Sea(Chapter.first_fall.chart(any_luck))
  lay(edit sea, [:skull, :log], 350)
  lay(edit sea, [:rock, :rock], 580)
  expect next_step(Forecast(sea)) == "Crabs need food at Lantern Quay, which has a rock."
  lay(edit sea, [:skull], 580)
  expect Forecast(sea).frontier(:crabs) == Point(580, 300)
}

test "with only rocks left, the advice asks for one where there's food, and then for no more" {
  var sea = first_fall_with([(:skull, 1), (:log, 1), (:rock, 2)])
  lay(edit sea, [:skull, :log], 450)
  expect next_step(Forecast(sea)) == "Crabs need a rock at Marrowgate, which has food."

  sea = first_fall_with([(:rib, 1), (:rock, 2)])
  lay(edit sea, [:rib, :rock], 470)
  expect Forecast(sea).hungry_town(:crabs) is not none
  expect next_step(Forecast(sea))
    == "No food is left for the crabs. The rest of the cargo may help, or you can undo some pieces."
}

test "the advice doesn't send food to a town that's full" {
  var sea = first_fall_with([(:rib, 2), (:rock, 7)])
  lay(edit sea, [:rib, :rock, :rock, :rock, :rock, :rock], 470)
  expect next_step(Forecast(sea))
    == "Crabs will starve at Marrowgate before they spawn. Add food there."
  lay(edit sea, [:rock], 470)
  expect next_step(Forecast(sea))
    == "Crabs need a rock and any food inside the blue ring, toward the canyon."
}

test "a species' last hope can't be fed without food, or without room" {
  for (ribs, rocks, said) in [
    (1, 1, "Nothing is left for the worms. Undo some pieces, and try another way."),
    (
      2,
      6,
      "The worms have no town with room for more food. The rest of the cargo may help, or you can undo some pieces.",
    ),
  ] {
    var sea = first_fall_with([(:rib, ribs), (:rock, rocks)])
    for _ in 0..27 { sea.advance() }
    lay(edit sea, [:rib], 450)
    lay(edit sea, List.filled(rocks, Kind.rock), 450)
    sea.advance()
    expect next_step(Forecast(sea)) == said
  }
}

// Crabs eat bone before wood, so a rib leaves more of the log for the clams.
test "the advice doesn't give up on the clams while a rib would save them" {
  var sea = Sea(Chapter.first_fall.chart(any_luck))
  lay(edit sea, [:skull, :log, :log, :rock], 450)
  lay(edit sea, [:rib, :log, :rock], 730)
  expect next_step(Forecast(sea))
    == "No food is left for the clams. The rest of the cargo may help, or you can undo some pieces."
  lay(edit sea, [:rib], 730)
  expect next_step(Forecast(sea)) == "The chain is complete. Let time run, and watch them cross."
}

fn planned(kinds: [Kind], x: Int, month: Int) -> List<Drop> {
  kinds.map(kind => Drop { month, kind, at: Point(x, 300) })
}

test "the advice allows for pieces that are only planned" {
  sea = Sea(Chapter.first_fall.chart(any_luck))
  expect next_step(Forecast(sea, planned([:rib, :rock], 470, 3)))
    == "Crabs will starve at Marrowgate before they spawn. Add food there."
  chain = planned([:skull, :log, :rock], 450, 3) + planned([:skull, :log, :rock], 730, 12)
  expect next_step(Forecast(sea, chain))
    == "The chain is complete. Let time run, and watch them cross."
}

test "the advice doesn't count on a rock that's too late, or ask for it again" {
  var sea = Sea(Chapter.first_fall.chart(any_luck))
  lay(edit sea, [:skull, :log], 350)
  lay(edit sea, [:rib], 580)
  expect next_step(Forecast(sea, planned([:rock, :rock], 580, 99)))
    == "No rock is left for the crabs. The rest of the cargo may help, or you can undo some pieces."
}

test "in any game, the player can drop whatever the advice asks for" (
  chapter: Chapter,
  seed: u32,
  luck: Luck?,
) {
  set_time_limit(120s)
  history = games.play(chapter, seed, luck)
  for i, sea in history {
    if i % 8 == 0 or sea.laid != history[i - 1].laid { check_advice(sea) }
  }
}

// This goes by the words alone, as the player does.
fn check_advice(sea: Sea) {
  said = next_step(Forecast(sea)).lower_ascii()
  if said.contains("undo") or said.contains("complete") { return }
  meals: List<Kind> = if said.contains("worms") {
    [:rib, :skull]
  } else if said.contains("clams") {
    [:log]
  } else {
    [:rib, :skull, :log]
  }

  is_possible = places_meant(sea, said).any(place => {
    (said.contains("need a rock at") or meals.any(kind => can_drop(sea, kind, place)))
      and (not said.contains("need a rock") or can_drop(sea, :rock, place))
  })

  expect (said, is_possible) == (said, true)
}

fn places_meant(sea: Sea, said: Str) -> List<Point> {
  for town, place in sea.towns {
    if said.contains(" at {town_name(town).lower_ascii()}") { return [place] }
  }

  if said.contains("their town") {
    named = sea.family.colonies.filter(colony => said.contains(colony.species.name))
    return named.filter(colony => colony.is_alive_in(sea.month())).map(colony => colony.at)
  }

  forecast = Forecast(sea)
  var places = List.filled_by(50 * 25, i => Point(i % 50 * 40, i / 50 * 40))
  for species in Species.all.filter(it => said.contains(it.name) or said.contains("all three")) {
    ring = forecast.reaches(species, forecast.frontier(species) else return [])
    places.retain(place => ring.any(brood => brood.can_reach(place)))
  }

  places
}

fn can_drop(sea: Sea, kind: Kind, place: Point) -> Bool {
  sea.landing(kind, place) is not :refused(_)
}

test "the advice never gives up on a player who is following a solution" {
  for chapter in Chapter.all {
    var sea = Sea(chapter.chart(old_currents))
    for (month, place, kinds) in games.solution(chapter) {
      while sea.month() < month { sea.advance() }
      for kind in kinds {
        expect not next_step(Forecast(sea)).lower_ascii().contains("undo")
        _ = sea.lay(kind, place)
      }
    }

    expect next_step(Forecast(sea)) == "The chain is complete. Let time run, and watch them cross."
  }
}

test "a preview names the residents of a town, or says why a piece can't go there" {
  voyage = Voyage(:brine_lake, any_luck)
  expect preview(voyage, :rib, voyage.sea.chart.whale).detail == "Home to worms, crabs and clams"
  expect preview(voyage, :rib, Point(700, 200)).heading == "Nothing can live in the brine."
}

test "a preview allows for a town that's only planned, and for what's to land in it" {
  var voyage = Voyage(:first_fall, any_luck).in_month(10)
  _ = voyage.lay(:log, Point(450, 300))
  shown = preview(voyage.in_month(0), :rock, Point(540, 300))
  expect (shown.heading, shown.detail)
    == ("Add to Marrowgate", "Will be settled by crabs and clams")
}

test "a preview calls a planned town by the name on its sign" {
  var voyage = Voyage(:first_fall, any_luck).in_month(10)
  for x in [450, 730] { _ = voyage.lay(:log, Point(x, 300)) }
  expect preview(voyage.in_month(0), :rock, Point(730, 300)).heading == "Add to Lantern Quay"
}

fn cards(voyage: Voyage) -> List<Text> {
  Species.all.map(species => outlook(voyage.forecast(), species))
}

test "the cards follow the month of the last rock on The Brine Lake" {
  voyage = games.solved(:brine_lake, any_luck)
  expect cards(voyage.revised(:change_month(8, 19))) == helpers.arrivals([52, 61, 63])
  expect cards(voyage.revised(:change_month(8, 18)))
    == ["Will arrive in 52 months", "Would arrive in 60 months", "Will die out in 55 months"]
}

test "a card counts down to the last month" {
  var sea = Sea(Chapter.first_fall.chart(any_luck))
  for _ in 0..27 { sea.advance() }
  expect outlook(Forecast(sea), :worms) == "Will die out in 1 month"
  sea.advance()
  expect outlook(Forecast(sea), :worms) == "Died out"
}

test "a card says Will of just what happens before time stops" (
  chapter: Chapter,
  seed: u32,
  luck: Luck?,
) {
  set_time_limit(120s)
  history = games.play(chapter, seed, luck)
  for now in [history[Int(seed) % history.size], history[history.size - 1]] {
    var end = copy now
    while end.outcome() == :under_way { end.advance() }
    for species in Species.all.filter(it => now.family.survives(it) and not now.has_arrived(it)) {
      said = outlook(Forecast(now), species)
      expect (said, said.starts_with("Will arrive")) == (said, end.has_arrived(species))
      expect (said, said.starts_with("Will die out")) == (said, not end.family.survives(species))
    }
  }
}

// Part of a solution, with some pieces late, changed or astray, seen from some month before its
// end.
fn careless_plan(chapter: Chapter, luck: Luck?, edit dice: Rng) -> Voyage {
  var voyage = Voyage(chapter, luck)
  for (month, place, kinds) in games.solution(chapter) {
    at = Point(place.x + dice.below(40), place.y)
    for kind in kinds {
      if dice.chance(0.2) { continue }
      voyage = voyage.in_month(if dice.chance(0.4) { dice.below(45) } else { month })
      _ = voyage.lay(if kind == :skull and dice.chance(0.4) { :rib } else { kind }, at) catch _ {
        continue
      }
    }
  }

  voyage.in_month(dice.below(voyage.in_month(999).sea.month()))
}

// What a sentence of the caption says after these words, if there's such a sentence.
fn named_after(words: Str, said: Str) -> List<Species> {
  sentence = (said.cut_text(words).1 else "").cut('.').0
  Species.all.filter(species => sentence.contains(species.name))
}

// These two go by the words alone, and then play the game to its end.
test "the caption says Will of just the settlers who come, and Would of the rest" (
  chapter: Chapter,
  seed: u32,
  luck: Luck?,
) {
  set_time_limit(120s)
  var dice = random.new(seed)
  voyage = careless_plan(chapter, luck, edit dice)
  for (_, place, kinds) in games.solution(chapter) {
    var played = copy voyage
    town = played.lay(kinds[0], place) catch _ { continue }
    foreseen = played.forecast().end.family.colonies
    played.advance_to(999)
    [came, would_come] = [played.sea.family.colonies, foreseen].map(colonies => {
      newcomers = colonies.filter(it => it.town == town and it.born > voyage.sea.month())
      Species.all.filter(species => newcomers.any(it => it.species == species))
    }) else panic("there are two")

    said = preview(voyage, kinds[0], place).detail
    expect (said, named_after("Will be", said)) == (said, came)
    expect (said, named_after("Would be", said))
      == (said, would_come.filter(it => not came.has(it)))
  }
}

test "the advice says will of just the starving that happens" {
  set_time_limit(120s)
  var seen = Set<(Bool, Bool)>()
  for seed in 0..3000 {
    var dice = random.new(seed)
    voyage = careless_plan(Chapter.all[seed % Chapter.all.size], Luck(seed), edit dice)
    said = next_step(voyage.forecast()).lower_ascii()
    if not said.contains("starve") { continue }
    species = Species.all.first_where(it => said.contains(it.name)) else panic("it names one")
    family = voyage.in_month(999).sea.family
    is_whole_species = said.starts_with("the ")
    starves = if is_whole_species {
      not family.survives(species)
    } else {
      family.colonies.any(it => {
        it.species == species
          and said.contains(" at {town_name(it.town).lower_ascii()} ")
          and voyage.sea.month() <= it.last_alive < family.month
          and it.last_alive - it.born < species.maturity
      })
    }

    expect (seed, said, said.contains(if starves { "will" } else { "would" })) == (seed, said, true)
    seen.add((is_whole_species, starves))
  }

  // Both sentences came up, with both words.
  expect seen.size == 4
}
