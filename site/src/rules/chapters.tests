import random
import ./games { all_currents, any_luck, solution }
import ./larder { Kind }
import ./logbook { Change }
import ./sea { Sea }
import ./species { Species }
import ./voyage { Voyage }

test "every crossing can be won with all of its stars" {
  for chapter in Chapter.all {
    var sea = Sea(chapter.chart(old_currents))
    for (month, place, kinds) in solution(chapter) {
      while sea.month() < month { sea.advance() }
      for kind in kinds { _ = sea.lay(kind, place) }
    }

    while sea.outcome() == :under_way { sea.advance() }
    expect (chapter, sea.outcome()) == (chapter, :won)
    expect chapter.stars(sea.laid.size) == max_stars
  }
}

// How many towns the three species would get to, each counted by itself.
fn headway(voyage: Voyage) -> Int {
  Set.of(voyage.forecast().end.family.colonies.map(it => (it.species, it.town))).size
}

// Starts from an even chain, and keeps each small revision that does no harm, as a player might.
fn tinker(luck: Luck) -> Voyage {
  var dice = random.new(luck)
  var voyage = Voyage(:open_water, luck)
  for x in [450, 710, 970, 1230] {
    for kind in [Kind.skull, Kind.log, Kind.rock] { _ = voyage.lay(kind, Point(x, 400)) }
  }

  for _ in 0..2000 {
    if voyage.forecast().is_winning() { break }
    piece = dice.below(voyage.plan.drops.size)
    at = voyage.plan.drops[piece].at
    change: Change = if dice.chance(0.5) {
      :change_month(piece, dice.below(at.x / 20))
    } else {
      :move_town(voyage.plan.town_at(at), Point(at.x + dice.between(-30, 30), at.y))
    }

    revised = voyage.revised(change) catch _ { continue }
    if headway(revised) >= headway(voyage) { voyage = revised }
  }

  voyage
}

test "Open Water can be won with all of its stars, in each of a hundred games" {
  set_time_limit(120s)
  end = tinker(Luck(each(0..100))).in_month(999).sea
  expect end.outcome() == :won and Chapter.open_water.stars(end.laid.size) == max_stars
}

test "no crossing wins itself" {
  for chapter in Chapter.all {
    var sea = Sea(chapter.chart(old_currents))
    while sea.outcome() == :under_way { sea.advance() }
    expect sea.outcome() is :lost(_)
  }
}

test "every pool has a label, and every label is in brine" {
  for chart in Chapter.all.map(chapter => chapter.floor()) {
    expect chart.brine_labels.all(place => chart.is_brine(place))
    for pool in chart.shores.filter(it => not chart.islands().has(it)) {
      expect chart.brine_labels.any(place => Chart { ..chart, shores: [pool] }.is_brine(place))
    }
  }
}

expect Chapter.all.map(chapter => chapter.floor().islands().size) == [0, 0, 0, 4, 0, 0]

// The proof of reach_misses_nothing needs this, and so does the drawing of the rings.
test "larvae outswim every current" {
  for current in all_currents() {
    expect Species.all.all(species => current.is_within(species.speed, Point(0, 0)))
  }
}

expect [6, 7, 8, 9].map(pieces => Chapter.first_fall.stars(pieces)) == [3, 2, 2, 1]

test "a crossing's floor has no current, so it can't be taken for a game from an old save" {
  for chapter in Chapter.all {
    expect chapter.floor()
      == Chart { ..chapter.chart(old_currents), currents: :in_turn([Point(0, 0)]) }
  }
}

test "README.md's way to win First Fall allows for rough aim" {
  first = Point(each(480, 490, 500), each(290, 320, 350))
  for off in [-40, -20, 0, 20, 40] {
    var voyage = Voyage(:first_fall, any_luck)
    for at in [first, Point((first.x + 1000) / 2 + off, (first.y + 280) / 2)] {
      for kind in [Kind.skull, Kind.rock, Kind.log] { _ = voyage.lay(kind, at) }
    }

    end = voyage.in_month(99).sea
    expect end.outcome() == :won and 42 <= end.month() <= 44
  }
}
