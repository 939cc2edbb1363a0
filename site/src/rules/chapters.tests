import ./games { all_currents, solution }
import ./sea { Sea }
import ./species { Species }

test "every crossing can be won with all of its stars" {
  for chapter in Chapter.all {
    var sea = Sea(chapter.chart())
    for (month, place, kinds) in solution(chapter) {
      while sea.month() < month { sea.advance() }
      for kind in kinds { _ = sea.lay(kind, place) }
    }

    while sea.outcome() == :under_way { sea.advance() }
    expect (chapter, sea.outcome()) == (chapter, :won)
    expect chapter.stars(sea.laid.size) == max_stars
  }
}

test "no crossing wins itself" {
  for chapter in Chapter.all {
    var sea = Sea(chapter.chart())
    while sea.outcome() == :under_way { sea.advance() }
    expect sea.outcome() is :lost(_)
  }
}

test "every pool has a label, and every label is in brine" {
  for chart in Chapter.all.map(chapter => chapter.chart()) {
    expect chart.brine_labels.all(place => chart.is_brine(place))
    for pool in chart.shores.filter(it => not chart.islands().has(it)) {
      expect chart.brine_labels.any(place => Chart { ..chart, shores: [pool] }.is_brine(place))
    }
  }
}

expect Chapter.all.map(chapter => chapter.chart().islands().size) == [0, 0, 0, 4, 0, 0]

// The proof of reach_misses_nothing needs this, and so does the drawing of the rings.
test "larvae outswim every current" {
  for current in all_currents() {
    expect Species.all.all(species => current.is_within(species.speed, Point(0, 0)))
  }
}

expect [6, 7, 8, 9].map(pieces => Chapter.first_fall.stars(pieces)) == [3, 2, 2, 1]
