import ./larder { Kind }
import ./sea { Sea }

// Each row is a month, a place, and the pieces to drop there.
fn solution(chapter: Chapter) -> List<(Int, Point, List<Kind>)> {
  match chapter {
    :first_fall => [
      (0, Point(450, 300), [:skull, :log, :rock]),
      (0, Point(730, 300), [:skull, :log, :rock]),
    ]
    :brine_lake => [
      (0, Point(460, 380), [:skull, :log]),
      (0, Point(750, 530), [:skull, :rock, :log]),
      (0, Point(1080, 450), [:log, :rock, :rib]),
      (25, Point(460, 380), [:rock]),
    ]
    :timber_ship => [
      (0, Point(450, 370), [:log]),
      (0, Point(700, 210), [:rock]),
      (0, Point(800, 280), [:rock, :skull, :log]),
      (0, Point(1080, 300), [:skull, :log]),
      (16, Point(450, 370), [:rib]),
      (21, Point(450, 370), [:rock]),
    ]
    :turning_tide => [
      (0, Point(470, 290), [:log, :rock]),
      (0, Point(790, 390), [:log, :skull, :rock]),
      (0, Point(1100, 320), [:log, :rock]),
      (17, Point(470, 290), [:skull]),
      (42, Point(1100, 320), [:skull]),
    ]
    :abyss => [
      (0, Point(470, 330), [:log]),
      (0, Point(730, 390), [:rock, :rib, :log]),
      (0, Point(1050, 360), [:log]),
      (0, Point(1300, 460), [:rock, :log, :rib]),
      (0, Point(1570, 560), [:log, :rock]),
      (5, Point(1050, 360), [:rib]),
      (20, Point(470, 330), [:rock]),
      (27, Point(470, 330), [:skull]),
      (43, Point(1570, 560), [:rib]),
    ]
    :open_water => [
      (0, Point(520, 360), [:skull, :log]),
      (0, Point(840, 470), [:rock, :log, :skull]),
      (0, Point(1170, 400), [:rock, :log, :skull]),
      (24, Point(520, 360), [:rock]),
    ]
  }
}

test "every crossing can be won with all of its stars" {
  for chapter in Chapter.all {
    var sea = Sea(chapter.chart())
    for (month, place, kinds) in solution(chapter) {
      while sea.month() < month { sea.advance() }
      for kind in kinds { _ = sea.lay(kind, place) }
    }

    while sea.outcome() == :under_way { sea.advance() }
    expect (chapter, sea.outcome()) == (chapter, :won)
    expect chapter.stars(sea.laid.size) == max_stars
  }
}

test "no crossing wins itself" {
  for chapter in Chapter.all {
    var sea = Sea(chapter.chart())
    while sea.outcome() == :under_way { sea.advance() }
    expect sea.outcome() is :lost(_)
  }
}

expect [6, 7, 8, 9].map(pieces => Chapter.first_fall.stars(pieces)) == [3, 2, 2, 1]
