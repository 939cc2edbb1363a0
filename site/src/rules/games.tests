// Whole games for the tests to look over: a solution to each crossing, and games that stray from
// it.
import random { Rng }
import ./chapters { Chapter, old_currents }
import ./currents { Luck, compass_points }
import ./larder { Kind }
import ./point { Point }
import ./sea { Sea, whalefall }
import ./voyage { Voyage }

// For a test that wants a new game, and doesn't mind which.
pub const any_luck: Luck = 7

// Each row is a month, a place, and the pieces to drop there. Open Water's is sure to win only in
// its old currents.
pub fn solution(chapter: Chapter) -> List<(Int, Point, List<Kind>)> {
  match chapter {
    :first_fall => [
      (0, Point(450, 300), [:skull, :log, :rock]),
      (0, Point(730, 300), [:skull, :log, :rock]),
    ]
    :brine_lake => [
      (0, Point(460, 380), [:skull, :log]),
      (0, Point(750, 530), [:skull, :rock, :log]),
      (0, Point(1080, 450), [:log, :rock, :rib]),
      (25, Point(460, 380), [:rock]),
    ]
    :timber_ship => [
      (0, Point(450, 370), [:log]),
      (0, Point(700, 210), [:rock]),
      (0, Point(800, 280), [:rock, :skull, :log]),
      (0, Point(1080, 300), [:skull, :log]),
      (16, Point(450, 370), [:rib]),
      (21, Point(450, 370), [:rock]),
    ]
    :turning_tide => [
      (0, Point(470, 290), [:log, :rock]),
      (0, Point(790, 390), [:log, :skull, :rock]),
      (0, Point(1100, 320), [:log, :rock]),
      (17, Point(470, 290), [:skull]),
      (42, Point(1100, 320), [:skull]),
    ]
    :abyss => [
      (0, Point(470, 330), [:log]),
      (0, Point(730, 390), [:rock, :rib, :log]),
      (0, Point(1050, 360), [:log]),
      (0, Point(1300, 460), [:rock, :log, :rib]),
      (0, Point(1570, 560), [:log, :rock]),
      (5, Point(1050, 360), [:rib]),
      (20, Point(470, 330), [:rock]),
      (27, Point(470, 330), [:skull]),
      (43, Point(1570, 560), [:rib]),
    ]
    :open_water => [
      (0, Point(520, 360), [:skull, :log]),
      (0, Point(840, 470), [:rock, :log, :skull]),
      (0, Point(1170, 400), [:rock, :log, :skull]),
      (24, Point(520, 360), [:rock]),
    ]
  }
}

// Every current that larvae can set out in.
pub fn all_currents() -> List<Point> {
  charted = Chapter.all.flat_map(
    chapter => List.filled_by(120, month => chapter.chart(old_currents).current_in(month))
  )
  Set.of(charted + compass_points).keys()
}

// The solution as a plan, seen from month 0.
pub fn solved(chapter: Chapter, luck: Luck?) -> Voyage {
  var voyage = Voyage(chapter, luck)
  for (month, place, kinds) in solution(chapter) {
    voyage.advance_to(month)
    for kind in kinds { _ = voyage.lay(kind, place) }
  }

  voyage.in_month(0)
}

// The sea at the start, and after each piece and each month, until the crossing is won or lost.
// The seed decides how careless the player is.
pub fn play(chapter: Chapter, seed: Int, luck: Luck?) -> List<Sea> {
  var dice = random.new(seed)
  carelessness = dice.float().powi(2) / 2.0
  var sea = Sea(chapter.chart(luck))
  var history: List<Sea> = [sea]
  while sea.outcome() == :under_way {
    for (month, place, kinds) in solution(chapter) {
      if month != sea.month() { continue }
      pieces = if dice.chance(carelessness) { oddments(edit dice) } else { kinds }
      drop(edit sea, pieces, place, edit history)
    }

    if dice.chance(carelessness) {
      place = detour(sea, edit dice)
      drop(edit sea, oddments(edit dice), place, edit history)
    }

    sea.advance()
    history.push(sea)
  }

  history
}

fn drop(edit sea: Sea, kinds: [Kind], place: Point, edit history: List<Sea>) {
  for kind in kinds {
    _ = sea.lay(kind, place) catch _ { continue }
    history.push(sea)
  }
}

// A town that's there already, or a place on a grid around it, which makes for ties.
fn detour(sea: Sea, edit dice: Rng) -> Point {
  town = dice.choice(sea.towns[whalefall..]) else panic("the whale has a town")
  if dice.chance(0.3) { return town }
  Point(town.x + 150 * (dice.below(3) - 1), town.y + 150 * (dice.below(3) - 1))
}

fn oddments(edit dice: Rng) -> List<Kind> {
  kinds = [Kind.rib, Kind.skull, Kind.log, Kind.rock]
  List.filled_by(1 + dice.below(4), _ => kinds[dice.below(kinds.size)])
}

// Games that all ended at the whale would show the other tests very little.
test "on every crossing, some of these games are won and some are lost" {
  for chapter in Chapter.all {
    wins = List.filled_by(
      30,
      seed => play(chapter, seed, old_currents).any(sea => sea.outcome() == :won),
    )
    expect (chapter, wins.has(true), wins.has(false)) == (chapter, true, true)
  }
}
