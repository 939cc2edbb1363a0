// Which way the water runs in each month of a crossing.
import random
import ./point { Point }

// A current runs for this many months, and then the next takes over.
pub const months_per_current = 12

// All that's left to chance in a game follows from this number, which is drawn as the game begins.
pub type Luck = u32

pub type Currents = in_turn(List<Point>) | wandering(Luck)

// What a wandering current can be, clockwise from east, in meters a month.
pub const compass_points: List<Point> = [
  Point(7, 0), Point(5, 5), Point(0, 7), Point(-5, 5), Point(-7, 0), Point(-5, -5), Point(0, -7),
  Point(5, -5),
]

pub fn Currents.in_month(self, month: Size) -> Point {
  claim if self is :wandering(_) { (result.x.abs(), result.y.abs()) is (7, 0) | (0, 7) | (5, 5) }

  year = month / months_per_current
  match self {
    :in_turn(round) => round[year % round.size]
    :wandering(luck) => compass_points[heading(luck, year)]
  }
}

pub fn Currents.is_steady(self) -> Bool { self is :in_turn([_]) }

// Each year it turns by anything short of a full circle, so the seven other points are all as
// likely. A save holds only the luck, so a change here would change games that are under way.
fn heading(luck: Luck, year: Size) -> Int {
  claim 0 <= result < compass_points.size

  points = compass_points.size
  if year == 0 { return roll(luck, year, points) }
  (heading(luck, year - 1) + 1 + roll(luck, year, points - 1)) % points
}

fn roll(luck: Luck, year: Size, sides: Int) -> Int {
  require sides >= 1
  claim 0 <= result < sides

  var dice = random.stream(luck, year)
  dice.below(sides)
}
