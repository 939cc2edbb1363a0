// A stretch of seafloor as the player finds it, and the cargo that they bring.
import ./currents { Currents }
import ./larder { Kind }
import ./point { Point }

// The plain ends in a cliff this many meters west of the canyon's head.
const cliff_margin = 50

pub data Chart {
  width: Int,
  height: Int,
  whale: Point,
  canyon: Point,  // The head of the canyon.
  cargo: List<(Kind, Int)>,
  currents: Currents = :in_turn([Point(0, 0)]),
  shores: List<List<Point>> = [],  // The outlines of brine pools. One inside another is an island.
  brine_labels: List<Point> = [],
  wreckage: List<(Kind, Point)> = [],  // Pieces that are there from the start.
}

pub fn Chart.supply(self, kind: Kind) -> Int {
  @cargo.sum(((carried, count)) => if carried == kind { count } else { 0 })
}

pub fn Chart.current_in(self, month: Size) -> Point { @currents.in_month(month) }

pub fn Chart.has_floor(self, place: Point) -> Bool {
  0 <= place.x <= @canyon.x - cliff_margin and 0 <= place.y <= @height
}

pub fn Chart.is_brine(self, place: Point) -> Bool {
  @shores.count(shore => surrounds(shore, place)) % 2 == 1
}

// The shores that lie inside a pool.
pub fn Chart.islands(self) -> List<List<Point>> {
  @shores.filter(inner => @shores.any(outer => outer != inner and surrounds(outer, inner[0])))
}

// A ray that runs east from a place inside an outline crosses it an odd number of times.
fn surrounds(outline: [Point], place: Point) -> Bool {
  var is_inside = false
  for i, from in outline {
    to = outline[(i + 1) % outline.size]
    if (from.y > place.y) == (to.y > place.y) { continue }
    side = (to.x - from.x) * (place.y - from.y) - (place.x - from.x) * (to.y - from.y)
    if (side > 0) == (to.y > from.y) { is_inside = not is_inside }
  }

  is_inside
}

// Rounds a few corners into a shoreline, by cutting each of them off three times over.
pub fn shore(corners: [(Int, Int)]) -> List<Point> {
  var outline = corners.map(((x, y)) => Point(x, y))
  for _ in 0..3 {
    var rounder = List<Point>()
    for i, from in outline {
      to = outline[(i + 1) % outline.size]
      rounder.extend([quarter_way(from, to), quarter_way(to, from)])
    }

    outline = rounder
  }

  outline
}

fn quarter_way(from: Point, to: Point) -> Point {
  Point((3 * from.x + to.x + 2) / 4, (3 * from.y + to.y + 2) / 4)
}
