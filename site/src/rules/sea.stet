// One crossing: the towns that the player furnishes, and what happens in them each month.
import ./chart { Chart }
import ./family { Family }
import ./larder { Kind, Larder, is_no_fuller }
import ./point { Point }

// The numbers of the two towns that every crossing starts with.
pub const canyon = 0
pub const whalefall = 1

// A piece that lands within this many meters of a town becomes part of it.
pub const joining_distance = 110
pub const max_pieces_in_town = 7

pub type Refusal = none_left | off_chart | in_brine | at_canyon | town_full
pub type Landing = founds | joins(town: Size) | refused(Refusal)

pub type Sea {
  pub readonly chart: Frozen<Chart>,
  pub readonly towns: List<Point>,
  pub readonly larder: Larder,
  pub readonly family: Family,
  pub readonly laid: List<Kind>,  // What the player has taken from the cargo.
}

pub fn Sea.new(chart: Chart) -> Sea {
  var towns: List<Point> = [chart.canyon, chart.whale]
  var larder = Larder()
  larder.add(:whale, whalefall)
  larder.add(:log, whalefall)
  larder.add(:rock, whalefall)
  for (kind, place) in chart.wreckage {
    town = towns.find(place) else towns.size
    if town == towns.size { towns.push(place) }
    larder.add(kind, town)
  }

  Sea { chart: Frozen.of(chart), towns, larder, family: Family(whalefall, chart.whale), laid: [] }
}

pub fn Sea.month(self) -> Size { @family.month }

pub fn Sea.cargo_left(self, kind: Kind) -> Int {
  @chart.supply(kind) - @laid.count(other => other == kind)
}

pub fn Sea.town_near(self, place: Point) -> Size? {
  nearest = try @towns.min_by(town => town.squared_distance(place))
  if nearest.is_within(joining_distance, place) { @towns.find(nearest) } else { none }
}

// What would come of dropping a piece here.
pub fn Sea.landing(self, kind: Kind, place: Point) -> Landing {
  if @cargo_left(kind) <= 0 { return :refused(:none_left) }
  if @town_near(place) is some(town) {
    if town == canyon { return :refused(:at_canyon) }
    if @larder.pieces_in(town).size >= max_pieces_in_town { return :refused(:town_full) }
    return :joins(town)
  }

  if not @chart.has_floor(place) { return :refused(:off_chart) }
  if @chart.is_brine(place) { :refused(:in_brine) } else { :founds }
}

// Drops a piece, and returns the number of the town that it ends up in.
pub fn Sea.lay(edit self, kind: Kind, place: Point) -> Size {
  claim if fails {
    identical(self, old self)
  } else {
    old @cargo_left(kind) > 0 and @laid == old @laid + [kind]
  }

  // A new piece never tops up an old one.
  claim every i, piece in old @larder.pieces { @larder.pieces.get(i) == piece }

  town = match @landing(kind, place) {
    :refused(why) => fail why
    :joins(number) => number
    :founds => @towns.size
  }

  if town == @towns.size { @towns.push(place) }
  @larder.add(kind, town)
  @laid.push(kind)
  town
}
