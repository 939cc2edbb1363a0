// Places on the seafloor, in whole meters, so that every rule about distance is exact.
import json { Json }

// x runs east, and y runs south.
pub data Point { x: Int, y: Int }
Point is Json

pub fn Point.new(x: Int, y: Int) -> Point { Point { x, y } }

// The square of the distance as claims state it, which can't overflow.
pub spec fn squared_gap(from: Point, to: Point) -> Int {
  (to.x - from.x) * (to.x - from.x) + (to.y - from.y) * (to.y - from.y)
}

pub fn Point.squared_distance(self, other: Point) -> Int {
  claim result == squared_gap(self, other)

  (@x - other.x) * (@x - other.x) + (@y - other.y) * (@y - other.y)
}

pub fn Point.is_within(self, meters: Int, other: Point) -> Bool {
  claim result == (squared_gap(other, self) <= meters * meters)

  @squared_distance(other) <= meters * meters
}
