// Places on the seafloor, in whole meters, so that every rule about distance is exact.
import json { Json }

// x runs east, and y runs south.
pub data Point { x: Int, y: Int }
Point is Json

pub fn Point.new(x: Int, y: Int) -> Point { Point { x, y } }

pub fn Point.squared_distance(self, other: Point) -> Int {
  (@x - other.x) * (@x - other.x) + (@y - other.y) * (@y - other.y)
}

pub fn Point.is_within(self, meters: Int, other: Point) -> Bool {
  @squared_distance(other) <= meters * meters
}
