import ../rules/games
import ../rules/point { Point }

fn nearest_point(spot: Spot) -> Point {
  Point(spot.x.round().to_int_clamped(), spot.y.round().to_int_clamped())
}

test "in every current, larvae can reach just inside their ring and not just outside it" {
  for current in games.all_currents() {
    for species in Species.all {
      for neighbors in 0..=2 {
        brood = Brood { species, parent: 0, set_out: 0, from: Point(500, 400), current, neighbors }
        for edge in reach_outline([brood]) {
          expect brood.can_reach(nearest_point(Spot(500, 400).toward(edge, 0.99)))
          expect not brood.can_reach(nearest_point(Spot(500, 400).toward(edge, 1.01)))
        }
      }
    }
  }
}
