import test_tabs { BrowserTab, TestColor, wait }
import ../helpers { color, lay, open_game }
import ../rules/games
import ../rules/point { Point }

fn nearest_point(spot: Spot) -> Point {
  Point(spot.x.round().to_int_clamped(), spot.y.round().to_int_clamped())
}

test "in every current, larvae can reach just inside their ring and not just outside it" {
  for current in games.all_currents() {
    for species in Species.all {
      for neighbors in 0..=2 {
        brood = Brood { species, parent: 0, set_out: 0, from: Point(500, 400), current, neighbors }
        for edge in reach_outline([brood]) {
          expect brood.can_reach(nearest_point(Spot(500, 400).toward(edge, 0.99)))
          expect not brood.can_reach(nearest_point(Spot(500, 400).toward(edge, 1.01)))
        }
      }
    }
  }
}

// A thin line may fall between pixels, so this takes the strongest of three.
fn line_color(tab: BrowserTab, x: F64, y: F64) -> TestColor {
  [x - 1.0, x, x + 1.0].map(near => color(tab, near, y)).max_by(it => it.a)
    else panic("there are three")
}

// The whale is at 170. With two neighbors, clams drift 340 meters, worms 390 and crabs 420.
test "each ring is drawn at its larvae's range, and moves on with its chain" with test_tabs {
  set_time_limit(120s)
  tab = open_game()
  (gold, pink, blue) =
    (line_color(tab, 510, 320), line_color(tab, 560, 320), line_color(tab, 590, 320))
  expect gold.a > 70 and gold.r > gold.g > gold.b
  expect pink.a > 70 and pink.r > pink.b > pink.g
  expect blue.a > 70 and blue.b > blue.g > blue.r

  // Clams that live alone drift 270.
  lay(tab, ["log"], 450, 320)
  wait(250ms)
  expect line_color(tab, 720, 320).a > 70 and line_color(tab, 510, 320).a < 70
}
