// What floats above the floor. None of it affects the game, but the snow shows the current.
import browser
import ../rules/chart { Chart }
import ./brush { Pen, Spot, Tint, glow, line, mix, noise, placed, shape, white }

const jelly_light = Tint(140, 160, 255)

pub fn paint_water(pen: Pen, chart: Chart, month: Size, time: F64) {
  size = Spot(F64(chart.width), F64(chart.height))
  current = Spot.of(chart.current_in(month))
  for flake in 0..110 { paint_snow(pen, size, current, flake, time) }
  for jelly in 0..3 { paint_jelly(pen, size, jelly, time) }
}

// Something that appears at a new place every few `seconds`, drifts, and fades away again. Returns
// where it is and how visible.
fn passing(size: Spot, pace: Spot, seconds: F64, seed: Int, time: F64) -> (Spot, F64) {
  rounds = time / seconds + noise(seed, 1)
  round = rounds.floor().to_int_clamped()
  share = rounds - rounds.floor()
  start = Spot(noise(seed, 2 * round + 2) * size.x, noise(seed, 2 * round + 3) * size.y)
  (start.plus(pace.x * seconds * share, pace.y * seconds * share), 4.0 * share * (1.0 - share))
}

fn paint_snow(pen: Pen, size: Spot, current: Spot, seed: Int, time: F64) {
  (at, visibility) = passing(size, Spot(current.x * 2.0, current.y * 2.0 + 3.0), 7, seed, time)
  streak = "M{at.x} {at.y}l{current.x * 0.7} {current.y * 0.7 + 0.1}"
  line(pen, streak, mix(0.8, 2.2, noise(seed, 0)), white.css(0.26 * visibility))
}

fn paint_jelly(pen: Pen, size: Spot, seed: Int, time: F64) {
  (at, visibility) = passing(size, Spot(1.5, -4), 40, seed + 200, time)
  beat = time * 1.5 + F64(seed)
  rim = 13.0 + beat.sin() * 2.0
  placed(pen, at, mix(0.7, 1.2, noise(seed, 5)), () => {
    pen.global_alpha = visibility * 0.6
    glow(pen, Spot(0, -4), 38, jelly_light, 0.35)
    shape(pen, "M{-rim} 0C-14 -20 14 -20 {rim} 0Q0 -5 {-rim} 0Z", jelly_light.css(0.45))
    for x in [-8.0, -3.0, 3.0, 8.0] {
      line(pen, "M{x} -1q{(beat + x).sin() * 4.0} 10 -1 19t-2 19", 0.7, jelly_light.css(0.5))
    }
  })
}
