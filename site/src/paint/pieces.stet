// The bones, logs and rocks. Each is drawn standing on the origin.
import browser
import ../rules/larder { Kind, Material }
import ./brush { Pen, Spot, Tint, black, disc, glow, haze, line, mix, noise, oval, shape, white }

pub table material_tint(material: Material) -> Tint {
  :bone  => Tint(236, 226, 202)
  :wood  => Tint(168, 108, 64)
  :stone => Tint(92, 116, 140)
}

const ruin = Tint(46, 72, 94)

// The colors of one piece. `window` fills its hollows, which are lit while anyone lives there.
data Coat { light: Text, body: Text, shade: Text, window: Text }

// `fullness` is the share of its food that's left. A piece darkens and slumps as it's eaten.
pub fn paint_piece(pen: Pen, kind: Kind, fullness: F64 = 1.0, lamp: Tint? = none) {
  tint = if fullness > 0.0 {
    ruin.toward(material_tint(kind.material), mix(0.4, 1, fullness))
  } else {
    ruin
  }

  coat = Coat {
    light: tint.toward(white, 0.06 + 0.25 * fullness).css(),
    body: tint.css(),
    shade: tint.toward(Tint(4, 34, 66), 0.52).css(),
    window: (lamp else black).css(),
  }

  haze(pen, Spot(2, 6), if kind == :whale { 140 } else { 48 }, black, 0.9, squash: 0.3)
  pen.save()
  pen.scale(1, slump(fullness))
  match kind {
    :rib => paint_rib(pen, coat)
    :skull => paint_skull(pen, coat)
    :log => paint_log(pen, coat)
    :rock => paint_rock(pen, coat)
    :whale => paint_whale(pen, coat)
  }

  paint_pits(pen, kind, fullness)
  if lamp is some(light) { glow(pen, doorway(kind), 24, light, 0.55) }
  pen.restore()
}

pub fn slump(fullness: F64) -> F64 { mix(0.6, 1, fullness) }

// Places on a piece where a resident can sit. The first is its highest.
pub fn perches(kind: Kind) -> List<Spot> {
  places: List<(F64, F64)> = match kind {
    :rib => [(-3, -54), (-23, -28), (16, -40), (-15, -47), (24, -18)]
    :skull => [(-24, -39), (8, -20), (-38, -28), (26, -13), (-8, -31), (40, -8)]
    :log => [(2, -23), (-20, -15), (22, -8), (-8, -2), (24, -24)]
    :rock => [(0, -42)]
    :whale => [
      (-10, -50), (70, -28), (-58, -34), (20, -47), (-92, -15), (96, -16), (-34, -45), (46, -42),
    ]
  }

  places.map(((x, y)) => Spot(x, y))
}

table doorway(kind: Kind) -> Spot {
  :rib   => Spot(-2, -30)
  :skull => Spot(-22, -13)
  :log   => Spot(-31, -4)
  :rock  => Spot(-2, -3)
  :whale => Spot(50, -14)
}

fn paint_pits(pen: Pen, kind: Kind, fullness: F64) {
  places = perches(kind)
  for i in 0..((1.0 - fullness) * F64(places.size * 3)).to_int_clamped() {
    at = places[i % places.size].plus(mix(-3, 3, noise(i, 1)), mix(2, 7, noise(i, 2)))
    disc(pen, at, mix(0.7, 1.8, noise(i, 3)), "#0a1826")
  }
}

// A rib stands as an arch, with a lamp hung under it.
fn paint_rib(pen: Pen, coat: Coat) {
  line(pen, "M-2 -48V-33", 0.7, coat.shade)
  oval(pen, doorway(:rib), 2.6, 3.6, coat.window)
  shape(pen, "M-28 4C-32 -70 24 -74 28 4C16 -62 -18 -60 -17 5Z", coat.shade)
  shape(pen, "M-28 4C-32 -70 24 -76 28 4C19 -66 -22 -64 -21 5Z", coat.body)
  line(pen, "M-25 -14C-23 -36 -14 -51 -3 -52", 1.2, coat.light)
  oval(pen, Spot(-23, 4), 8, 4.5, coat.body)
}

fn paint_skull(pen: Pen, coat: Coat) {
  shape(pen, "M-40 0Q-30 12 -6 11Q28 13 51 0Q22 8 -8 4Z", coat.body)
  for plate in 0..13 { line(pen, "M{plate * 3 + 2} -3l-1.5 7", 0.8, coat.shade) }
  shape(
    pen,
    "M-44 2C-52 -30 -30 -48 -12 -34C0 -22 24 -14 50 -5Q48 -1 40 -2L2 -4Q-8 6 -20 6Z",
    coat.body,
  )
  shape(pen, "M-44 2Q-47 -8 -45 -16Q-34 2 -8 -7Q20 -9 49 -4L40 -2L2 -3Q-8 6 -20 6Z", coat.shade)
  line(pen, "M-40 -25Q-30 -40 -15 -32M-4 -23Q14 -14 36 -8", 1.4, coat.light)
  line(pen, "M-19 -37l-2 6l3 4M2 -14l14 3", 0.8, coat.shade)
  shape(pen, "M-31 -4V-14A9 10 0 0 1 -13 -14V-4Z", coat.shade)
  shape(pen, "M-29 -5V-14A7 8 0 0 1 -15 -14V-5Z", coat.window)
  line(pen, "M-22 -22V-5M-29 -13H-15", 1, coat.shade)
}

fn paint_log(pen: Pen, coat: Coat) {
  shape(pen, "M6 -18L13 -36L20 -34L16 -18Z", coat.shade)
  shape(pen, "M-32 -16L32 -24Q43 -14 35 -2L-30 8Z", coat.body)
  shape(pen, "M-30 1L38 -9L35 -2L-30 8Z", coat.shade)
  line(pen, "M-20 -15L8 -19M15 -20L30 -21", 1.2, coat.light)
  line(pen, "M-22 -9l14 -2m8 -3l12 -1m8 1l15 -3", 0.9, coat.shade)
  oval(pen, doorway(:log), 8.5, 12.2, coat.light)
  oval(pen, doorway(:log), 6.3, 9.5, coat.shade)
  oval(pen, doorway(:log), 4.6, 7.4, coat.window)
  for hole in [-10.0, 4.0, 18.0] { disc(pen, Spot(hole, -8.5 - hole * 0.14), 2.5, coat.window) }
}

fn paint_rock(pen: Pen, coat: Coat) {
  shape(pen, "M-26 4L-23 -12L-10 -21L14 -20L25 -8L26 4L4 9Z", coat.body)
  shape(pen, "M14 -20L25 -8L26 4L4 9L11 -8Z", coat.shade)
  shape(pen, "M-15 -19L-12 -31L6 -34L15 -27L13 -17Z", coat.body)
  shape(pen, "M6 -34L15 -27L13 -17L-15 -19L5 -22Z", coat.shade)
  shape(pen, "M-7 -32L-4 -41L4 -43L8 -34Z", coat.light)
  line(pen, "M-25 0L-22 -12L-15 -17M-14 -22L-12 -30", 1.1, coat.light)
  shape(pen, "M-9 6V-2A7 8 0 0 1 5 -2V8Z", coat.window)
}

fn paint_whale(pen: Pen, coat: Coat) {
  shape(
    pen,
    "M-116 -8Q-126 -30 -150 -30Q-137 -17 -135 -5Q-135 6 -143 19Q-122 14 -116 -8Z",
    coat.shade,
  )
  for x in -46..=20 by 11 { paint_whale_rib(pen, F64(x), 0.7, coat.shade) }
  for x in -122..=32 by 7 {
    at = spine(F64(x))
    size = mix(2, 5.4, min(F64(x + 122) / 90.0, 1.0))
    line(pen, "M{at.x} {at.y}l-3 {-size * 1.9}", size * 0.45, coat.shade)
    oval(pen, at, 3, size, coat.body)
  }

  for x in -46..=20 by 11 { paint_whale_rib(pen, F64(x), -1, coat.body) }
  for finger in 0..4 {
    line(pen, "M24 6l-9 8l{finger * 4 - 19} {finger * 2 + 5}", 1.8, coat.body)
  }

  pen.save()
  pen.transform(1.1, 0, 0, 1.1, 74, 0)
  paint_skull(pen, coat)
  pen.restore()
}

fn spine(x: F64) -> Spot { Spot(x, -48.0 * (-(x / 88.0).powi(2)).exp()) }

// `side` is negative for a near rib, which bows the other way from a far one and reaches lower.
fn paint_whale_rib(pen: Pen, x: F64, side: F64, color: Str) {
  top = spine(x)
  (bow, foot) = (x + side * 20.0, -side * 13.0)
  shape(
    pen,
    "M{x - 2.0} {top.y}Q{bow - 3.0} -22 {x + side * 7.0} {foot}Q{bow + 4.0} -22 {x + 3.0} {top.y}Z",
    color,
  )
}
