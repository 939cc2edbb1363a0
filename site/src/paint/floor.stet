// The parts of the picture that never move: the mud, the brine and the canyon.
import browser
import math { pi, tau }
import ../rules/chart { Chart }
import ./brush {
  Pen, Spot, Tint, black, disc, glow, haze, line, mix, noise, outline, oval, shape, white,
}

const mud = Tint(8, 22, 36)
const silt = Tint(62, 112, 140)
const sand = Tint(74, 98, 108)
const salt = Tint(160, 135, 240)
pub const canyon_light = Tint(90, 245, 190)

// The scenery goes on this many meters past the chart, by when it has faded into the dark.
const margin = 170.0

pub fn paint_floor(pen: Pen, chart: Chart) {
  size = Spot(F64(chart.width), F64(chart.height))
  pen.save()
  pen.begin_path()
  pen.rect(-margin, -margin, size.x + 2.0 * margin, size.y + 2.0 * margin)
  pen.fill_style = mud.css()
  pen.fill()
  pen.clip()
  paint_mud(pen, size)
  paint_brine(pen, chart)
  for seed, island in chart.islands() { paint_island(pen, island.map(Spot.of), seed) }
  for place in chart.brine_labels { paint_brine_label(pen, Spot.of(place)) }
  paint_canyon(pen, Spot.of(chart.canyon), size)
  pen.restore()
  fade_edges(pen, size)
}

// The whole floor, at a pixel to the meter.
pub fn take_snapshot(chart: Chart) -> HTMLCanvasElement {
  snapshot = document.create_element("canvas")
  snapshot.width = F64(chart.width) + 2.0 * margin
  snapshot.height = F64(chart.height) + 2.0 * margin
  if snapshot.get_context("2d") is some(pen) {
    pen.translate(margin, margin)
    paint_floor(pen, chart)
  }

  snapshot
}

pub fn paint_snapshot(pen: Pen, snapshot: HTMLCanvasElement) {
  pen.draw_image(snapshot, -margin, -margin)
}

fn scattered(size: Spot, seed: Int, layer: Int) -> Spot {
  Spot(
    mix(-margin, size.x + margin, noise(seed, layer)),
    mix(-margin, size.y + margin, noise(seed, layer + 1)),
  )
}

fn paint_mud(pen: Pen, size: Spot) {
  patches = (size.x * size.y / 12_000.0).to_int_clamped()
  for i in 0..patches {
    at = scattered(size, i, 1)
    radius = mix(90, 260, noise(i, 3))
    haze(pen, at, radius, silt, 0.17, squash: 0.45)
    haze(pen, at.plus(20, radius * 0.28), radius, black, 0.4, squash: 0.25)
  }

  for i in 0..patches * 2 { paint_ripples(pen, scattered(size, i, 4), i) }
  for i in 0..patches * 9 {
    paint_pebble(pen, scattered(size, i, 7), mix(0.8, 4.5, noise(i, 9).powi(4)))
  }

  for i in 0..patches / 3 { paint_brittle_star(pen, scattered(size, i, 10), i) }
}

fn paint_ripples(pen: Pen, at: Spot, seed: Int) {
  for row in 0..3 {
    length = mix(14, 40, noise(seed, 20 + row))
    start = at.plus(noise(seed, 30 + row) * 30.0, F64(row) * 7.0)
    line(
      pen,
      "M{start.x} {start.y} q{length / 2.0} -5 {length} -1 t{length} -2",
      1.1,
      silt.css(0.11),
    )
  }
}

fn paint_pebble(pen: Pen, at: Spot, radius: F64) {
  oval(pen, at.plus(0.5, radius * 0.4), radius * 1.3, radius * 0.7, black.css(0.5))
  oval(pen, at, radius, radius * 0.65, silt.css(0.36))
}

fn paint_brittle_star(pen: Pen, at: Spot, seed: Int) {
  for arm in 0..5 {
    angle = tau * (F64(arm) / 5.0 + noise(seed, 12))
    (bend, tip) = (Spot(0, 0).out(angle, 6), Spot(0, 0).out(angle + noise(seed, arm) - 0.4, 11))
    line(pen, "M{at.x} {at.y} q{bend.x} {bend.y * 0.6} {tip.x} {tip.y * 0.6}", 1, "#8fb0c540")
  }
}

fn paint_brine(pen: Pen, chart: Chart) {
  shores = chart.shores.map(shore => outline(shore.map(Spot.of))).join("")
  for width in [44.0, 26.0, 12.0] { line(pen, shores, width, salt.css(0.04)) }
  pen.save()
  pen.clip(Path2D(shores), :evenodd)
  shape(pen, shores, "#090620")
  for ring in 1..=8 { line(pen, shores, F64(ring * ring) * 2.4, salt.css(0.035)) }
  for i in 0..260 {
    at = scattered(Spot(F64(chart.width), F64(chart.height)), i, 14)
    line(pen, "M{at.x} {at.y} h{mix(8, 50, noise(i, 16))}", 1, salt.css(0.14))
  }

  pen.restore()
  line(pen, shores, 1.5, salt.css(0.55))
}

fn paint_brine_label(pen: Pen, at: Spot) {
  pen.font = "italic 30px 'Iowan Old Style', Palatino, Georgia, serif"
  pen.text_align = :center
  pen.fill_style = salt.css(0.85)
  pen.fill_text("~ brine ~", at.x, at.y + 8.0)
}

// An island is paler than the brine, and stands above it on a bank. Its top is just the firm
// ground.
fn paint_island(pen: Pen, shore: [Spot], seed: Int) {
  for depth in reverse 1..=5 {
    bank = outline(shore.map(spot => spot.plus(0, F64(depth) * 3.0)))
    shape(pen, bank, sand.toward(black, 0.45 + F64(depth) * 0.08).css())
  }

  top = outline(shore)
  middle = Spot(shore.sum(it => it.x) / F64(shore.size), shore.sum(it => it.y) / F64(shore.size))
  shape(pen, top, sand.toward(mud, 0.45).css())
  pen.save()
  pen.clip(Path2D(top))
  haze(pen, middle.plus(-10, -14), 130, sand, 0.9, squash: 0.75)
  for i in 0..60 {
    at = middle.toward(shore[i * 7 % shore.size], noise(i, seed).sqrt())
    paint_pebble(pen, at, mix(1.2, 6, noise(i, 9).powi(4)))
    if i % 10 == 0 { paint_ripples(pen, at.plus(-30, 0), i) }
  }

  pen.restore()
  line(pen, top, 2, sand.toward(white, 0.3).css())
}

// The canyon is a flight of terraces, each nearer to the light at its bottom.
fn paint_canyon(pen: Pen, head: Spot, size: Spot) {
  for level in 0..7 {
    rim = terrace(head, size, level)
    line(pen, rim, 4, silt.toward(canyon_light, F64(level) / 7.0).css(0.5))
    shape(pen, rim, black.toward(Tint(10, 78, 78), F64(level + 1) / 8.0).css())
    pen.save()
    pen.clip(Path2D(rim))
    for width in [10.0, 22.0, 36.0] { line(pen, rim, width, black.css(0.28)) }
    pen.restore()
  }

  glow(pen, head.plus(150, 0), 330, canyon_light, 0.3, squash: 0.85)
  for i in 0..16 {
    y = head.y + (F64(i) - 7.5) * 30.0 + noise(i, 17) * 14.0
    paint_coral(pen, Spot(rim_x(head, y, 0) - 6.0, y), -pi / 2.0, mix(6, 13, noise(i, 18)), i + 1)
  }
}

fn terrace(head: Spot, size: Spot, level: Int) -> Text {
  rim = List.filled_by(71, i => {
    y = mix(-2.0 * margin, size.y + 2.0 * margin, F64(i) / 70.0)
    Spot(rim_x(head, y, level) + noise(i, level) * 11.0, y)
  })

  east = size.x + 3.0 * margin
  outline(rim + [Spot(east, size.y + 2.0 * margin), Spot(east, -2.0 * margin)])
}

// The rim runs from north to south, with a notch at the canyon's head.
fn rim_x(head: Spot, y: F64, level: Int) -> F64 {
  depth = F64(level)
  notch = (-((y - head.y) / (135.0 - depth * 12.0)).powi(2)).exp()
  head.x + 28.0 + depth * 34.0 - notch * (88.0 + depth * 7.0) + (y / 47.0 + depth).sin() * 9.0
}

fn paint_coral(pen: Pen, foot: Spot, angle: F64, length: F64, seed: Int) {
  tip = foot.out(angle, length)
  line(pen, "M{foot.x} {foot.y} {tip.x} {tip.y}", length / 6.0, canyon_light.css(0.5))
  if length < 5.0 {
    glow(pen, tip, 7, canyon_light, 0.2)
    disc(pen, tip, 1, "#d5ffee")
    return
  }

  paint_coral(pen, tip, angle - mix(0.2, 0.7, noise(seed, 1)), length * 0.72, seed * 2)
  paint_coral(pen, tip, angle + mix(0.2, 0.7, noise(seed, 2)), length * 0.68, seed * 2 + 1)
}

fn fade_edges(pen: Pen, size: Spot) {
  corner = Spot(0, 0)
  for (edge, angle) in [(size, 0.0), (size, pi / 2.0), (corner, pi), (corner, -pi / 2.0)] {
    (from, to) = (edge.out(angle, -70), edge.out(angle, margin - 10.0))
    fade = pen.create_linear_gradient(from.x, from.y, to.x, to.y)
    fade.add_color_stop(0, black.css(0))
    fade.add_color_stop(1, black.css())
    pen.fill_style = fade
    pen.fill_rect(-size.x, -size.y, 3.0 * size.x, 3.0 * size.y)
  }
}
