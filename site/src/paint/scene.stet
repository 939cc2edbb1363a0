// One frame of everything that moves.
import browser
import ../draft { Subject, Trial }
import ../rules/forecast { Forecast }
import ../rules/larder { Kind }
import ../rules/plan { Plan }
import ../rules/point { Point }
import ../rules/sea { Sea, canyon, whalefall }
import ../words
import ./brush { Pen, Spot, black, glow, line, placed, white }
import ./pieces { material_tint, paint_piece }
import ./forecasts { paint_rings }
import ./routes { paint_brood, paint_thread, paint_welcome }
import ./towns { paint_town, plot, plot_of }
import ./water { paint_water }

pub data Frame {
  time: F64,   // In seconds. It goes on while the game is paused.
  now: F64,    // The sea's month, with a fraction.
  lift: F64,   // How far the newest piece has still to sink.
  pixel: F64,  // The size of one of the screen's pixels, in meters.
}

pub fn paint_scene(pen: Pen, plan: Plan, sea: Sea, forecast: Forecast, frame: Frame) {
  paint_rings(pen, forecast, frame.pixel)
  for colony in sea.family.colonies {
    paint_thread(pen, colony, 6, 0.07)
    paint_thread(pen, colony, 1.6, 0.6)
  }

  paint_towns(pen, sea, frame)
  for piece in sea.laid.size..plan.drops.size {
    paint_faint(pen, plan.drops[piece].kind, plot_of(plan, piece), 0.35)
  }

  for colony in sea.family.colonies { paint_welcome(pen, colony, frame.now) }
  for brood in sea.family.adrift {
    paint_brood(pen, brood, forecast.child_of(brood), frame.now, frame.time)
  }

  paint_water(pen, sea.chart, sea.month(), frame.time)
  for town in 0..plan.layout.towns.size { paint_sign(pen, plan.layout, sea, town, frame.pixel) }
}

fn paint_towns(pen: Pen, sea: Sea, frame: Frame) {
  newest = sea.larder.pieces.last()?.town
  north_to_south = List.filled_by(sea.towns.size, town => town).sorted_by(town => sea.towns[town].y)
  for town in north_to_south {
    paint_town(pen, sea, town, frame.time, lift: if town == newest { frame.lift } else { 0 })
  }
}

// A sign is the same size on the screen at any zoom.
fn paint_sign(pen: Pen, layout: Sea, sea: Sea, town: Size, pixel: F64) {
  is_large = town == canyon or town == whalefall
  clearance = if is_large {
    72.0
  } else if layout.larder.pieces_in(town).size > 1 {
    54.0
  } else {
    20.0
  }

  placed(
    pen,
    Spot.of(layout.towns[town]).plus(if town == canyon { 55 } else { 0 }, clearance),
    pixel,
    () => {
      pen.font = "italic 16px 'Iowan Old Style', Palatino, Georgia, serif"
      write(pen, words.town_name(town), 12, material_tint(:bone).css())
      pen.font = "12px system-ui, sans-serif"
      stock = if town < sea.towns.size { words.provisions(sea, town) } else { "planned" }
      write(pen, stock, 29, "#a5bed0")
    },
  )
}

// Each piece that hasn't landed has its month at its foot. A tag that would cover another is
// raised.
pub fn paint_tags(pen: Pen, plan: Plan, sea: Sea, last_month: Int, pixel: F64) {
  pen.font = "11px system-ui, sans-serif"
  var tags = List<Tag>()
  for piece in sea.laid.size..plan.drops.size {
    text = words.schedule(plan.drops[piece], last_month)
    foot = plot_of(plan, piece)
    var tag = Tag {
      x: foot.x / pixel,
      y: foot.y / pixel + 10.0,
      width: pen.measure_text(text).width,
    }

    while tags.any(other => other.overlaps(tag)) { tag.y -= 4.0 }
    tags.push(tag)
    placed(pen, Spot(tag.x * pixel, tag.y * pixel), pixel, () => {
      line(pen, "M{-tag.width / 2.0} -4h{tag.width}", 13, black.css(0.7))
      write(
        pen,
        text,
        0,
        if plan.drops[piece].is_too_late(last_month) { "#ffb0a4" } else { "#ebf6ff" },
      )
    })
  }
}

// These are in pixels.
data Tag { x: F64, y: F64, width: F64 }

fn Tag.overlaps(self, other: Tag) -> Bool {
  (@x - other.x).abs() < (@width + other.width) / 2.0 + 6.0 and (@y - other.y).abs() < 13.0
}

fn write(pen: Pen, text: Str, y: F64, color: Str) {
  pen.text_align = :center
  pen.line_width = 3
  pen.stroke_style = black.css(0.55)
  pen.stroke_text(text, 0, y)
  pen.fill_style = color
  pen.fill_text(text, 0, y)
}

// The piece in the player's hand, shown where it would come to rest. That's ahead of any that are
// planned for later.
pub fn paint_ghost(pen: Pen, layout: Sea, sea: Sea, kind: Kind, aim: Point) {
  at = match layout.landing(kind, aim) {
    :founds => Spot.of(aim)
    :joins(town) => plot(layout, town, sea.larder.pieces_in(town).size)
    :refused(_) => return paint_aim(pen, aim, is_refused: true)
  }

  paint_aim(pen, aim, is_refused: false)
  paint_faint(pen, kind, at, 0.5)
}

fn paint_aim(pen: Pen, aim: Point, is_refused: Bool) {
  if is_refused {
    line(pen, "M{aim.x - 8} {aim.y - 8}l16 16m0 -16l-16 16", 2.5, white.css(0.6))
  } else {
    line(pen, "M{aim.x - 6} {aim.y}h12m-6 -6v12", 1.2, white.css(0.8))
  }
}

// The pieces that are being revised are lit, and have ghosts where a move would put them.
pub fn paint_draft(pen: Pen, plan: Plan, subject: Subject, trial: Trial?, aim: Point?) {
  for piece in subject.pieces(plan) {
    glow(pen, plot_of(plan, piece).plus(0, -14), 70, white, 0.3)
    if subject is not :month(_) and trial is some(:possible(moved, _)) {
      paint_faint(pen, plan.drops[piece].kind, plot_of(moved.plan, piece), 0.7)
    }
  }

  if aim is some(place) {
    paint_aim(pen, place, is_refused: trial is some(:refused(_)))
  }
}

fn paint_faint(pen: Pen, kind: Kind, at: Spot, opacity: F64) {
  placed(pen, at, 1, () => {
    pen.global_alpha = opacity
    paint_piece(pen, kind)
  })
}
