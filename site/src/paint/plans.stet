// The pieces that haven't landed: those in the plan, the one in hand, and those being revised.
import browser
import ../draft { Subject, Trial }
import ../rules/larder { Kind }
import ../rules/plan { Plan }
import ../rules/point { Point }
import ../rules/sea { Sea }
import ../words
import ./brush { Pen, Spot, black, glow, line, placed, white, write }
import ./pieces { paint_piece }
import ./towns { plot, plot_of }

pub fn paint_planned_pieces(pen: Pen, plan: Plan, sea: Sea) {
  for piece in sea.laid.size..plan.drops.size {
    paint_faint(pen, plan.drops[piece].kind, plot_of(plan, piece), 0.35)
  }
}

// Each piece that hasn't landed has its month at its foot. A tag that would cover another is
// raised.
pub fn paint_tags(pen: Pen, plan: Plan, sea: Sea, last_month: Int, pixel: F64) {
  pen.font = "11px system-ui, sans-serif"
  var tags = List<Tag>()
  for piece in sea.laid.size..plan.drops.size {
    text = words.schedule(plan.drops[piece], last_month)
    foot = plot_of(plan, piece)
    var tag = Tag {
      x: foot.x / pixel,
      y: foot.y / pixel + 10.0,
      width: pen.measure_text(text).width,
    }

    while tags.any(other => other.overlaps(tag)) { tag.y -= 4.0 }
    tags.push(tag)
    placed(pen, Spot(tag.x * pixel, tag.y * pixel), pixel, () => {
      line(pen, "M{-tag.width / 2.0} -4h{tag.width}", 13, black.css(0.7))
      write(
        pen,
        text,
        0,
        if plan.drops[piece].is_too_late(last_month) { "#ffb0a4" } else { "#ebf6ff" },
      )
    })
  }
}

// These are in pixels.
data Tag { x: F64, y: F64, width: F64 }

fn Tag.overlaps(self, other: Tag) -> Bool {
  (@x - other.x).abs() < (@width + other.width) / 2.0 + 6.0 and (@y - other.y).abs() < 13.0
}

// The piece in the player's hand, shown where it would come to rest. That's ahead of any that are
// planned for later.
pub fn paint_ghost(pen: Pen, layout: Sea, sea: Sea, kind: Kind, aim: Point) {
  at = match layout.landing(kind, aim) {
    :founds => Spot.of(aim)
    :joins(town) => plot(layout, town, sea.larder.pieces_in(town).size)
    :refused(_) => return paint_aim(pen, aim, is_refused: true)
  }

  paint_aim(pen, aim, is_refused: false)
  paint_faint(pen, kind, at, 0.5)
}

fn paint_aim(pen: Pen, aim: Point, is_refused: Bool) {
  if is_refused {
    line(pen, "M{aim.x - 8} {aim.y - 8}l16 16m0 -16l-16 16", 2.5, white.css(0.6))
  } else {
    line(pen, "M{aim.x - 6} {aim.y}h12m-6 -6v12", 1.2, white.css(0.8))
  }
}

// The pieces that are being revised are lit, and have ghosts where a move would put them.
pub fn paint_draft(pen: Pen, plan: Plan, subject: Subject, trial: Trial?, aim: Point?) {
  for piece in subject.pieces(plan) {
    glow(pen, plot_of(plan, piece).plus(0, -14), 70, white, 0.3)
    if subject is not :month(_) and trial is some(:possible(moved, _)) {
      paint_faint(pen, plan.drops[piece].kind, plot_of(moved.plan, piece), 0.7)
    }
  }

  if aim is some(place) {
    paint_aim(pen, place, is_refused: trial is some(:refused(_)))
  }
}

fn paint_faint(pen: Pen, kind: Kind, at: Spot, opacity: F64) {
  placed(pen, at, 1, () => {
    pen.global_alpha = opacity
    paint_piece(pen, kind)
  })
}
