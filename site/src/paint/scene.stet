// One frame of everything that moves.
import browser
import ../rules/forecast { Forecast }
import ../rules/plan { Plan }
import ../rules/sea { Sea, canyon, whalefall }
import ../words
import ./brush { Pen, Spot, placed, write }
import ./forecasts { paint_rings }
import ./pieces { material_tint }
import ./plans { paint_planned_pieces }
import ./routes { paint_brood, paint_thread, paint_welcome }
import ./towns { paint_town }
import ./water { paint_water }

pub data Frame {
  time: F64,   // In seconds. It goes on while the game is paused.
  now: F64,    // The sea's month, with a fraction.
  lift: F64,   // How far the newest piece has still to sink.
  pixel: F64,  // The size of one of the screen's pixels, in meters.
}

pub fn paint_scene(pen: Pen, plan: Plan, sea: Sea, forecast: Forecast, frame: Frame) {
  paint_rings(pen, forecast, frame.pixel)
  for colony in sea.family.colonies {
    paint_thread(pen, colony, 6, 0.07)
    paint_thread(pen, colony, 1.6, 0.6)
  }

  paint_towns(pen, sea, frame)
  paint_planned_pieces(pen, plan, sea)
  for colony in sea.family.colonies { paint_welcome(pen, colony, frame.now) }
  for brood in sea.family.adrift {
    paint_brood(pen, brood, forecast.child_of(brood), frame.now, frame.time)
  }

  paint_water(pen, sea.chart, sea.month(), frame.time)
  for town in 0..plan.layout.towns.size { paint_sign(pen, plan.layout, sea, town, frame.pixel) }
}

fn paint_towns(pen: Pen, sea: Sea, frame: Frame) {
  newest = sea.larder.pieces.last()?.town
  north_to_south = List.filled_by(sea.towns.size, town => town).sorted_by(town => sea.towns[town].y)
  for town in north_to_south {
    paint_town(pen, sea, town, frame.time, lift: if town == newest { frame.lift } else { 0 })
  }
}

// A sign is the same size on the screen at any zoom.
fn paint_sign(pen: Pen, layout: Sea, sea: Sea, town: Size, pixel: F64) {
  is_large = town == canyon or town == whalefall
  clearance = if is_large {
    72.0
  } else if layout.larder.pieces_in(town).size > 1 {
    54.0
  } else {
    20.0
  }

  placed(
    pen,
    Spot.of(layout.towns[town]).plus(if town == canyon { 55 } else { 0 }, clearance),
    pixel,
    () => {
      pen.font = "italic 16px 'Iowan Old Style', Palatino, Georgia, serif"
      write(pen, words.town_name(town), 12, material_tint(:bone).css())
      pen.font = "12px system-ui, sans-serif"
      stock = if town < sea.towns.size { words.provisions(sea, town) } else { "planned" }
      write(pen, stock, 29, "#a5bed0")
    },
  )
}
