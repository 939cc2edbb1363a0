// What's still to come: the journeys that are forecast, and how far each chain could go on.
import browser
import math { tau }
import ../rules/brood { Brood }
import ../rules/forecast { Forecast }
import ../rules/species { Species }
import ./brush { Pen, Spot, line, outline }
import ./creatures { species_tint }
import ./routes { paint_thread }

pub fn paint_coming_journeys(pen: Pen, forecast: Forecast, time: F64) {
  pen.save()
  pen.set_line_dash([0.1, 9.0])
  pen.line_dash_offset = -time * 10.0
  for colony in forecast.end.family.colonies {
    if colony.born > forecast.start.month() { paint_thread(pen, colony, 2.4, 0.7) }
  }

  pen.restore()
}

// Each species has a ring round the end of its chain.
pub fn paint_rings(pen: Pen, forecast: Forecast, pixel: F64) {
  for species in Species.all {
    frontier = forecast.frontier(species) else continue
    tint = species_tint(species)
    ring = outline(reach_outline(forecast.reaches(species, frontier)))
    pen.save()
    pen.clip(Path2D(ring))
    for width in [14.0, 34.0] { line(pen, ring, width, tint.css(0.035)) }
    pen.restore()
    line(pen, ring, 1.2 * pixel, tint.css(0.55))
  }
}

const corners = 90

// The edge of all that some broods from one town can reach between them.
fn reach_outline(broods: [Brood]) -> List<Spot> {
  List.filled_by(corners, corner => {
    angle = tau * F64(corner) / F64(corners)
    var farthest = 0.0
    for brood in broods { farthest = max(farthest, reach_toward(brood, angle)) }
    Spot.of(broods[0].from).out(angle, farthest)
  })
}

// By the end of its lifespan, a brood covers a circle that the current has moved. This is how far a
// ray from its town runs inside both that circle and its range. Larvae outswim every current, so
// the town is always in the circle.
fn reach_toward(brood: Brood, angle: F64) -> F64 {
  current = Spot.of(brood.current)
  along = current.x * angle.cos() + current.y * angle.sin()
  across = current.x * angle.sin() - current.y * angle.cos()
  pace = along + (F64(brood.species.speed).powi(2) - across.powi(2)).sqrt()
  min(pace * F64(brood.lifespan()), F64(brood.range()))
}
