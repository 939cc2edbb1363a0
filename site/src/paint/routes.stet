// How the towns are linked: the larvae on their way, and the thread from each parent to its child.
import browser
import math { pi, tau }
import ../rules/brood { Brood }
import ../rules/family { Colony, Family }
import ./brush { Pen, Spot, disc, glow, line, mix, noise, white }
import ./creatures { species_tint }

data Route { from: Spot, bend: Spot, to: Spot }

// Each species' route bows by its own amount, so that three can run between the same two towns.
fn route(brood: Brood, child: Colony) -> Route {
  (from, to) = (Spot.of(brood.from), Spot.of(child.at))
  bow = 0.42 - 0.3 * F64(Int(brood.species))
  Route { from, to, bend: from.toward(to, 0.5).plus((to.y - from.y) * bow, (from.x - to.x) * bow) }
}

// A founder has no parent, and so no thread.
pub fn paint_thread(pen: Pen, child: Colony, width: F64, opacity: F64) {
  Route { from, bend, to } = route(child.origin else return, child)
  path = "M{from.x} {from.y}Q{bend.x} {bend.y} {to.x} {to.y}"
  line(pen, path, width, species_tint(child.species).css(opacity))
}

pub fn paint_ancestry(pen: Pen, family: Family, number: Size) {
  for ancestor in family.ancestry(number) {
    colony = family.colonies[ancestor]
    paint_thread(pen, colony, 16, 0.18)
    paint_thread(pen, colony, 4.5, 1)
    glow(pen, Spot.of(colony.at), 34, species_tint(colony.species), 0.9)
    disc(pen, Spot.of(colony.at), 5, white.css())
  }
}

const larvae_in_brood = 22

// Larvae that are going to settle stream toward their new home. The rest spread out and fade.
// `now` is in months, with a fraction.
pub fn paint_brood(pen: Pen, brood: Brood, child: Colony?, now: F64, time: F64) {
  tint = species_tint(brood.species)
  age = now - F64(brood.set_out)
  for i in 0..larvae_in_brood {
    seed = i + brood.set_out * 31 + brood.parent * 101
    wiggle = time * mix(1.5, 3, noise(seed, 4)) + F64(i)
    if child is some(colony) {
      at = on_the_way(brood, colony, age, seed).out(wiggle, 2.5)
      glow(pen, at, 11, tint, 0.6)
      disc(pen, at, 1.6, tint.toward(white, 0.55).css())
    } else {
      at = astray(brood, age, seed).out(wiggle, 2.5)
      disc(pen, at, 1.5, tint.css(0.9 - 0.85 * age / F64(brood.lifespan())))
    }
  }
}

fn on_the_way(brood: Brood, child: Colony, age: F64, seed: Int) -> Spot {
  Route { from, bend, to } = route(brood, child)
  share = (age / F64(child.born - brood.set_out)).pow(mix(0.8, 1.4, noise(seed, 1)))
  spread = (4.0 + 18.0 * (share * pi).sin()) * noise(seed, 2)
  from.along_curve(bend, to, share).out(tau * noise(seed, 3), spread)
}

fn astray(brood: Brood, age: F64, seed: Int) -> Spot {
  pace = Spot.of(brood.current)
    .out(tau * noise(seed, 1), F64(brood.species.speed) * noise(seed, 2).sqrt())
  distance = min(pace.x.hypot(pace.y) * age, F64(brood.range()))
  Spot.of(brood.from).out(pace.y.atan2(pace.x), distance)
}

// A flash and a spreading ring greet a colony during its first month.
pub fn paint_welcome(pen: Pen, colony: Colony, now: F64) {
  age = now - F64(colony.born)
  if colony.origin is none or age >= 1.0 { return }
  (at, tint) = (Spot.of(colony.at), species_tint(colony.species))
  glow(pen, at, 130, tint, 0.6 * (age * pi).sin(), squash: 0.7)
  pen.stroke_style = tint.css(1.0 - age)
  pen.line_width = 2
  pen.begin_path()
  pen.ellipse(at.x, at.y, 130.0 * age.sqrt(), 75.0 * age.sqrt(), 0, 0, tau)
  pen.stroke()
}
