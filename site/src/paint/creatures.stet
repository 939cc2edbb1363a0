// The residents. `time` is in seconds, and a `seed` keeps each one out of step with the others.
import browser
import math { pi }
import ../rules/species { Species }
import ./brush { Pen, Spot, Tint, black, disc, glow, line, mix, noise, oval, shape, white }

// style.css has the same colors, for the page around the canvas.
pub table species_tint(species: Species) -> Tint {
  :worms => Tint(255, 110, 155)
  :crabs => Tint(100, 210, 255)
  :clams => Tint(255, 200, 90)
}

pub fn paint_creature(pen: Pen, species: Species, seed: Int, time: F64) {
  tint = species_tint(species)
  own_time = time * mix(0.8, 1.3, noise(seed, 1)) + noise(seed, 2) * 9.0
  glow(pen, Spot(0, -7), 17, tint, 0.35)
  match species {
    :worms => for stalk in 0..3 { paint_worm(pen, tint, F64(stalk - 1), own_time) }
    :crabs => paint_crab(pen, tint, own_time)
    :clams => paint_clam(pen, tint, own_time)
  }
}

fn paint_worm(pen: Pen, tint: Tint, lean: F64, time: F64) {
  angle = -pi / 2.0 + lean * 0.55 + (time * 1.4 + lean).sin() * 0.22
  head = Spot(0, 0).out(angle, 14.0 - lean.abs() * 4.0)
  line(pen, "M{lean * 1.5} 1Q{lean} -6 {head.x} {head.y}", 1.4, tint.css())
  plume = [-0.9, -0.3, 0.3, 0.9].map(spread => head.out(angle + spread, 4.2))
  line(
    pen,
    plume.map(tip => "M{head.x} {head.y} {tip.x} {tip.y}").join(""),
    0.9,
    tint.toward(white, 0.45).css(),
  )
}

fn paint_crab(pen: Pen, tint: Tint, time: F64) {
  shell = tint.toward(white, 0.4).css()
  for side in [-1.0, 1.0] {
    legs = [0.0, 1.0, 2.0].map(leg => {
      step = (time * 7.0 + leg * 2.0 + side).sin()
      "M0 -4L{side * (8.0 - leg)} {leg * 1.6 - 6.0}L{side * (11.0 - leg * 2.0) + step} {leg}"
    })

    claw = Spot(side * 7.0, -11.0 + (time * 2.0 + side).sin())
    line(pen, legs.join("") + "M0 -5L{side * 7.0} -7L{claw.x} {claw.y}", 1.1, tint.css())
    shape(pen, "M{claw.x} {claw.y}l-1 -3.4a2.6 2.8 0 1 0 2 0Z", shell)
  }

  oval(pen, Spot(0, -4.5), 5.6, 3.8, shell)
  for side in [-1.8, 1.8] { disc(pen, Spot(side, -5.5), 0.8, black.css()) }
}

fn paint_clam(pen: Pen, tint: Tint, time: F64) {
  disc(pen, Spot(1, -3.5), 2.2, white.css())
  shape(pen, "M-6 -2Q0 5 7 -2Z", tint.toward(black, 0.2).css())
  pen.save()
  pen.translate(-6, -2)
  pen.rotate(-0.4 - time.sin() * 0.32)
  shape(pen, "M0 0C2 -7 11 -7 13 0Z", tint.css())
  line(pen, "M1 -0.5L6 -4.6M1 -0.5L10 -3", 0.5, black.css(0.4))
  pen.restore()
}
