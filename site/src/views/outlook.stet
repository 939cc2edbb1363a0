// A card for each species, with what will become of it if the player changes nothing more. While a
// revision waits to be confirmed, they show what would come of that.
import browser
import ../advice
import ../game
import ../paint/creatures { paint_creature }
import ../rules/species { Species }
import ./reviser

// A card turns urgent when its species has this many months left.
const months_of_warning = 8

live forecast = reviser.forecast else game.forecast

pub view Outlook() {
  <ul class="outlook" class.trial={reviser.forecast is not none} aria-label="Outlook">
    for species in Species.all { <Card species={species}/> }
  </ul>
}

view Card(species: Species) {
  live fate = @forecast.fate(species)
  live is_urgent = @fate == :extinct
    or (@fate is :dies_out(month) and month - @forecast.start.month() <= months_of_warning)

  <li class="species-{species.name}" class.safe={@fate is :arrives(_)} class.urgent={@is_urgent}>
    <canvas
      width="120"
      height="120"
      aria-hidden="true"
      on.mount={paint_portrait(element, species)}
    ></canvas>
    <strong>{species.label}</strong>
    <small>"need {advice.needs(species)}"</small>
    <p>{advice.outlook(@forecast, species)}</p>
  </li>
}

fn paint_portrait(canvas: HTMLCanvasElement, species: Species) {
  pen = canvas.get_context("2d") else return
  pen.set_transform(4, 0, 0, 4, 60, 88)
  pen.line_cap = :round
  paint_creature(pen, species, 1, 0)
}
