// A card for each species, with what will become of it if the player drops nothing more.
import browser
import ../advice
import ../game
import ../paint/creatures { paint_creature }
import ../rules/species { Species }

// A card turns urgent when its species has this many months left.
const months_of_warning = 8

pub view Outlook() {
  <ul class="outlook" aria-label="Outlook">
    for species in Species.all { <Card species={species}/> }
  </ul>
}

view Card(species: Species) {
  live fate = game.forecast.fate(species)
  live is_urgent = @fate == :extinct
    or (@fate is :dies_out(month) and month - game.sea.month() <= months_of_warning)

  <li class="species-{species.name}" class.safe={@fate is :arrives(_)} class.urgent={@is_urgent}>
    <canvas
      width="120"
      height="120"
      aria-hidden="true"
      on.mount={paint_portrait(element, species)}
    ></canvas>
    <strong>{species.label}</strong>
    <small>"need {advice.needs(species)}"</small>
    <p>{advice.outlook(game.forecast, species)}</p>
  </li>
}

fn paint_portrait(canvas: HTMLCanvasElement, species: Species) {
  pen = canvas.get_context("2d") else return
  pen.set_transform(4, 0, 0, 4, 60, 88)
  pen.line_cap = :round
  paint_creature(pen, species, 1, 0)
}
