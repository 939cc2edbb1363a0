// How to play. Every figure comes from the rules themselves.
import fields
import icons { Icon }
import extra/data_table { column }
import widgets/dialog
import widgets/shortcuts
import ../rules/brood { lifespan_per_neighbor, range_per_neighbor }
import ../rules/chapters { leeway }
import ../rules/currents { months_per_current }
import ../rules/sea { joining_distance }
import ../rules/species { Species, spawning_interval }
import ./keys

pub view FieldGuide(on.close) {
  <dialog.Dialog class="roomy" aria-label="Field guide" on.close={on.close()}>
    <header>
      <h2>"Field guide"</h2>
      <button class="ghost icon" aria-label="Close" on.click={on.close()}>
        <Icon name={icons.x}/>
      </button>
    </header>
    <div class="notes">
      <Note title="Build towns">
        "Choose a piece, and click the seafloor. Within {joining_distance} m of a town it joins that "
        "town, and anywhere else it starts one. Drag to look around, and scroll or pinch to zoom."
      </Note>
      <Note title="Home is dinner">
        "Worms eat bone, and clams eat wood. Crabs need a rock, and eat the bone and then the wood. "
        "Nothing grows back, and a colony dies in the first month that it gets nothing."
      </Note>
      <Note title="Larvae move on">
        "A grown colony spawns every {spawning_interval} months. Its larvae settle in the nearest town "
        "in reach that has what they need and none of their kind, even if it's the wrong way."
      </Note>
      <Note title="Travel together">
        "Each other species in a town gives its larvae {range_per_neighbor} m more range and "
        "{lifespan_per_neighbor} more month to live. To hold a quick species back, drop its piece later."
      </Note>
      <Note title="Read the water">
        "Dotted lines are journeys that will happen if you do nothing more, unless a species dies "
        "out first. A ring is how far the end of a chain can reach, and it shrinks against a current. "
        "Open Water's current wanders, and turns at random every {months_per_current} months. Each "
        "new game has its own luck, and going back doesn't change it."
      </Note>
      <Note title="Reach the canyon">
        "Get all three species to the green light. Par earns three stars, and up to {leeway} pieces "
        "over it earns two. Only the pieces that land are counted."
      </Note>
      <Note title="Plan ahead">
        "The timeline runs to the month when you'll win or lose. Triangles are drops, dots are "
        "arrivals, and a cross is a dying out. Go to any month and drop a piece. Seen from earlier "
        "it's faint, and feeds nobody until it lands."
      </Note>
      <Note title="Revise the plan">
        "Press Revise to take back any piece, give it another month, or move it or its town. The "
        "cards show what would come of it before you confirm. Undo and Redo cost nothing."
      </Note>
      <Note title="Too late">
        "A piece that's due in the month when the crossing ends, or later, never lands. It stays out "
        "of the cargo until you take it back. Anything that says Would imagines that time went on."
      </Note>
    </div>
    <SpeciesTable/>
    <details>
      <summary>"Keyboard"</summary>
      <p>
        "On the seafloor, the arrows aim, Shift makes them finer, and Enter drops a piece. In a move, "
        "Enter chooses the place, Enter again confirms, and Escape cancels. On the timeline, the "
        "arrows, Home and End choose the month."
      </p>
      <shortcuts.Sheet commands={keys.commands}/>
    </details>
  </dialog.Dialog>
}

view Note(title: Str, children: view()) {
  <div><h3>{title}</h3><p>children()</p></div>
}

pub data SpeciesRow {
  name: Text,
  appetite: Text,
  maturity: Text,
  speed: Text,
  range: Text,
  lifespan: Text,
}

pub SpeciesRow is fields.Fields

view SpeciesTable() {
  live rows = Species.all.map(species => SpeciesRow {
    name: species.label,
    appetite: "{species.appetite} a month",
    maturity: "{species.maturity} months",
    speed: "{species.speed} m a month",
    range: "{species.range} m",
    lifespan: "{species.lifespan} months",
  })

  live columns = [
    column("name", "Species"),
    column("appetite", "Portions"),
    column("maturity", "Grown at"),
    column("speed", "Larvae swim"),
    column("range", "Range"),
    column("lifespan", "Larvae live"),
  ]
  live table = data_table.table(@rows, row => row.name, @columns, is_paged: false)

  <data_table.Table table={@table} label="Species"/>
}
