// Every piece in the plan, town by town from west to east, with the buttons that revise it.
import ../game
import ../rules/plan { Drop }
import ../words
import ./reviser { button_id }

pub view PlanList() {
  places = Set.of(game.plan.drops.map(drop => drop.at).sorted_by(at => at.x))

  <div class="plan" id="plan" tabindex="-1" role="group" aria-label="Your pieces">
    if places.is_empty() {
      <p class="muted">"Drop a piece, and you can revise it here."</p>
    }
    for at in places key game.plan.town_at(at) {
      town = game.plan.town_at(at)
      <section>
        <header><h3>{words.town_name(town)}</h3></header>
        <ul>
          for piece, drop in game.plan.drops key piece {
            if drop.at == at { <Row piece={piece} drop={drop} town={town}/> }
          }
        </ul>
      </section>
    }
  </div>
}

view Row(piece: Size, drop: Drop, town: Size) {
  name = words.piece_name(drop, town)

  <li class.planned={piece >= game.sea.laid.size} class.late={drop.is_too_late(game.last_month)}>
    <span>"{drop.kind.label} " <small>{words.schedule(drop, game.last_month)}</small></span>
    <button
      class="ghost small"
      id={button_id(:month(piece))}
      aria-label="Reschedule {name}"
      on.click={game.start_draft(:month(piece))}
    >
      "Reschedule"
    </button>
    <button
      class="ghost small"
      id="take-back-{piece}"
      aria-label="Take back {name}"
      on.click={take_back(piece)}
    >
      "Take back"
    </button>
  </li>
}

// The next piece may get this one's button, so a key that's held mustn't stay on it.
fn take_back(piece: Size) {
  game.revise(:take_back(piece))
  Window.focus("plan")
}
