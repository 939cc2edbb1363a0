// Every piece in the plan, town by town from west to east, with the buttons that revise it.
import ../draft { Subject }
import ../game
import ../rules/plan { Drop }
import ../words
import ./reviser { button_id }

pub view PlanList() {
  places = Set.of(game.plan.drops.map(drop => drop.at).sorted_by(at => at.x))

  <div class="plan" id="plan" tabindex="-1" role="group" aria-label="Your pieces">
    if places.is_empty() {
      <p class="muted">"Drop a piece, and you can revise it here."</p>
    }
    for at in places key game.plan.town_at(at) {
      town = game.plan.town_at(at)
      <section>
        <header>
          <h3>{words.town_name(town)}</h3>
          if game.plan.is_movable(town) {
            <Starter subject={:town(town)} aria-label="Move town {words.town_name(town)}">
              "Move town"
            </Starter>
          }
        </header>
        <ul>
          for piece, drop in game.plan.drops key piece {
            if drop.at == at { <Row piece={piece} drop={drop}/> }
          }
        </ul>
      </section>
    }
  </div>
}

view Row(piece: Size, drop: Drop) {
  name = words.piece_name(game.plan, piece)

  <li class.planned={piece >= game.sea.laid.size} class.late={drop.is_too_late(game.last_month)}>
    <span>"{drop.kind.label} " <small>{words.schedule(drop, game.last_month)}</small></span>
    <Starter subject={:month(piece)} aria-label="Reschedule {name}">"Reschedule"</Starter>
    <Starter subject={:piece(piece)} aria-label="Move {name}">"Move"</Starter>
    // The next piece takes this one's number, and needs a button that hasn't been pressed.
    <button
      key={game.plan.drops.size}
      class="ghost small"
      id="take-back-{piece}"
      aria-label="Take back {name}"
      on.click={take_back(piece)}
    >
      "Take back"
    </button>
  </li>
}

view Starter(subject: Subject, children: view(), ...button) {
  <button
    class="ghost small"
    id={button_id(subject)}
    aria-current={game.draft?.subject == subject}
    on.click={
      game.start_draft(subject)
      if subject is not :month(_) { Window.focus("sea") }
    }
    ...
  >
    children()
  </button>
}

// The button goes, so the list takes the focus.
fn take_back(piece: Size) {
  game.revise(:take_back(piece))
  Window.focus("plan")
}
