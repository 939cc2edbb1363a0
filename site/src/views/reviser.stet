// The bar beside the cards, in which a revision is chosen and confirmed.
import icons { Icon }
import ../advice
import ../draft { Subject, Trial, try_out }
import ../game
import ../rules/plan { Drop }
import ../viewport
import ../words

// Until a place has been chosen, a move is tried wherever the player is aiming.
live proposal = match (game.draft, viewport.aim) {
  (some(draft), some(aim)) if draft.change is none => draft.subject.moved_to(aim)
  (draft, _) => draft?.change
}

pub live trial: Trial? = @proposal.map(change => try_out(game.voyage, change))

// The forecast that the cards and the dotted lines show in place of the plan's.
pub live forecast = if @trial is some(:possible(_, ahead)) { ahead } else { none }

// Each subject's button in the plan's list has this id.
pub fn button_id(subject: Subject) -> HtmlName {
  match subject {
    :month(piece) => "month-{piece}"
    :piece(piece) => "move-{piece}"
    :town(town) => "move-town-{town}"
  }
}

pub fn cancel() {
  subject = game.draft?.subject else return
  game.cancel_draft()
  Window.focus(button_id(subject))
}

pub fn confirm(subject: Subject) {
  change = game.draft?.change else return
  game.revise(change)

  // A piece that's given a month goes last in it, and so gets another number.
  if change is :change_month(_, month) {
    Window.focus("month-{game.plan.drops.count(drop => drop.month <= month) - 1}")
  } else {
    Window.focus(button_id(subject))
  }
}

pub view Reviser(subject: Subject) {
  <form class="reviser" aria-label="Revision" on.submit={confirm(subject)}>
    match subject {
      :month(piece) => <MonthField piece={piece}/>
      :piece(piece) => <MoveNote name={words.piece_name(game.plan, piece)}/>
      :town(town) => <MoveNote name={words.town_name(town)}/>
    }
    <div class="row">
      <button class="primary" disabled={game.draft?.change is none or @forecast is none}>
        "Confirm"
      </button>
      <button type="button" on.click={cancel()}>"Cancel"</button>
    </div>
  </form>
}

view MoveNote(name: Str) {
  <h2>
    if game.draft?.change is none { "Choose a place for {name}" } else { "Move {name} here?" }
  </h2>
  <p role="status">
    match @trial {
      none => "The cards will show what comes of it."
      some(:refused(why)) => "{words.explain(why, game.held)}"
      some(:possible(_, ahead)) => "{advice.prospect(ahead)}"
    }
  </p>
}

view MonthField(piece: Size) {
  live drop = game.plan.drops[piece]
  var month: Int? = game.plan.drops[piece].month
  live rescheduled = @month.map(it => Drop { ..@drop, month: it })

  // A phone's keyboard would cover the cards.
  var is_touched = Window.matches_media("(pointer: coarse)")

  task propose {
    restart on @month

    game.propose(@month.map(it => :change_month(piece, it)))
  }

  <h2>"Reschedule {words.piece_name(game.plan, piece)}"</h2>
  <p role="status">
    match @trial {
      none => "Give it a whole month, from 0 on."
      some(
        :refused(:no_change)
      ) => "Choose another month, and the cards will show what comes of it."
      some(:refused(why)) => "{words.explain(why, @drop.kind)}"
      some(:possible(_, ahead)) => "{advice.prospect(ahead, @rescheduled)}"
    }
  </p>
  <div class="row">
    <button
      type="button"
      class="icon"
      aria-label="A month earlier"
      on.click={@month = max(@month else @drop.month, 1) - 1}
    >
      <Icon name={icons.minus}/>
    </button>
    <input type="number" aria-label="New month" autofocus={not @is_touched} value={edit @month}/>
    <button
      type="button"
      class="icon"
      aria-label="A month later"
      on.click={@month = (@month else @drop.month).checked_add(1)}
    >
      <Icon name={icons.plus}/>
    </button>
  </div>
}
