// The bar in which a revision is chosen and confirmed.
import icons { Icon }
import ../advice
import ../draft { Subject, Trial, try_out }
import ../game
import ../words

pub live trial: Trial? = game.draft?.change.map(change => try_out(game.voyage, change))

// The forecast that the cards and the dotted lines show in place of the plan's.
pub live forecast = if @trial is some(:possible(_, ahead)) { ahead } else { none }

// Each subject's button in the plan's list has this id.
pub fn button_id(subject: Subject) -> HtmlName {
  match subject {
    :month(piece) => "month-{piece}"
  }
}

pub fn cancel() {
  subject = game.draft?.subject else return
  game.cancel_draft()
  Window.focus(button_id(subject))
}

fn confirm() {
  change = game.draft?.change else return
  game.revise(change)
  if game.draft is not none { return }

  // A piece that's given a month goes last in it.
  :change_month(_, month) = change else return
  Window.focus("month-{game.plan.drops.count(drop => drop.month <= month) - 1}")
}

pub view Reviser(subject: Subject) {
  <form class="reviser" aria-label="Revision" on.submit={confirm()}>
    match subject {
      :month(piece) => <MonthField piece={piece}/>
    }
    <div class="row">
      <button class="primary" id="confirm" disabled={@forecast is none}>"Confirm"</button>
      <button type="button" on.click={cancel()}>"Cancel"</button>
    </div>
  </form>
}

view MonthField(piece: Size) {
  live drop = game.plan.drops[piece]
  var month: Int? = game.plan.drops[piece].month

  task propose {
    restart on @month

    game.propose(@month.map(it => :change_month(piece, it)))
  }

  <h2>"Reschedule {words.piece_name(@drop, game.plan.town_at(@drop.at))}"</h2>
  <p role="status">
    match @trial {
      none => "Give it a whole month, from 0 on."
      some(
        :refused(:no_change)
      ) => "Choose another month, and the cards will show what comes of it."
      some(:refused(why)) => "{words.explain(why, @drop.kind)}"
      some(:possible(_, ahead)) => "{advice.prospect(ahead, @month)}"
    }
  </p>
  <div class="row">
    <button
      type="button"
      class="icon"
      aria-label="A month earlier"
      on.click={@month = max(@month else @drop.month, 1) - 1}
    >
      <Icon name={icons.minus}/>
    </button>
    <input type="number" aria-label="New month" autofocus value={edit @month}/>
    <button
      type="button"
      class="icon"
      aria-label="A month later"
      on.click={@month = (@month else @drop.month).checked_add(1)}
    >
      <Icon name={icons.plus}/>
    </button>
  </div>
}
