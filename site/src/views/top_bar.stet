// The title, and the controls for time.
import icons { Icon }
import ../game
import ../sound
import ./almanac
import ./crossings { Crossings }
import ./field_guide { FieldGuide }

type Sheet = crossings | field_guide

var sheet: Sheet? = none

// Nobody should starve behind a dialog.
fn show(chosen: Sheet) {
  game.pause()
  @sheet = chosen
}

pub view TopBar() {
  <header class="top-bar">
    <h1>"Stepping Stones of Bone"</h1>
    <button class="ghost" id="crossing" data-tip="Choose a crossing" on.click={show(:crossings)}>
      {game.voyage.chapter.title}<Icon name={icons.chevron_down}/>
    </button>
    <p class="tally">
      "{game.plan.drops.size.with_noun("piece", "pieces")} · par {game.voyage.chapter.par}"
    </p>
    <TimeControls/>
    <div class="extras">
      <Tool
        label="Family tree"
        aria-pressed={almanac.shows_family_tree}
        on.click={almanac.toggle_family_tree()}
      >
        <Icon name={icons.network}/>
      </Tool>
      <Tool label="Sound" aria-pressed={sound.is_on} on.click={sound.toggle()}>
        <Icon name={if sound.is_on { icons.volume_2 } else { icons.volume_x }}/>
      </Tool>
      <Tool label="How to play" on.click={show(:field_guide)}>
        <Icon name={icons.circle_question_mark}/>
      </Tool>
    </div>
  </header>
  if @sheet is some(:crossings) { <Crossings on.close={@sheet = none}/> }
  if @sheet is some(:field_guide) { <FieldGuide on.close={@sheet = none}/> }
}

view TimeControls() {
  <div class="controls" role="group" aria-label="Time">
    <p class="month">"Month {game.sea.month()}"</p>
    <Tool label="Start over" on.click={game.ask_to_start_over()}>
      <Icon name={icons.rotate_ccw}/>
    </Tool>
    <Tool
      label="Undo"
      tip="Go back to just before your last change"
      disabled={game.voyage.steps.is_empty()}
      on.click={game.undo()}
    >
      <Icon name={icons.undo_2}/>
    </Tool>
    <Tool
      label="Redo"
      tip="Make that change again"
      disabled={game.voyage.undone_steps.is_empty()}
      on.click={game.redo()}
    >
      <Icon name={icons.redo_2}/>
    </Tool>
    <Tool
      label="Rewind"
      tip="Go back {game.months_to_rewind} months"
      disabled={game.sea.month() == 0}
      on.click={game.rewind()}
    >
      <Icon name={icons.rewind}/>
    </Tool>
    <button class="primary play" disabled={game.is_over} on.click={game.toggle_play()}>
      if game.is_playing {
        <Icon name={icons.pause}/>"Pause"
      } else {
        <Icon name={icons.play}/>"Play"
      }
    </button>
    <Tool label="Next month" disabled={game.is_over} on.click={game.step()}>
      <Icon name={icons.step_forward}/>
    </Tool>
    <Tool label="Triple speed" aria-pressed={game.is_fast} on.click={game.toggle_pace()}>"3×"</Tool>
  </div>
}

view Tool(label: Str, tip: Str? = none, children: view(), ...button) {
  <button class="ghost icon" aria-label={label} data-tip={tip else label} ...>children()</button>
}
