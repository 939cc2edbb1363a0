// The title, and the controls for time.
import icons { Icon }
import ../game

pub view TopBar() {
  <header class="top-bar">
    <h1>"Stepping Stones of Bone"</h1>
    <TimeControls/>
  </header>
}

view TimeControls() {
  <div class="controls" role="group" aria-label="Time">
    <p class="month">"Month {game.sea.month()}"</p>
    <Tool
      label="Undo"
      tip="Go back to just before your last piece"
      disabled={game.voyage.moves.is_empty()}
      on.click={game.undo()}
    >
      <Icon name={icons.undo_2}/>
    </Tool>
    <Tool
      label="Rewind"
      tip="Go back {game.months_to_rewind} months"
      disabled={game.sea.month() == 0}
      on.click={game.rewind()}
    >
      <Icon name={icons.rewind}/>
    </Tool>
    <button class="primary play" disabled={game.is_over} on.click={game.toggle_play()}>
      if game.is_playing {
        <Icon name={icons.pause}/>"Pause"
      } else {
        <Icon name={icons.play}/>"Play"
      }
    </button>
    <Tool label="Next month" disabled={game.is_over} on.click={game.step()}>
      <Icon name={icons.step_forward}/>
    </Tool>
    <Tool label="Triple speed" aria-pressed={game.is_fast} on.click={game.toggle_pace()}>"3×"</Tool>
  </div>
}

view Tool(label: Str, tip: Str? = none, children: view(), ...button) {
  <button class="ghost icon" aria-label={label} data-tip={tip else label} ...>children()</button>
}
