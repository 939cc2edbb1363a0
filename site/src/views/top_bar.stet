// The title, and the controls for time.
import icons { Icon }
import ../game

pub view TopBar() {
  <header class="top-bar">
    <h1>"Stepping Stones of Bone"</h1>
    <div class="controls">
      <button
        class="ghost icon"
        aria-label="Undo"
        data-tip="Go back to before your last piece"
        disabled={game.voyage.moves.is_empty()}
        on.click={game.undo()}
      >
        <Icon name={icons.undo_2}/>
      </button>
    </div>
  </header>
}
