import widgets/dialog
import widgets/toasts
import widgets/tooltips
import ./game
import ./views/almanac
import ./views/cargo { Cargo }
import ./views/keys
import ./views/outlook { Outlook }
import ./views/reviser { Reviser }
import ./views/stage { Stage }
import ./views/timeline { Timeline }
import ./views/top_bar { TopBar }

// Undo can't bring back a floor that's been cleared, so the player has to have agreed to it.
claim before game.start_over() { dialog.confirm returned true }

view Page() {
  <main class="game dark" on.keydown={keys.press(event)}>
    <TopBar/>
    <Stage/>
    if almanac.is_open { <almanac.Almanac/> }
    <footer class="dock" class.revising={game.draft is not none}>
      <Timeline/>
      <Cargo/>
      if game.draft is some(draft) { <Reviser key={draft.subject} subject={draft.subject}/> }
      <Outlook/>
    </footer>
    <dialog.ConfirmDialog/>
    <toasts.ToastList/>
    <tooltips.Tooltips/>
  </main>
}
