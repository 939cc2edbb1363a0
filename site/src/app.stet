import widgets/dialog
import widgets/toasts
import widgets/tooltips
import ./views/almanac
import ./views/cargo { Cargo }
import ./views/keys
import ./views/outlook { Outlook }
import ./views/stage { Stage }
import ./views/top_bar { TopBar }

view Page() {
  <main class="game dark" on.keydown={keys.press(event)}>
    <TopBar/>
    <Stage/>
    if almanac.is_open { <almanac.Almanac/> }
    <footer class="dock"><Cargo/><Outlook/></footer>
    <dialog.ConfirmDialog/>
    <toasts.ToastList/>
    <tooltips.Tooltips/>
  </main>
}
