import widgets/dialog
import widgets/toasts
import widgets/tooltips
import ./views/almanac
import ./views/cargo { Cargo }
import ./views/outlook { Outlook }
import ./views/stage { Stage }
import ./views/top_bar { TopBar }

view Page() {
  <main class="game dark">
    <TopBar/>
    <Stage/>
    if almanac.is_open { <almanac.Almanac/> }
    <footer class="dock"><Cargo/><Outlook/></footer>
    <dialog.ConfirmDialog/>
    <toasts.ToastList/>
    <tooltips.Tooltips/>
  </main>
}
