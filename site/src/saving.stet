// The save in the browser, which every tab shares, and what's done when it's found damaged.
import storage
import widgets/toasts
import ./rules/progress { Progress }
import ./rules/salvage { read_save, salvage }
import ./rules/voyage { Voyage }
import ./words

const key = "progress"

// `on.outside_change` runs when another tab has saved. `on.damaged` runs if the page opens on a
// damaged save, once its text has been copied and it's safe to save over it.
pub helper saved_games(on.outside_change, on.damaged) {
  live slot =
    storage.slot(key, Progress {}, from_text: read_save, on.outside_change: hear_other_tab())

  pub live progress = @slot.value

  pub fn keep(voyage: Voyage) { @slot.change(it => it.keep(voyage)) }

  fn hear_other_tab() {
    _ = set_damaged_text_aside(@progress)
    on.outside_change()
  }

  task mend {
    if set_damaged_text_aside(@progress) { on.damaged() }
  }

  task tell_of_losses {
    restart on @progress.losses

    told = copy @progress.losses
    if told.is_empty() { return }
    message = told.map(words.loss).join(" ")
    _ = await toasts.show_with_button(message, "OK", kind: :error, duration: 0s)
    @slot.change(it => it.losses.retain(loss => not told.has(loss)))
  }
}

// The next save replaces a damaged one. Returns whether there was one, and it's been copied.
fn set_damaged_text_aside(progress: Progress) -> Bool {
  if progress.losses.is_empty() { return false }
  text = Storage.get(:local, key) else return false
  not salvage(text).losses.is_empty() and Storage.set(:local, "{key}.unread", text)
}
