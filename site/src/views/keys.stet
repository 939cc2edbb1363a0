// The keyboard's shortcuts.
import widgets/shortcuts { Command }
import ../game
import ../rules/larder { Kind }
import ./almanac
import ./reviser

pub type Order = hold(Kind) | play | step | rewind | undo | redo | revise | family_tree

pub const commands: List<Command<Order>> = [
  Command { id: :hold(:rib), label: "Take a rib", keys: "1" },
  Command { id: :hold(:skull), label: "Take a skull", keys: "2" },
  Command { id: :hold(:log), label: "Take a log", keys: "3" },
  Command { id: :hold(:rock), label: "Take a rock", keys: "4" },
  Command { id: :play, label: "Play or pause", keys: "p" },
  Command { id: :step, label: "Next month", keys: "n" },
  Command { id: :rewind, label: "Rewind", keys: "r" },
  Command { id: :undo, label: "Undo", keys: "mod+z" },
  Command { id: :redo, label: "Redo", keys: "mod+shift+z" },
  Command { id: :revise, label: "Revise the plan", keys: "e" },
  Command { id: :family_tree, label: "Family tree", keys: "f" },
]

var listener = shortcuts.Listener()

pub fn press(event: KeyEvent) {
  if event.key == "Escape" { return reviser.cancel() }
  order = @listener.press(event, commands) else return

  // A key that's held a moment too long mustn't take back a whole game.
  if event.repeat and order != :step { return }
  match order {
    :hold(kind) => {
      game.hold(kind)
      Window.focus("sea")
    }
    :play => game.toggle_play()
    :step => game.step()
    :rewind => game.rewind()
    :undo => game.undo()
    :redo => game.redo()
    :revise => almanac.toggle_plan()
    :family_tree => almanac.toggle_family_tree()
  }
}
