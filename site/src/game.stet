// The game that's being played, and everything that the player can do to it.
import widgets/toasts
import ./rules/larder { Kind }
import ./rules/point { Point }
import ./rules/voyage { Voyage }
import ./words

pub var voyage = Voyage(:first_fall)
pub live sea = @voyage.sea

// The kind of piece that the next click drops.
pub var held = Kind.skull

pub fn hold(kind: Kind) { @held = kind }

pub fn drop_piece(place: Point) {
  _ = @voyage.lay(@held, place) catch refusal {
    toasts.show(words.explain(refusal, @held), kind: :warning, duration: 3s)
    return
  }
}

pub fn undo() { @voyage = @voyage.undone() else return }
