// The game that's being played, and everything that the player can do to it.
import ./rules/voyage { Voyage }

pub var voyage = Voyage(:first_fall)
pub live sea = @voyage.sea
