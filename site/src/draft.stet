// A revision that the player is working on, and what would come of it.
import ./rules/forecast { Forecast }
import ./rules/logbook { Change }
import ./rules/sea { Refusal }
import ./rules/voyage { Voyage }

pub type Subject = month(piece: Size)

// `change` is what Confirm would do.
pub data Draft { subject: Subject, change: Change? = none }

pub type Trial = refused(Refusal) | possible(voyage: Voyage, forecast: Forecast)

pub fn try_out(voyage: Voyage, change: Change) -> Trial {
  revised = voyage.revised(change) catch refusal { return :refused(refusal) }
  :possible(revised, revised.forecast())
}
