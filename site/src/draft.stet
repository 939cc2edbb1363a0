// A revision that the player is working on, and what would come of it.
import ./rules/forecast { Forecast }
import ./rules/logbook { Change }
import ./rules/plan { Plan }
import ./rules/point { Point }
import ./rules/sea { Refusal }
import ./rules/voyage { Voyage }

// What's to change: a piece's month, or the place of a piece or a town.
pub type Subject = month(piece: Size) | piece(Size) | town(Size)

pub fn Subject.moved_to(self, place: Point) -> Change? {
  match self {
    :month(_) => none
    :piece(piece) => :move_piece(piece, place)
    :town(town) => :move_town(town, place)
  }
}

// The numbers of the pieces that would change.
pub fn Subject.pieces(self, plan: Plan) -> List<Size> {
  match self {
    :month(piece) | :piece(piece) => [piece]
    :town(town) => {
      numbers = List.filled_by(plan.drops.size, piece => Size(piece))
      numbers.filter(piece => plan.drops[piece].at == plan.layout.towns[town])
    }
  }
}

// `change` is what Confirm would do.
pub data Draft { subject: Subject, change: Change? = none }

pub type Trial = refused(Refusal) | possible(voyage: Voyage, forecast: Forecast)

pub fn try_out(voyage: Voyage, change: Change) -> Trial {
  revised = voyage.revised(change) catch refusal { return :refused(refusal) }
  :possible(revised, revised.forecast())
}
