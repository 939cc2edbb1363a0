// A crossing as it's saved: its luck, the changes that made its plan, and the month on show.
import json { Json }
import ./chapters { Chapter }
import ./currents { Luck }
import ./larder { Kind }
import ./point { Point }

// This is far outside any chart. It keeps a damaged save from overflowing a squared distance.
const farthest = 1_000_000

fn is_in_bounds(at: Point) -> Bool {
  -farthest <= at.x <= farthest and -farthest <= at.y <= farthest
}

pub type Place = Point where is_in_bounds(it)

// Pieces and towns go by the numbers that they had just before the change.
pub type Change =
  | drop(kind: Kind, at: Place)
  | take_back(piece: Int)
  | change_month(piece: Int, month: Int)
  | move_piece(piece: Int, to: Place)
  | move_town(town: Int, to: Place)

Change is Json

// `month` was on show when the change was made.
pub data Step { month: Int, change: Change }
Step is Json

pub data Logbook {
  chapter: Chapter = :first_fall,
  luck: Luck? = none,
  steps: List<Step> = [],
  undone_steps: List<Step> = [],  // Redo makes the last of these next.
  month: Int = 0,
}

pub Logbook is Json {
  version = 2
  fn upgrade(take old: LogbookV1) -> Logbook {
    steps = old.moves.map(move => Step { month: move.month, change: :drop(move.kind, move.at) })
    Logbook { chapter: old.chapter, steps, month: old.month }
  }
}

// Before there were plans, a drop was the only change.
data LogbookV1 { chapter: Chapter = :first_fall, moves: List<Move> = [], month: Int = 0 }
pub LogbookV1 is Json

// `at` was saved as a Point, and Stet's check of saved types won't let it become a Place.
data Move { month: Int, kind: Kind, at: Point } where is_in_bounds(at)
pub Move is Json
