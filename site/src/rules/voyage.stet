// A crossing together with the moves that led to it. Replaying the moves gives the same sea, which
// is how a game is undone, rewound and restored.
import json { Json }
import ./chapters { Chapter }
import ./family { keeps_the_record }
import ./larder { Kind, is_no_fuller }
import ./month { is_next_month }
import ./point { Point }
import ./sea { Sea, gains_one_piece }

// This is far outside any chart. It keeps a damaged save from overflowing a squared distance.
const farthest = 1_000_000

pub data Move { month: Int, kind: Kind, at: Point }
  where -farthest <= at.x <= farthest and -farthest <= at.y <= farthest

Move is Json

pub data Logbook { chapter: Chapter = :first_fall, moves: List<Move> = [], month: Int = 0 }
Logbook is Json

pub type Voyage {
  pub readonly chapter: Chapter,
  pub readonly sea: Sea,
  pub readonly moves: List<Move>,
}

pub fn Voyage.new(chapter: Chapter) -> Voyage {
  Voyage { chapter, sea: Sea(chapter.chart()), moves: [] }
}

// Every move goes through the rules again, and one that they refuse is left out.
pub fn Logbook.replay(self) -> Voyage {
  var voyage = Voyage(@chapter)
  for move in @moves {
    if move.month > @month { break }
    voyage.advance_to(move.month)
    _ = voyage.lay(move.kind, move.at) catch _ { continue }
  }

  voyage.advance_to(@month)
  voyage
}

pub fn Voyage.logbook(self) -> Logbook {
  Logbook { chapter: @chapter, moves: @moves, month: @sea.month() }
}

pub fn Voyage.lay(edit self, kind: Kind, at: Point) -> Size {
  claim fails == ((old @sea).landing(kind, at) is :refused(_))
  claim if fails {
    identical(self, old self)
  } else {
    gains_one_piece(@sea, old @sea, kind, at, result)
  }

  claim if succeeds {
    @moves == old @moves + [Move { month: @sea.month(), kind, at }]
  }

  town = @sea.lay(kind, at)
  @moves.push(Move { month: @sea.month(), kind, at })
  town
}

// Time stops once the crossing is won or lost.
pub fn Voyage.advance_to(edit self, month: Int) {
  claim is_no_fuller(@sea.larder, old @sea.larder)
    and keeps_the_record(@sea.family, old @sea.family)
  claim @sea.towns == old @sea.towns and @sea.laid == old @sea.laid and @moves == old @moves
  claim @sea.month() == max(month, old @sea.month()) or @sea.outcome() != :under_way
  claim @sea.month() <= max(month, old @sea.month())
  claim if (old @sea).outcome() != :under_way { identical(self, old self) }

  // The page asks for one month at a time, so all that Sea.advance claims holds for it.
  claim if month == old @sea.month() + 1 and (old @sea).outcome() == :under_way {
    is_next_month(@sea, old @sea)
  }

  while @sea.month() < month and @sea.outcome() == :under_way {
    invariant if @sea.month() == old @sea.month() { identical(self, old self) }
    invariant if @sea.month() == old @sea.month() + 1 { is_next_month(@sea, old @sea) }

    @sea.advance()
  }
}

// The voyage as it stood just before its latest piece was dropped.
pub fn Voyage.undone(self) -> Voyage? {
  var moves = copy @moves
  latest = try moves.pop()
  Logbook { chapter: @chapter, moves, month: latest.month }.replay()
}

// The voyage as it stood some months ago. Pieces that were dropped since are back in the cargo.
pub fn Voyage.rewound(self, months: Size) -> Voyage {
  Logbook { ..@logbook(), month: max(@sea.month() - months, 0) }.replay()
}
