// What's kept between visits.
import json { Json }
import ./chapters { Chapter }
import ./logbook { Logbook }
import ./voyage { Voyage }

// `best` is the fewest pieces that this crossing has been won with. If its game couldn't be read,
// the logbook only names the crossing, and `has_game` is false.
pub data Record { logbook: Logbook, best: Int? = none, has_game: Bool = true }
Record is Json { omits_defaults = true }

// What a damaged save has cost.
pub type Loss =
  | game(Chapter)
  | part_of_game(Chapter)
  | best_score(Chapter)
  | unknown_crossing
  | everything

Loss is Json

// A loss is kept until the player dismisses its message.
pub data Progress {
  current: Chapter = :first_fall,
  losses: List<Loss> = [],
  records: List<Record> = [],
}

Progress is Json { is_saved = true }

fn Progress.record(self, chapter: Chapter) -> Record {
  @records.first_where(record => record.logbook.chapter == chapter)
    else Record { logbook: Logbook { chapter } }
}

// This is none until the crossing has been opened, and after its game has been lost.
pub fn Progress.logbook(self, chapter: Chapter) -> Logbook? {
  record = try @records.first_where(it => it.logbook.chapter == chapter)
  if record.has_game { record.logbook } else { none }
}

pub fn Progress.stars(self, chapter: Chapter) -> Int {
  chapter.stars(@record(chapter).best else return 0)
}

// Saves a game, and scores it if the month on show is a win.
pub fn Progress.keep(edit self, voyage: Voyage) {
  spec chapter = voyage.chapter
  claim @current == chapter and @logbook(chapter) == voyage.logbook()
  claim @losses == old @losses
  claim every other: Chapter {
    if other != chapter {
      @record(other) == (old self).record(other) and @logbook(other) == (old self).logbook(other)
    }
  }

  // Only a win changes the best score, and only for the better. A win scores the plan's pieces
  // that were due before its month, since the rest never land.
  spec landed = voyage.plan.drops.count(drop => drop.month < voyage.sea.month())
  spec best_before = (old self).record(chapter).best
  spec is_better =
    voyage.sea.outcome() == :won and not (best_before is some(pieces) and pieces <= landed)
  claim if is_better {
    @record(chapter).best == landed
  } else {
    @record(chapter).best == best_before
  }

  var best = @record(voyage.chapter).best
  if voyage.score() is some(used) { best = min(used, best else used) }
  @records.retain(record => record.logbook.chapter != voyage.chapter)
  @records.push(Record { logbook: voyage.logbook(), best })
  @current = voyage.chapter
}
