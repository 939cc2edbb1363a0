// What's kept between visits.
import json { Json }
import ./chapters { Chapter }
import ./logbook { Logbook }
import ./voyage { Voyage }

// One crossing, as it's stored. `best` is the fewest pieces that it's been won with. Ask `chapter`
// and `game` for the rest, since the logbook isn't always a game.
pub data Record { logbook: Logbook, best: Int? = none, has_game: Bool = true }
Record is Json { omits_defaults = true }

// A crossing whose game was lost still has its score. The save only names a crossing inside a
// logbook, so this stores a blank one, and marks it as no game.
pub fn Record.without_game(chapter: Chapter, best: Int?) -> Record {
  claim result.chapter() == chapter and result.best == best and result.game() is none

  Record { logbook: Logbook { chapter }, best, has_game: false }
}

pub fn Record.chapter(self) -> Chapter { @logbook.chapter }

pub fn Record.game(self) -> Logbook? {
  if @has_game { @logbook } else { none }
}

// What a damaged save has cost.
pub type Loss =
  | game(Chapter)
  | part_of_game(Chapter)
  | best_score(Chapter)
  | unknown_crossing
  | everything

Loss is Json

// A loss is kept until the player dismisses its message.
pub data Progress {
  current: Chapter = :first_fall,
  losses: List<Loss> = [],
  records: List<Record> = [],
}

Progress is Json { is_saved = true }

// This is none until the crossing has been opened.
fn Progress.record(self, chapter: Chapter) -> Record? {
  @records.first_where(record => record.chapter() == chapter)
}

// This is none until the crossing has been opened, and after its game has been lost.
pub fn Progress.logbook(self, chapter: Chapter) -> Logbook? { (try @record(chapter)).game() }

fn Progress.best(self, chapter: Chapter) -> Int? { (try @record(chapter)).best }

pub fn Progress.stars(self, chapter: Chapter) -> Int { chapter.stars(@best(chapter) else return 0) }

// Saves a game, and scores it if the month on show is a win.
pub fn Progress.keep(edit self, voyage: Voyage) {
  spec chapter = voyage.chapter
  claim @current == chapter and @logbook(chapter) == voyage.logbook()
  claim @losses == old @losses
  claim every other: Chapter {
    if other != chapter {
      @record(other) == (old self).record(other) and @logbook(other) == (old self).logbook(other)
    }
  }

  // Only a win changes the best score, and only for the better. A win scores the plan's pieces
  // that were due before its month, since the rest never land.
  spec landed = voyage.plan.drops.count(drop => drop.month < voyage.sea.month())
  spec best_before = (old self).best(chapter)
  spec is_better =
    voyage.sea.outcome() == :won and not (best_before is some(pieces) and pieces <= landed)
  claim if is_better { @best(chapter) == landed } else { @best(chapter) == best_before }

  var best = @best(voyage.chapter)
  if voyage.score() is some(used) { best = min(used, best else used) }
  @records.retain(record => record.chapter() != voyage.chapter)
  @records.push(Record { logbook: voyage.logbook(), best })
  @current = voyage.chapter
}
