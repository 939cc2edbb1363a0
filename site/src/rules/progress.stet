// What's kept between visits.
import json { Json }
import ./chapters { Chapter }
import ./voyage { Logbook }

// `best` is the fewest pieces that this crossing has been won with.
pub data Record { logbook: Logbook, best: Int? = none }
Record is Json

pub data Progress { current: Chapter = :first_fall, records: List<Record> = [] }
Progress is Json

pub fn Progress.record(self, chapter: Chapter) -> Record {
  @records.first_where(record => record.logbook.chapter == chapter)
    else Record { logbook: Logbook { chapter } }
}

pub fn Progress.stars(self, chapter: Chapter) -> Int {
  chapter.stars(@record(chapter).best else return 0)
}

pub fn Progress.keep(edit self, logbook: Logbook, is_won: Bool) {
  claim @current == logbook.chapter and @record(logbook.chapter).logbook == logbook
  claim every other: Chapter {
    other == logbook.chapter or @record(other) == (old self).record(other)
  }

  // Only a win changes the best score, and only for the better.
  spec best_before = (old self).record(logbook.chapter).best
  spec is_better = is_won and not (best_before is some(pieces) and pieces <= logbook.moves.size)
  claim if is_better {
    @record(logbook.chapter).best == logbook.moves.size
  } else {
    @record(logbook.chapter).best == best_before
  }

  var best = @record(logbook.chapter).best
  if is_won { best = min(logbook.moves.size, best else logbook.moves.size) }
  @records.retain(record => record.logbook.chapter != logbook.chapter)
  @records.push(Record { logbook, best })
  @current = logbook.chapter
}
