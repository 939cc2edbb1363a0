// What's kept between visits.
import json { Json }
import ./chapters { Chapter }
import ./logbook { Logbook }

// `best` is the fewest pieces that this crossing has been won with.
pub data Record { logbook: Logbook, best: Int? = none }
Record is Json

pub data Progress { current: Chapter = :first_fall, records: List<Record> = [] }
Progress is Json { is_saved = true }

fn Progress.record(self, chapter: Chapter) -> Record {
  @records.first_where(record => record.logbook.chapter == chapter)
    else Record { logbook: Logbook { chapter } }
}

// This is none until the crossing has been opened.
pub fn Progress.logbook(self, chapter: Chapter) -> Logbook? {
  @records.first_where(record => record.logbook.chapter == chapter)?.logbook
}

pub fn Progress.stars(self, chapter: Chapter) -> Int {
  chapter.stars(@record(chapter).best else return 0)
}

// If the month on show is a win, `score` is how many pieces landed.
pub fn Progress.keep(edit self, logbook: Logbook, score: Int?) {
  claim @current == logbook.chapter and @record(logbook.chapter).logbook == logbook
  claim every other: Chapter {
    other == logbook.chapter or @record(other) == (old self).record(other)
  }

  // Only a win changes the best score, and only for the better.
  spec best_before = (old self).record(logbook.chapter).best
  spec is_better = score is some(used) and not (best_before is some(pieces) and pieces <= used)
  claim if is_better {
    @record(logbook.chapter).best == score
  } else {
    @record(logbook.chapter).best == best_before
  }

  var best = @record(logbook.chapter).best
  if score is some(used) { best = min(used, best else used) }
  @records.retain(record => record.logbook.chapter != logbook.chapter)
  @records.push(Record { logbook, best })
  @current = logbook.chapter
}
