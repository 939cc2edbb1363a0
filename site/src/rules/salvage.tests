import ./chapters { Chapter }
import ./larder { Kind }
import ./point { Point }
import ./progress { Record }
import ./voyage { Voyage }

const played = [Chapter.abyss, Chapter.first_fall, Chapter.open_water]

// Each game has a drop, a revision, something to redo, and a best score unless it's First Fall.
fn healthy() -> Progress {
  records = played.map(chapter => {
    var voyage = Voyage(chapter, 7).in_month(3)
    for kind in [Kind.rib, Kind.log] { _ = voyage.lay(kind, Point(450, 420)) }
    voyage = voyage.revised(:change_month(0, 5)).revised(:take_back(1))
    Record {
      logbook: (voyage.undone() else panic("there are steps")).logbook(),
      best: if chapter == :first_fall { none } else { chapter.par },
    }
  })

  Progress { current: :open_water, records }
}

// Every save that differs by one character, left out, changed or added, in this crossing's part.
fn slips(chapter: Chapter) -> List<Text> {
  text = json.encode(healthy())
  alone =
    json.encode(Progress { records: healthy().records.filter(it => it.logbook.chapter == chapter) })
  part = (alone.cut_text(`"records":[`).1?.strip_suffix("]}")) else panic("it has a record")
  start = text.bytes.find_bytes(part) else panic("it's in the save")
  var damaged = List<Text>()
  for at in start..start + part.size {
    damaged.push(text[..at] + text[at + 1..])
    for slip in ["x", "\"", "\{", "}", "[", "]", ",", ":"] {
      for rest in [at, at + 1] { damaged.push(text[..at] + slip + text[rest..]) }
    }
  }

  damaged
}

test "no slip in one crossing's save costs another its game or its stars" {
  set_time_limit(120s)
  (before, damaged) = (healthy(), each(played))
  for text in slips(damaged) {
    after = read_save(text) else Progress {}
    for other in Chapter.all.filter(it => it != damaged) {
      expect (text, after.logbook(other), after.stars(other))
        == (text, before.logbook(other), before.stars(other))
    }
  }
}
