import ./chapters { Chapter, old_currents }
import ./currents { Luck }
import ./games { any_luck }
import ./larder { Kind }
import ./logbook { Step }
import ./point { Point }
import ./voyage { Voyage }

const played = [Chapter.abyss, Chapter.first_fall, Chapter.open_water]

// Each game has a drop, a revision, something to redo, and a best score unless it's First Fall.
fn healthy() -> Progress {
  records = played.map(chapter => {
    var voyage = Voyage(chapter, 7).in_month(3)
    for kind in [Kind.rib, Kind.log] { _ = voyage.lay(kind, Point(450, 420)) }
    voyage = voyage.revised(:change_month(0, 5)).revised(:take_back(1))
    Record {
      logbook: (voyage.undone() else panic("there are steps")).logbook(),
      best: if chapter == :first_fall { none } else { chapter.par },
    }
  })

  Progress { current: :open_water, records }
}

// Every save that differs by one character, left out, changed or added, in this crossing's part.
fn slips(chapter: Chapter) -> List<Text> {
  text = json.encode(healthy())
  alone = json.encode(Progress { records: healthy().records.filter(it => it.chapter() == chapter) })
  part = (alone.cut_text(`"records":[`).1?.strip_suffix("]}")) else panic("it has a record")
  start = text.bytes.find_bytes(part) else panic("it's in the save")
  var damaged = List<Text>()
  for at in start..start + part.size {
    damaged.push(text[..at] + text[at + 1..])
    for slip in ["x", "\"", "\{", "}", "[", "]", ",", ":"] {
      for rest in [at, at + 1] { damaged.push(text[..at] + slip + text[rest..]) }
    }
  }

  damaged
}

test "no slip in one crossing's save costs another its game or its stars" {
  set_time_limit(120s)
  (before, damaged) = (healthy(), each(played))
  for text in slips(damaged) {
    after = read_save(text)
    for other in Chapter.all.filter(it => it != damaged) {
      expect (text, after.logbook(other), after.stars(other))
        == (text, before.logbook(other), before.stars(other))
    }
  }
}

// A slip in a number can leave another that's just as good, which nothing could tell from a move.
fn digits(text: Str) -> List<u8> { text.bytes.filter(byte => byte.is_digit()) }

test "whatever a slip costs its own crossing is noted, and is only noted once" {
  set_time_limit(120s)
  (before, damaged) = (healthy(), each(played))
  all_digits = digits(json.encode(before))
  for text in slips(damaged) {
    after = read_save(text)
    if digits(text) == all_digits or json.find_error(text, false) is not none {
      is_told = after.losses.any(loss => loss is :unknown_crossing)
      is_game_told = after.losses.has(:game(damaged)) or after.losses.has(:part_of_game(damaged))
      is_best_told = after.losses.has(:best_score(damaged))
      expect (text, after.logbook(damaged) == before.logbook(damaged) or is_game_told or is_told)
        == (text, true)
      expect (text, after.stars(damaged) == before.stars(damaged) or is_best_told or is_told)
        == (text, true)
    }

    expect salvage(json.encode(after)) == Salvage { progress: after, losses: [] }
  }
}

test "a save that's cut short anywhere is a loss of everything" {
  text = json.encode(healthy())
  for size in 0..text.size {
    expect (size, read_save(text[..size])) == (size, Progress { losses: [:everything] })
  }
}

test "an undamaged save is read as it was written" (
  crossings: List<(Chapter, Luck?, Int?, List<Step>)>,
) {
  set_time_limit(120s)
  var progress = Progress {}
  for (chapter, luck, best, changes) in crossings {
    steps = games.solved(chapter, old_currents).steps + changes
    voyage = replay(Logbook { ..Voyage(chapter, luck).logbook(), steps })
    progress.keep(voyage.undone() else voyage)
    last = progress.records.size - 1
    progress.records[last].best = best
  }

  text = json.encode(progress)
  expect read_save(text) == progress and read_save(json.pretty(text)) == progress
}

fn losses_after(from: Str, to: Str) -> List<Loss> {
  read_save(json.encode(healthy()).replace(from, to)).losses
}

test "each kind of damage is called what it is" {
  expect losses_after(`"luck":7`, `"lcuk":7`) == [:game(:open_water)]
  expect losses_after(`"best":15`, `"bset":15`) == [:best_score(:abyss)]
  expect losses_after(`"best":15`, `"best":"15"`) == [:best_score(:abyss)]
  expect losses_after(`"abyss"`, `"abbys"`) == [:unknown_crossing]
  expect losses_after(`"chapter":"abyss"`, `"chaptre":"abyss"`) == [:game(:abyss)]
  expect losses_after(`"take_back":1`, `"take_back":9`) == played.map(it => Loss.part_of_game(it))
  expect losses_after(`"current":"open_water"`, `"current":"atlantis"`).is_empty()
  expect losses_after(`"current"`, `"newer":1,"current"`).is_empty()
  for text in ["?", "null", "\{}", `{"records":7}`] {
    expect read_save(text).losses == [:everything]
  }
}

test "a game that can't be read is gone, and its best score is kept" {
  after = read_save(json.encode(healthy()).replace(`"rib"`, `"rbi"`))
  expect played.all(chapter => after.logbook(chapter) is none)
  expect played.map(chapter => after.stars(chapter)) == [3, 0, 3]
}

test "a move that the rules refuse is left out, and the rest of its game is kept" {
  after = read_save(json.encode(healthy()).replace(`"log",{"x":450`, `"log",{"x":9450`))
  expect after.logbook(:abyss)?.steps.size == 2
  expect after.losses == played.map(it => Loss.part_of_game(it))
}

test "a crossing keeps its game and its stars if another's record takes its name" {
  var progress = Progress {}
  progress.keep(games.solved(:abyss, any_luck))
  progress.keep(games.solved(:first_fall, any_luck).in_month(43))
  after = read_save(json.encode(progress).replace(`"abyss"`, `"first_fall"`))
  expect after
    == Progress { ..progress, losses: [:unknown_crossing], records: progress.records[1..] }
}
