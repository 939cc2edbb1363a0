// Reading the save, which may have been damaged. Each crossing's record is read by itself, and
// whatever can't be read is noted as a loss. The text is read in four ways, each for one job:
// - `split_records` and `member` find the text of a part, so that damage beside it does no harm.
// - Decoding turns that text into a value. Every game and score that's kept comes this way.
// - Parsing lists a game's field names, since decoding takes a misspelled field for a missing one.
// - Searching tells whose record it is, and whether it had a score, even if nothing decodes.
import json
import ./chapters { Chapter }
import ./logbook { Logbook }
import ./progress { Loss, Progress, Record }
import ./save_text { member, split_records }
import ./voyage { replay }

// `losses` are those that this reading found.
pub data Salvage { progress: Progress, losses: List<Loss> }

// What can be read of the save, with every loss that the player hasn't yet dismissed.
pub fn read_save(text: Str) -> Progress {
  Salvage { progress, losses } = salvage(text)
  Progress { ..progress, losses: Set.of(progress.losses + losses).keys() }
}

pub fn salvage(text: Str) -> Salvage {
  parts = split_records(text) else return Salvage { progress: Progress {}, losses: [:everything] }
  found = parts.filter_map(read_record)
  var records = List<Record>(), losses = List<Loss>()
  for chapter in Set.of(found.map(it => it.record.chapter())) {
    kept = best_of(found.filter(it => it.record.chapter() == chapter))
    records.push(kept.record)
    losses.extend(kept.losses)
  }

  // A record that isn't kept had no name, or had another's.
  if records.size < parts.size { losses.push(:unknown_crossing) }
  progress = Progress {
    current: json.try_decode<Chapter>(member(text, "current")) else :first_fall,
    losses: json.try_decode<List<Loss>>(member(text, "losses")) else [],
    records,
  }

  Salvage { progress, losses }
}

// What could be read of one record, and what couldn't.
data Finding { record: Record, losses: List<Loss> }

// Damage can give one crossing another's name. It keeps the sounder or longer game, and the better
// score.
fn best_of(rivals: [Finding]) -> Finding {
  kept =
    rivals.min_by(it => (it.losses.size, -it.record.logbook.steps.size)) else panic("one was found")
  best = rivals.filter_map(it => it.record.best).min()
  Finding { ..kept, record: Record { ..kept.record, best } }
}

// This is none if there's no telling which crossing the record is for.
fn read_record(text: Str) -> Finding? {
  chapter = try crossing_named_in(text)
  game = read_game(member(text, "logbook"), chapter)
  best = json.try_decode<Int>(member(text, "best"))
  record = match game {
    :whole(logbook) | :in_part(logbook) => Record {
      logbook,
      best,
      has_game: member(text, "has_game") != "false",
    }
    :unreadable => Record.without_game(chapter, best)
  }

  var losses = List<Loss>()
  if game is :in_part(_) { losses.push(:part_of_game(chapter)) }
  if game is :unreadable { losses.push(:game(chapter)) }
  if best is none and had_best_score(text, game) { losses.push(:best_score(chapter)) }
  Finding { record, losses }
}

// The name is searched for, so that it's found even if its field is damaged.
fn crossing_named_in(record: Str) -> Chapter? {
  Chapter.all.first_where(chapter => record.contains(chapter.name))
}

// A crossing that was never won has no score to read either, so this looks for what's left of one:
// its field, or else its digits. Nothing else in a record has digits but the game, which can only
// be told from the rest if it was read.
fn had_best_score(record: Str, game: Game) -> Bool {
  if record.contains(`"best"`) and member(record, "best") != "null" { return true }
  if game is :unreadable { return false }
  record.replace(member(record, "logbook"), "").bytes.any(byte => byte.is_digit())
}

// How much of a logbook could be read.
type Game = whole(Logbook) | in_part(Logbook) | unreadable

// The fields that a logbook always has, before there were plans and since. Luck isn't among them.
const old_fields: List<Text> = ["chapter", "moves", "month"]
const new_fields: List<Text> = ["stet_version", "chapter", "steps", "undone_steps", "month"]

fn read_game(text: Str, chapter: Chapter) -> Game {
  logbook = decode_logbook(text, chapter) else return :unreadable
  fields = field_names(text) catch _ { return :unreadable }
  is_old = member(text, "stet_version") != "2"
  usual = if is_old { old_fields[..] } else { new_fields[..] }

  // Without its moves, it would pass for a game in which nothing was dropped.
  if not member(text, if is_old { "moves" } else { "steps" }).starts_with("[") {
    return :unreadable
  }

  // A strange field may be its luck, misspelled. Without that, it would get the old currents.
  has_strange_field = fields.any(name => not usual.has(name))
  if chapter.is_left_to_chance() and logbook.luck is none and has_strange_field {
    return :unreadable
  }

  if not keeps_the_rules(logbook) {
    return :in_part(Logbook { ..replay(logbook).logbook(), undone_steps: [] })
  }

  if usual.all(name => fields.has(name)) { :whole(logbook) } else { :in_part(logbook) }
}

// A logbook's version is only heeded inside a Progress, so this makes it a save of its own.
fn decode_logbook(text: Str, chapter: Chapter) -> Logbook? {
  alone = try json.try_decode<Progress>(`{"records":[{"logbook":` + text + "}]}")
  alone.logbook(chapter)
}

fn field_names(text: Str) -> List<Text> {
  var names = List<Text>()
  doc = json.parse(text)
  for field in doc.root().entries() { names.push(field.name) }
  names
}

// Whether every step is one that the player could have made, including those for Redo.
fn keeps_the_rules(logbook: Logbook) -> Bool {
  steps = logbook.steps + logbook.undone_steps.reversed()
  replay(Logbook { ..logbook, steps, month: 0 }).steps.size == steps.size
}
