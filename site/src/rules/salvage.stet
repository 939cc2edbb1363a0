// Reading the save, which may have been damaged. Each crossing's part is read by itself, and
// whatever can't be read is noted as a loss.
import json
import ./chapters { Chapter }
import ./logbook { Logbook }
import ./progress { Loss, Progress, Record }
import ./voyage { replay }

// `losses` are those that this reading found.
pub data Salvage { progress: Progress, losses: List<Loss> }

// What can be read of the save, with every loss that the player hasn't yet dismissed.
pub fn read_save(text: Str) -> Progress {
  Salvage { progress, losses } = salvage(text)
  Progress { ..progress, losses: Set.of(progress.losses + losses).keys() }
}

pub fn salvage(text: Str) -> Salvage {
  parts = split_records(text) else return Salvage { progress: Progress {}, losses: [:everything] }
  found = parts.filter_map(read_record)
  var records = List<Record>(), losses = List<Loss>()
  for chapter in Set.of(found.map(it => it.record.chapter())) {
    // Damage can give one crossing another's name. Then the sounder or longer game is kept.
    rivals = found.filter(it => it.record.chapter() == chapter)
    kept = rivals.min_by(it => (it.losses.size, -it.record.logbook.steps.size))
      else panic("it was found")
    records.push(Record { ..kept.record, best: rivals.filter_map(it => it.record.best).min() })
    losses.extend(kept.losses)
  }

  if records.size < parts.size { losses.push(:unknown_crossing) }
  progress = Progress {
    current: json.try_decode<Chapter>(member(text, "current")) else :first_fall,
    losses: json.try_decode<List<Loss>>(member(text, "losses")) else [],
    records,
  }

  Salvage { progress, losses }
}

// The text of each crossing's record, or none if the save can't be read at all.
fn split_records(text: Str) -> List<Text>? {
  json.parse(text).at("records").list(item => item.json()) catch _ {
    if is_cut_short(text) { return none }
    records = split_broken(text)
    if records.is_empty() { none } else { records }
  }
}

// A save that has only lost a quote near its end looks unfinished too.
fn is_cut_short(text: Str) -> Bool {
  has_lost_quote = text.ends_with("}]}") and text.bytes.count(byte => byte == '"') % 2 == 1
  json.complete_partial(text) is some(whole) and whole != text and not has_lost_quote
}

const record_start = `{"logbook"`

// One stray quote or brace stops the whole text from being JSON, so this goes by how records start.
// If one's start is what was damaged, it's at the end of the piece before.
fn split_broken(text: Str) -> List<Text> {
  var records = List<Text>()
  for i, piece in text.split_text(record_start).list() {
    var rest: Text = piece.cut_text(`"records"`).1 else ""
    if i > 0 {
      whole = record_start + piece
      is_two = whole.split_text(`"chapter"`).list().size > 2
      record = if is_two { first_value(whole) } else { whole[..] }
      records.push(record)
      rest = whole[record.size..]
    }

    if rest.contains(`"chapter"`) { records.push(rest) }
  }

  records
}

// The text of a member's value, which is empty if there's no such member.
fn member(text: Str, name: Str) -> Str {
  first_value(text.cut_text("\"{name}\"").1?.trim().strip_prefix(":") else "").trim()
}

// No name or value in a save has a bracket or a comma in it.
fn first_value(text: Str) -> Str {
  var depth = 0
  for at, byte in text.bytes {
    if depth == 0 and byte is ',' | '}' | ']' { return text[..at] }
    if byte is '{' | '[' { depth += 1 }
    if byte is '}' | ']' { depth -= 1 }
  }

  text
}

data Finding { record: Record, losses: List<Loss> }

// This is none if there's no telling which crossing the record is for.
fn read_record(text: Str) -> Finding? {
  chapter = try Chapter.all.first_where(it => text.contains(it.name))
  (written, written_best) = (member(text, "logbook"), member(text, "best"))
  best = json.try_decode<Int>(written_best)
  var record = Record.without_game(chapter, best)
  var losses = List<Loss>()

  // Only the best score has digits outside the game, so they show that there was one.
  var had_best = written_best != "null" and text.contains(`"best"`)
  if read_game(written, chapter) is some((logbook, is_whole)) {
    record = Record { logbook, best, has_game: member(text, "has_game") != "false" }
    had_best = had_best or text.replace(written, "").bytes.any(byte => byte.is_digit())
    if not is_whole { losses.push(:part_of_game(chapter)) }
  } else {
    losses.push(:game(chapter))
  }

  if had_best and best is none { losses.push(:best_score(chapter)) }
  Finding { record, losses }
}

// Returns the game, and whether that's all of it. A misspelled name isn't an error in JSON, where
// its field would get a default, so the names are checked here.
fn read_game(text: Str, chapter: Chapter) -> (Logbook, Bool)? {
  // A logbook's version is only heeded inside a Progress.
  alone = try json.try_decode<Progress>(`{"records":[{"logbook":` + text + "}]}")
  logbook = try alone.logbook(chapter)
  names = field_names(text) catch _ { return none }
  is_old = member(text, "stet_version") != "2"
  if not member(text, if is_old { "moves" } else { "steps" }).starts_with("[") { return none }

  usual = if is_old { old_names[..] } else { new_names[..] }
  has_lost_luck = logbook.luck is none and names.any(name => not usual.has(name))
  if chapter.is_left_to_chance() and has_lost_luck { return none }
  if not keeps_the_rules(logbook) {
    return (Logbook { ..replay(logbook).logbook(), undone_steps: [] }, false)
  }

  (logbook, usual.all(name => names.has(name)))
}

const old_names: List<Text> = ["chapter", "moves", "month"]
const new_names: List<Text> = ["stet_version", "chapter", "steps", "undone_steps", "month"]

fn field_names(text: Str) -> List<Text> {
  var names = List<Text>()
  doc = json.parse(text)
  for field in doc.root().entries() { names.push(field.name) }
  names
}

// Whether every step is one that the player could have made, including those for Redo.
fn keeps_the_rules(logbook: Logbook) -> Bool {
  steps = logbook.steps + logbook.undone_steps.reversed()
  replay(Logbook { ..logbook, steps, month: 0 }).steps.size == steps.size
}
