// Finding the parts of a save's text, even when it's no longer JSON. This only says where each part
// is, and salvage.stet says what it's worth. A sound save looks like this:
//
//   {"current":…,"losses":[…],"records":[{"logbook":{"chapter":…},"best":6},{"logbook":…}]}
import json

// The text of each crossing's record, or none if the save can't be read at all.
pub fn split_records(save: Str) -> List<Text>? {
  json.parse(save).at("records").list(item => item.json()) catch _ {
    if is_cut_short(save) { return none }
    records = split_broken(save)
    if records.is_empty() { none } else { records }
  }
}

// A save that has only lost a quote near its end looks unfinished too.
fn is_cut_short(save: Str) -> Bool {
  has_lost_quote = save.ends_with("}]}") and save.bytes.count(byte => byte == '"') % 2 == 1
  json.complete_partial(save) is some(whole) and whole != save and not has_lost_quote
}

// Every record starts with the first of these, and has the second once.
const record_start = `{"logbook"`
const chapter_field = `"chapter"`

// One stray quote or brace stops the whole text from being JSON, so this cuts it where each record
// starts. A record whose start is damaged stays joined to what's before it, which is the head of
// the save or another record.
fn split_broken(save: Str) -> List<Text> {
  pieces = save.split_text(record_start).list()
  after_head = pieces[0].cut_text(`"records"`).1 else ""
  startless_record(after_head) + pieces[1..].flat_map(piece => split_joined(record_start + piece))
}

// `text` starts with a record, and may have another joined to it.
fn split_joined(text: Str) -> List<Text> {
  chapter_fields = text.split_text(chapter_field).list().size - 1
  if chapter_fields < 2 { return [text] }
  first: Text = first_value(text)
  [first] + startless_record(text[first.size..])
}

// Text that's left over only counts as a record if it has a record's field.
fn startless_record(text: Str) -> List<Text> {
  if text.contains(chapter_field) { [text] } else { [] }
}

// The text of the first member with this name, at any depth, which is empty if there's none. Unlike
// a parser, this finds it whatever is wrong with the text around it.
pub fn member(text: Str, name: Str) -> Str {
  first_value(text.cut_text("\"{name}\"").1?.trim().strip_prefix(":") else "").trim()
}

// No name or value in a save has a bracket or a comma in it.
fn first_value(text: Str) -> Str {
  var depth = 0
  for at, byte in text.bytes {
    if depth == 0 and byte is ',' | '}' | ']' { return text[..at] }
    if byte is '{' | '[' { depth += 1 }
    if byte is '}' | ']' { depth -= 1 }
  }

  text
}
