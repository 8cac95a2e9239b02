// Reads the labels that a Gmail Takeout keeps in X-Gmail-Labels, and turns them into flags.
import extra/mime
import ./flags { Flags, Keyword, Label }

// A label is bytes, since a field needn't be UTF-8.
pub type Name = List<u8> where it.size > 0

// Returns the flags and keywords of a copy whose label fields have these labels.
pub fn flags_of(fields: [List<Name>]) -> Flags {
  require fields.size > 0

  // The first field gives the flags.
  claim result.labels.has(:seen) == not is_among(fields[0], "Unread")
  claim result.labels.has(:flagged) == is_among(fields[0], "Starred")
  claim result.labels.has(:draft) == (is_among(fields[0], "Draft") or is_among(fields[0], "Drafts"))
  claim result.is_deleted == is_among(fields[0], "Trash")
  claim not result.labels.has(:old) and not result.labels.has(:answered)

  // Every label but the six has its keyword, and there are no others.
  claim every names in fields {
    every name in names { is_one_of_six(name) or has_keyword_for(result.labels, name) }
  }

  claim every label in result.labels {
    if label is :keyword(keyword) {
      any names in fields {
        any name in names { not is_one_of_six(name) and name == name_of(keyword.bytes) }
      }
    }
  }

  first = fields[0]
  var labels = Set<Label>()
  if not has(first, "Unread") { labels.add(:seen) }
  if has(first, "Starred") { labels.add(:flagged) }
  if has(first, "Draft") or has(first, "Drafts") { labels.add(:draft) }
  for names in fields {
    for name in names {
      if not is_state(name) { labels.add(:keyword(keyword_of(name))) }
    }
  }

  Flags { labels, is_deleted: has(first, "Trash") }
}

pub spec fn is_among(names: [Name], wanted: [u8]) -> Bool {
  any name in names { name == wanted }
}

pub spec fn is_one_of_six(name: [u8]) -> Bool {
  name is "Opened" | "Unread" | "Starred" | "Draft" | "Drafts" | "Trash"
}

pub spec fn has_keyword_for(labels: Set<Label>, name: [u8]) -> Bool {
  any label in labels {
    label is :keyword(keyword) and name_of(keyword.bytes) == name
  }
}

// The one label that a keyword stands for.
pub spec fn name_of(keyword: [u8]) -> [u8] {
  last = keyword.last() else return []
  at = keyword.size - 3
  if at >= 0 and keyword[at] == '%' {
    name_of(keyword[..at]) + [u8.wrap(16 * digit_value(keyword[at + 1]) + digit_value(last))]
  } else {
    name_of(keyword[..keyword.size - 1]) + [if last == '_' { ' ' } else { last }]
  }
}

spec fn digit_value(digit: u8) -> Int {
  if digit <= '9' { Int(digit) - 48 } else { Int(digit) - 55 }
}

fn has(names: [Name], wanted: Str) -> Bool { names.any(name => name == wanted.bytes) }

fn is_state(name: [u8]) -> Bool {
  name is "Opened" | "Unread" | "Starred" | "Draft" | "Drafts" | "Trash"
}

fn keyword_of(name: Name) -> Keyword {
  // The label can be got back, so two different labels never become one keyword.
  claim name_of(result.bytes) == name

  is_text = name.utf8() is not none
  var word = List<u8>()
  for at, byte in name {
    invariant name_of(word) == name[..at]
    invariant not word.last_items(2).has('%')

    if byte == ' ' {
      word.push('_')
    } else if byte is '_' | '%' | ',' | 0..=0x1f | 0x7f or (byte > 0x7f and not is_text) {
      word.extend(['%', hex_digit(byte / 16), hex_digit(byte % 16)])
    } else {
      word.push(byte)
    }
  }

  word.into_text() else panic("what wasn't UTF-8 has been escaped")
}

fn hex_digit(value: u8) -> u8 {
  if value < 10 { '0' + value } else { 'A' + (value - 10) }
}

// Returns the labels in a field's unfolded value, in order.
pub fn labels_in(value: [u8]) -> List<Name> {
  text = decoded(value)
  var labels = List<Name>(), at = 0
  while at < text.size {
    (label, size) = quoted_label(text[at..]) else plain_label(text[at..])
    name = label.trim_chars(" ")
    if not name.is_empty() { labels.push(name) }
    at += size + 1
  }

  labels
}

// Decodes the encoded words, and leaves all else as it is. A byte that isn't UTF-8 is kept from
// extra/mime, which would garble the labels around it, and give one name to some that differ.
fn decoded(value: [u8]) -> List<u8> {
  var text = List<u8>(), at = 0
  while value[at..].find_invalid_utf8() is some(size) {
    text.extend(mime.decode_header_text(value[at..at + size]))
    text.push(value[at + size])
    at += size + 1
  }

  text.extend(mime.decode_header_text(value[at..]))
  text
}

// If `text` starts with a label that's wholly in quotes, returns that and where its comma would be.
fn quoted_label(text: [u8]) -> (List<u8>, Int)? {
  var label = List<u8>(), rest = try text[text.skip(0, " ")..].strip_prefix("\"")
  loop {
    (inside, after) = rest.cut('"')
    label.extend(inside)
    rest = try after
    rest = rest.strip_prefix("\"") else break
    label.push('"')
  }

  rest = rest[rest.skip(0, " ")..]
  if rest.first() is none | some(',') { (label, text.size - rest.size) } else { none }
}

fn plain_label(text: [u8]) -> (List<u8>, Int) {
  size = text.find_or_end(',')
  (text[..size], size)
}
