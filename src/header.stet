// Reads and replaces the flags in a message's header.
import extra/mbox
import extra/mime
import ./flags { Flags, Label }

// The bit of X-Mozilla-Status with which Thunderbird marks a message as forwarded.
const mozilla_forwarded = 0x1000

const printable = ascii_set_where(byte => byte is '!'..='~')

// Returns none for deleted, which isn't a label.
table label_of(flag: mbox.Flag) -> Label? {
  :seen     => :seen
  :old      => :old
  :answered => :answered
  :flagged  => :flagged
  :draft    => :draft
  :deleted  => none
}

pub fn read_flags(message: [u8]) -> Flags { split(mime.Headers.parse(message)).1 }

// Separates a header's flags from the rest of it, which is returned without its blank line. Where a
// malformed header ends depends on which fields it has, so the rest is made well formed, or
// changing its flags could move lines into the body.
fn split(headers: mime.Headers) -> (List<u8>, Flags) {
  fields = headers.fields()
  var rest = mbox.Message { bytes: repaired(before_fields(headers, fields), none) }
  var labels = Set<Label>()
  for field in fields {
    var field_lines = repaired(field.raw, field.name)
    name = field.name.lower_ascii()
    if name is "x-keywords" | "x-mozilla-keys" {
      for keyword in take_keywords(edit field_lines) { labels.add(:keyword(keyword)) }
    } else if name == "x-mozilla-status" and is_forwarded(field.value) {
      labels.add(:keyword("$Forwarded"))
    }

    rest.bytes.append(field_lines)
  }

  standard = rest.take_flags().standard
  labels.extend(standard.filter_map(label_of))
  (rest.bytes, Flags { labels, is_deleted: standard.has(:deleted) })
}

// A "From " line may be left over from delivery. It comes before the first of the header's
// `fields`.
pub fn before_fields(headers: mime.Headers, fields: [mime.Field]) -> [u8] {
  lines = without_blank_line(headers.raw)
  lines[..lines.size - fields.sum(field => field.raw.size)]
}

fn is_forwarded(mozilla_status: [u8]) -> Bool {
  mozilla_status.trim().parse_digits(16) is some(bits) and (bits & mozilla_forwarded) != 0
}

// Removes the field of keywords with which `lines` begins. `take_flags` would read them too, but it
// gives one name to those that aren't UTF-8, and takes minutes if a sender wrote a great many.
fn take_keywords(edit lines: List<u8>) -> List<Text> {
  headers = mime.Headers.parse(lines)
  [field, ..] = headers.fields() else panic("the lines begin with a field")
  lines.remove_range(0, field.raw.size)
  spaced = field.value.replace(",", " ")
  spaced.words().map(writable_keyword)
}

// `set_flags` only writes text, and would leave out a keyword that has a control character.
fn writable_keyword(word: [u8]) -> Text {
  if word.utf8() is some(text) and word.all(byte => byte >= 0x80 or printable.has(byte)) {
    return text
  }

  word.percent_encode(printable)
}

// Returns the message with these flags in place of its own.
pub fn with_flags(message: [u8], flags: Flags) -> List<u8> {
  // The body comes through byte for byte.
  claim result.ends_with(message[mime.Headers.parse(message).raw.size..])

  headers = mime.Headers.parse(message)
  (kept, _) = split(headers)

  // Even an empty header gets a blank line, or `mbox.write` would look for fields in the body.
  var ending = mbox.Message { bytes: line_ending(headers).bytes }
  ending.set_flags(stored(flags))
  kept + ending.bytes + message[headers.raw.size..]
}

fn stored(flags: Flags) -> mbox.Flags {
  standard = mbox.Flag.all.filter(flag => {
    if label_of(flag) is some(label) { flags.labels.has(label) } else { flags.is_deleted }
  })

  keywords =
    flags.labels.filter_map(label => if label is :keyword(name) { copy name } else { none })
  mbox.Flags { standard, keywords }
}

fn line_ending(headers: mime.Headers) -> Str {
  if headers.raw.ends_with("\r\n") { "\r\n" } else { "\n" }
}

fn without_blank_line(header: [u8]) -> [u8] {
  for blank in ["\r\n", "\n"] {
    if header.strip_suffix(blank) is some(lines) and (lines.is_empty() or lines.ends_with("\n")) {
      return lines
    }
  }

  header
}

// A stray line, which neither starts a field nor is indented, continues the field before it. After
// a field of flags it gets a name of its own instead, or it would be read as flags and then
// removed.
fn repaired(lines: [u8], field_name: Str?) -> List<u8> {
  var header = List<u8>()
  for at, line in lines.split('\n').list() {
    if line.is_empty() { continue }
    if at > 0 and line[0] is not ' ' | '\t' {
      can_continue = field_name is some(name) and not is_replaced_with_flags(name)
      header.extend(if can_continue { " " } else { "X-Stray-Line: " })
    }

    header.extend(line)
    header.push('\n')
  }

  header
}

fn is_replaced_with_flags(name: Str) -> Bool {
  var probe = mbox.Message { bytes: concat([name, ":\n"]) }
  _ = probe.take_flags()
  probe.bytes.is_empty()
}
