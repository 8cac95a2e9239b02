// Writes a survivor's header: the fields that it keeps, and then its flags.
import extra/mime
import ./flags { Flags, Label }
import ./header {
  before_fields, closed_id, gmail_name, holds_word, is_replaced, starts_field, stray_name,
}
import ./lines { joined }
import ./plain_reader { holds_flags, is_gmails, is_header_line, is_keyword_in, shows }

const byte_order_mark = "\u{feff}"

const original_prefix = "X-Original-"

// Returns the message with these flags in place of its own, which with `merges_gmail` include
// Gmail's labels.
pub fn with_flags(message: [u8], flags: Flags, merges_gmail: Bool = false) -> List<u8> {
  // The body comes through byte for byte, straight after the first blank line.
  claim plain_reader.body_of(result) == message[mime.Headers.parse(message).raw.size..]

  // The header shows these flags, and none that it had before.
  claim shows(plain_reader.header_of(result), flags)
  claim if merges_gmail {
    every line in plain_reader.header_of(result) { not is_gmails(line) }
  }

  headers = mime.Headers.parse(message)
  cr = if headers.raw.ends_with("\r\n") { "\r" } else { "" }
  (kept, added) = (kept_lines(headers, merges_gmail), flag_lines(flags, cr))
  proof plain_reader.other_fields_show_nothing(kept, added, flags)
  lines = kept + added
  body = message[headers.raw.size..]
  proof plain_reader.reads_back(lines, cr, body)

  // Even an empty header gets a blank line, or `mbox.write` would look for fields in the body.
  joined(lines) + cr.bytes + "\n".bytes + body
}

// Each line ends with `cr`, and is without its LF.
fn flag_lines(flags: Flags, cr: Str) -> List<List<u8>> {
  require cr is "" | "\r"
  claim every line in result { is_header_line(line) and not is_gmails(line) }
  claim shows(result, flags)

  var status = List<u8>(), x_status = List<u8>(), lines = List<List<u8>>()
  if flags.labels.has(:seen) { status.push('R') }
  if flags.labels.has(:old) { status.push('O') }
  if flags.labels.has(:answered) { x_status.push('A') }
  if flags.labels.has(:flagged) { x_status.push('F') }
  if flags.is_deleted { x_status.push('D') }
  if flags.labels.has(:draft) { x_status.push('T') }
  keywords = spaced_keywords(flags.labels)
  proof plain_reader.keywords_read_back(keywords, cr)

  if not status.is_empty() { lines.push(concat(["Status: ", status, cr])) }
  if not x_status.is_empty() { lines.push(concat(["X-Status: ", x_status, cr])) }
  if not keywords.is_empty() { lines.push(concat(["X-Keywords:", keywords, cr])) }
  lines
}

// Each keyword has a space before it.
fn spaced_keywords(labels: Set<Label>) -> List<u8> {
  claim not result.has('\n')
  claim every word: List<u8> { result.word_list().has(word) == is_keyword_in(labels, word) }

  var text = List<u8>()
  spec var words: [[u8]] = []
  for label in labels {
    invariant text == words.flat_map(word => " " + word) and not text.has('\n')
    invariant every word in words { is_keyword_in(labels, word) }
    invariant every other in labels {
      if other is :keyword(keyword) and not _rest.has(other) { words.has(keyword.bytes) }
    }

    if label is :keyword(keyword) {
      text.push(' ')
      text.extend(keyword)
      spec words = words + [keyword.bytes]
    }
  }

  proof plain_reader.words_read_back(words)

  text
}

// Returns the header's lines without their LFs, apart from its blank line and the fields that are
// replaced. A word is kept under a name that no mail program reads flags from. Where a malformed
// header ends depends on which fields it has, so these are made well formed, or changing its flags
// could move lines into the body.
fn kept_lines(headers: mime.Headers, merges_gmail: Bool) -> List<List<u8>> {
  claim every line in result { is_header_line(line) and not holds_flags(line) }
  claim if merges_gmail {
    every line in result { not is_gmails(line) }
  }

  fields = headers.fields()
  before = before_fields(headers, fields)

  // What comes before the first field is taken for one, which a stray line can't continue.
  var kept =
    kept_of_field(before.strip_prefix(byte_order_mark) else before, merges_gmail, is_open: false)
  for field in fields {
    if holds_word(field) {
      kept.append(kept_of_field(concat([original_prefix, field.raw]), merges_gmail, is_open: true))
    } else {
      kept.append(kept_of_field(field.raw, merges_gmail, is_open: closed_id(field) is none))
    }
  }

  kept
}

// Returns what a survivor keeps of one field. If the field is removed, that's just any stray lines
// after it, which neither start a field nor are indented. A stray line is made to continue the
// field, but gets a name of its own if the field is removed or isn't open.
fn kept_of_field(lines: [u8], merges_gmail: Bool, is_open: Bool) -> List<List<u8>> {
  claim every line in result { is_header_line(line) and not holds_flags(line) }
  claim if merges_gmail {
    every line in result { not is_gmails(line) }
  }

  var kept = List<List<u8>>(), is_dropping = false, can_continue = is_open
  for at, line in lines.split('\n').list() {
    if line.is_empty() or line == "\r".bytes { continue }
    if at == 0 and is_removed(line, merges_gmail) {
      (is_dropping, can_continue) = (true, false)
    } else if at > 0 and line[0] is not ' ' | '\t' {
      is_dropping = false
      kept.push(concat([if can_continue { " " } else { stray_name }, line]))
    } else if not is_dropping {
      kept.push(line)
    }
  }

  kept
}

// Whether `line` starts a field that no survivor keeps.
fn is_removed(line: [u8], merges_gmail: Bool) -> Bool {
  is_replaced(line) or (merges_gmail and starts_field(line, gmail_name))
}
