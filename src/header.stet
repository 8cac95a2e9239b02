// Repairs a message's header, and finds its parts.
import extra/mime
import ./plain_reader { holds_flags, is_field, is_header_line }

pub const stray_name = "X-Stray-Line: "

pub const gmail_name = "X-Gmail-Labels"

// extra/mime takes a message whose lines end in CR alone for one long field, with no body. This
// ends its header's lines in LF.
pub fn with_header_in_lines(take message: List<u8>) -> List<u8> {
  // A message in which a body was found is left alone, and so is all that follows a blank line.
  claim result == message or message[mime.Headers.parse(message).raw.size..].trim().is_empty()
  claim result.size == message.size
  claim if message.find_bytes("\r\r") is some(at) { result[at + 2..] == message[at + 2..] }

  size = mime.Headers.parse(message).raw.size
  if not message[size..].trim().is_empty() { return message }

  // In a header that does have its blank line, a single CR is just an odd character.
  sign = if has_blank_line(message[..size]) { "\r\r" } else { "\r" }
  if not message.split('\n').any(line => line.trim().contains(sign)) { return message }

  end = if message.find_bytes("\r\r") is some(at) { at + 2 } else { message.size }
  without_lone_crs(message[..end]) + message[end..]
}

// Puts an LF in place of each CR that has none after it.
pub fn without_lone_crs(text: [u8]) -> List<u8> {
  claim result.size == text.size

  List.filled_by(text.size, at => {
    if text[at] == '\r' and text.get(at + 1) != '\n' { '\n' } else { text[at] }
  })
}

// extra/mime may end a header at a line that isn't a field, in case the blank line is missing. If
// that leaves out fields that the message needs, this makes it read on to the blank line.
pub fn with_whole_header(take message: List<u8>) -> List<u8> {
  claim plain_reader.body_of(result) == plain_reader.body_of(message)
  claim if plain_reader.body_of(message) is none { result == message }

  headers = mime.Headers.parse(message)
  if has_blank_line(headers.raw) { return message }
  (found, body_start) = first_paragraph(message) else return message
  fields = headers.fields().filter(field => not holds_word(field))
  names = Set.of(fields.map(field => field.name.bytes.lower_ascii()))
  if not found.any(line => is_left_out(line, names)) { return message }

  // It does read on if the first and last lines are fields. An empty Status holds no flags.
  var lines = found
  if headers.raw.is_empty() { lines[0] = concat([stray_name, lines[0]]) }
  lines.push("Status:".bytes)
  cr = if message[..body_start].ends_with("\r\n") { "\r" } else { "" }
  proof plain_reader.reads_back(lines, cr, message[body_start..])
  whole = joined(lines) + cr.bytes + "\n".bytes + message[body_start..]

  // It still stops at a line that looks like a boundary, and then that does start the body.
  if has_blank_line(mime.Headers.parse(whole).raw) { whole } else { message }
}

// Whether `line` starts a field that a body is unlikely to have, and isn't in `lowercase_names`.
fn is_left_out(line: [u8], lowercase_names: Set<List<u8>>) -> Bool {
  (name, some(value)) = line.cut(':') else return false
  is_telling = match name.lower_ascii() {
    "message-id" | "from" | "subject" => true
    "x-status" | "x-keywords" | "x-mozilla-status" | "x-mozilla-keys" => true
    "status" => value.trim().all(letter => letter is 'R' | 'O')
    else => false
  }

  is_telling and not lowercase_names.has(name.lower_ascii())
}

// Whether this is a Status or X-Status with a sender's word, such as "Delivered", and so no flags.
pub fn holds_word(field: mime.Field) -> Bool {
  if not starts_field(field.raw, "Status") and not starts_field(field.raw, "X-Status") {
    return false
  }

  (value, _) = cut_at_stray_line(field.value)
  value.count(byte => byte.is_letter()) > 4 or value.count(byte => byte is 'a'..='z') > 1
}

pub fn joined(lines: [List<u8>]) -> List<u8> {
  claim result == lines.flat_map(line => line + "\n")

  var text = List<u8>()
  for line in lines {
    text.extend(line)
    text.push('\n')
  }

  text
}

// Whether `line` starts a field that holds flags, or that belonged to the old file.
pub fn is_replaced(line: [u8]) -> Bool {
  claim if holds_flags(line) { result }

  starts_field(line, "Status")
    or starts_field(line, "X-Status")
    or starts_field(line, "X-Keywords")
    or starts_field(line, "X-Mozilla-Status")
    or starts_field(line, "X-Mozilla-Status2")
    or starts_field(line, "X-Mozilla-Keys")
    or starts_field(line, "X-UID")
    or starts_field(line, "X-IMAPbase")
    or starts_field(line, "Content-Length")
}

pub fn starts_field(line: [u8], name: Str) -> Bool {
  claim result == is_field(line, name)

  line.size > name.size
    and line[name.size] is ':' | ' ' | '\t'
    and line[..name.size].equals_no_case_ascii(name)
}

// Returns the lines before the first blank one, without their LFs, and where the body then starts.
pub fn first_paragraph(message: [u8]) -> (List<List<u8>>, Size)? {
  claim if result is some((lines, body_start)) {
    body_start <= message.size
      and plain_reader.body_of(message) == message[body_start..]
      and every line in lines { is_header_line(line) }
  }

  var lines = List<List<u8>>(), at: Size = 0
  while message[at..].cut('\n') is (line, some(rest)) {
    invariant plain_reader.body_of(message) == plain_reader.body_of(message[at..])

    at = message.size - rest.size
    if line.is_empty() or line == "\r".bytes { return (lines, at) }
    lines.push(line)
  }

  none
}

// Returns the value of a Message-ID that has its last bracket before any stray line.
pub fn closed_id(field: mime.Field) -> [u8]? {
  if not field.name.equals_no_case_ascii("message-id") { return none }
  (value, _) = cut_at_stray_line(field.value)
  if value.has('>') { value } else { none }
}

// Returns a field's first line with the indented ones that continue it, and then the rest.
pub fn cut_at_stray_line(field: [u8]) -> ([u8], [u8]) {
  for at in 1..field.size {
    if field[at - 1] == '\n' and field[at] is not ' ' | '\t' { return (field[..at], field[at..]) }
  }

  (field, [])
}

// A "From " line may be left over from delivery. It comes before the first of the header's
// `fields`.
pub fn before_fields(headers: mime.Headers, fields: [mime.Field]) -> [u8] {
  lines = without_blank_line(headers.raw)
  lines[..lines.size - fields.sum(field => field.raw.size)]
}

pub fn has_blank_line(header: [u8]) -> Bool { without_blank_line(header).size < header.size }

fn without_blank_line(header: [u8]) -> [u8] {
  for blank in ["\r\n", "\n"] {
    if header.strip_suffix(blank) is some(lines) and (lines.is_empty() or lines.ends_with("\n")) {
      return lines
    }
  }

  header
}
