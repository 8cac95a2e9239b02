// Tells what kind a header's fields are, and where each of its parts ends, even if it's malformed.
import extra/mime
import ./plain_reader { holds_flags, is_field, is_header_line }

// What a line that isn't a field is given, if there's no field for it to continue.
pub const stray_name = "X-Stray-Line: "

pub const gmail_name = "X-Gmail-Labels"

// Whether this is a Status or X-Status with a sender's word, such as "Delivered", and so no flags.
pub fn holds_word(field: mime.Field) -> Bool {
  if not starts_field(field.raw, "Status") and not starts_field(field.raw, "X-Status") {
    return false
  }

  (value, _) = cut_at_stray_line(field.value)
  value.count(byte => byte.is_letter()) > 4 or value.count(byte => byte is 'a'..='z') > 1
}

// Whether `line` starts a field that holds flags, or that belonged to the old file.
pub fn is_replaced(line: [u8]) -> Bool {
  claim if holds_flags(line) { result }

  starts_field(line, "Status")
    or starts_field(line, "X-Status")
    or starts_field(line, "X-Keywords")
    or starts_field(line, "X-Mozilla-Status")
    or starts_field(line, "X-Mozilla-Status2")
    or starts_field(line, "X-Mozilla-Keys")
    or starts_field(line, "X-UID")
    or starts_field(line, "X-IMAPbase")
    or starts_field(line, "Content-Length")
}

pub fn starts_field(line: [u8], name: Str) -> Bool {
  claim result == is_field(line, name)

  line.size > name.size
    and line[name.size] is ':' | ' ' | '\t'
    and line[..name.size].equals_no_case_ascii(name)
}

// Returns the lines before the first blank one, without their LFs, and where the body then starts.
pub fn first_paragraph(message: [u8]) -> (List<List<u8>>, Size)? {
  claim if result is some((lines, body_start)) {
    body_start <= message.size
      and plain_reader.body_of(message) == message[body_start..]
      and every line in lines { is_header_line(line) }
  }

  var lines = List<List<u8>>(), at: Size = 0
  while message[at..].cut('\n') is (line, some(rest)) {
    invariant plain_reader.body_of(message) == plain_reader.body_of(message[at..])

    at = message.size - rest.size
    if line.is_empty() or line == "\r".bytes { return (lines, at) }
    lines.push(line)
  }

  none
}

// Returns the value of a Message-ID that has its last bracket before any stray line.
pub fn closed_id(field: mime.Field) -> [u8]? {
  if not field.name.equals_no_case_ascii("message-id") { return none }
  (value, _) = cut_at_stray_line(field.value)
  if value.has('>') { value } else { none }
}

// Returns a field's first line with the indented ones that continue it, and then the rest.
pub fn cut_at_stray_line(field: [u8]) -> ([u8], [u8]) {
  for at in 1..field.size {
    if field[at - 1] == '\n' and field[at] is not ' ' | '\t' { return (field[..at], field[at..]) }
  }

  (field, [])
}

// A "From " line may be left over from delivery. It comes before the first of the header's
// `fields`.
pub fn before_fields(headers: mime.Headers, fields: [mime.Field]) -> [u8] {
  lines = without_blank_line(headers.raw)
  lines[..lines.size - fields.sum(field => field.raw.size)]
}

pub fn has_blank_line(header: [u8]) -> Bool { without_blank_line(header).size < header.size }

fn without_blank_line(header: [u8]) -> [u8] {
  for blank in ["\r\n", "\n"] {
    if header.strip_suffix(blank) is some(lines) and (lines.is_empty() or lines.ends_with("\n")) {
      return lines
    }
  }

  header
}
