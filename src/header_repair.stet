// Repairs a header that extra/mime would end in the wrong place.
import extra/mime
import ./header { first_paragraph, has_blank_line, holds_word, stray_name }
import ./lines { joined, without_lone_crs }
import ./plain_reader

// extra/mime takes a message whose lines end in CR alone for one long field, with no body. This
// ends its header's lines in LF.
pub fn with_header_in_lines(take message: List<u8>) -> List<u8> {
  // A message in which a body was found is left alone, and so is all that follows a blank line.
  claim result == message or message[mime.Headers.parse(message).raw.size..].trim().is_empty()
  claim result.size == message.size
  claim if message.find_bytes("\r\r") is some(at) { result[at + 2..] == message[at + 2..] }

  size = mime.Headers.parse(message).raw.size
  if not message[size..].trim().is_empty() { return message }

  // In a header that does have its blank line, a single CR is just an odd character.
  sign = if has_blank_line(message[..size]) { "\r\r" } else { "\r" }
  if not message.split('\n').any(line => line.trim().contains(sign)) { return message }

  end = if message.find_bytes("\r\r") is some(at) { at + 2 } else { message.size }
  without_lone_crs(message[..end]) + message[end..]
}

// extra/mime may end a header at a line that isn't a field, in case the blank line is missing. If
// that leaves out fields that the message needs, this makes it read on to the blank line.
pub fn with_whole_header(take message: List<u8>) -> List<u8> {
  claim plain_reader.body_of(result) == plain_reader.body_of(message)
  claim if plain_reader.body_of(message) is none { result == message }

  headers = mime.Headers.parse(message)
  if has_blank_line(headers.raw) { return message }
  (found, body_start) = first_paragraph(message) else return message
  fields = headers.fields().filter(field => not holds_word(field))
  names = Set.of(fields.map(field => field.name.bytes.lower_ascii()))
  if not found.any(line => is_left_out(line, names)) { return message }

  // It does read on if the first and last lines are fields. An empty Status holds no flags.
  var lines = found
  if headers.raw.is_empty() { lines[0] = concat([stray_name, lines[0]]) }
  lines.push("Status:".bytes)
  cr = if message[..body_start].ends_with("\r\n") { "\r" } else { "" }
  proof plain_reader.reads_back(lines, cr, message[body_start..])
  whole = joined(lines) + cr.bytes + "\n".bytes + message[body_start..]

  // It still stops at a line that looks like a boundary, and then that does start the body.
  if has_blank_line(mime.Headers.parse(whole).raw) { whole } else { message }
}

// Whether `line` starts a field that a body is unlikely to have, and isn't in `lowercase_names`.
fn is_left_out(line: [u8], lowercase_names: Set<List<u8>>) -> Bool {
  (name, some(value)) = line.cut(':') else return false
  is_telling = match name.lower_ascii() {
    "message-id" | "from" | "subject" => true
    "x-status" | "x-keywords" | "x-mozilla-status" | "x-mozilla-keys" => true
    "status" => value.trim().all(letter => letter is 'R' | 'O')
    else => false
  }

  is_telling and not lowercase_names.has(name.lower_ascii())
}
