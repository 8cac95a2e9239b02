// Works out what makes a message the same as another.
import extra/mime
import ./collapse { Identity }
import ./fingerprint
import ./header

pub fn of_message(message: [u8]) -> Identity {
  // A message that has a Message-ID is known by that alone, whatever its body.
  claim if message_id(message) is some(id) { result == :message_id(id) } else { result is :body(_) }

  if message_id(message) is some(id) { return :message_id(id) }
  :body(fingerprint.of_body(message))
}

// Returns the first Message-ID that isn't empty.
fn message_id(message: [u8]) -> List<u8>? {
  headers = mime.Headers.parse(message)
  for field in headers.fields() {
    if not field.name.equals_no_case_ascii("message-id") { continue }
    id = parse_id(header.closed_id(field) else field.value)
    if not id.is_empty() { return id }
  }

  none
}

// Removes folding, the angle brackets and any comments around them. Any other value is kept whole.
// mime.parse_message_ids won't do here, since it gives one answer for some IDs that differ, such as
// <a(1)@b> and <a(2)@b> or two that aren't UTF-8, and none for an ID without brackets.
fn parse_id(value: [u8]) -> List<u8> {
  var unfolded = List<u8>()
  for line in value.split('\n') { unfolded.extend(line.trim()) }

  rest = after_comments(unfolded)
  if rest.is_empty() { return [] }
  if rest.strip_prefix("<") is some(opened)
      and opened.cut('>') is (id, some(after))
      and after_comments(after).is_empty() {
    return id.trim()
  }

  unfolded
}

// Skips whitespace and whole comments, which may be nested.
fn after_comments(value: [u8]) -> [u8] {
  var depth = 0, start: Size = 0
  for at, byte in value {
    if byte == '(' {
      depth += 1
    } else if depth > 0 {
      if byte == ')' { depth -= 1 }
    } else if not byte.is_space() {
      break
    }

    if depth == 0 { start = at + 1 }
  }

  value[start..]
}
