// How the plainest mail program would read a message. Claims use this to say what's been written,
// so it shares nothing with the code that writes.

// A line is without its LF.
pub spec fn is_blank(line: [u8]) -> Bool { line.size == 0 or (line.size == 1 and line[0] == '\r') }

// The lines before the first blank one.
pub spec fn header_of(message: [u8]) -> [[u8]] {
  (line, some(rest)) = message.cut('\n') else return [message]
  if is_blank(line) { [] } else { [line] + header_of(rest) }
}

// All that follows the first blank line, if there is one.
pub spec fn body_of(message: [u8]) -> [u8]? {
  (line, some(rest)) = message.cut('\n') else return none
  if is_blank(line) { rest } else { body_of(rest) }
}

pub spec fn is_header_line(line: [u8]) -> Bool { not line.has('\n') and not is_blank(line) }

pub proof fn reads_back(header: [[u8]], blank: [u8], body: [u8]) {
  require every line in header { is_header_line(line) }, is_blank(blank)

  spec message = header.flat_map(line => line + "\n") + blank + "\n" + body
  claim header_of(message) == header and body_of(message) == body

  if header.size > 0 {
    reads_back(header[1..], blank, body)
    spec rest = header[1..].flat_map(line => line + "\n") + blank + "\n" + body
    prove message == header[0] + "\n" + rest
    prove message.cut('\n').0 == header[0] and message.cut('\n').1 == rest
  } else {
    prove message.cut('\n').0 == blank and message.cut('\n').1 == body
  }
}
