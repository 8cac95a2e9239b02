// Helpers for the lines of any text, whether it's a mailbox, a header or a body.

pub const line_breaks = ascii_set("\r\n")

// Puts an LF in place of each CR that has none after it.
pub fn without_lone_crs(text: [u8]) -> List<u8> {
  claim result.size == text.size

  List.filled_by(text.size, at => {
    if text[at] == '\r' and text.get(at + 1) != '\n' { '\n' } else { text[at] }
  })
}

pub fn joined(lines: [List<u8>]) -> List<u8> {
  claim result == lines.flat_map(line => line + "\n")

  var text = List<u8>()
  for line in lines {
    text.extend(line)
    text.push('\n')
  }

  text
}
