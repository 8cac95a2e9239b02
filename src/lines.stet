// Helpers for the lines of any text, whether it's a mailbox, a header or a body.

pub const line_breaks = ascii_set("\r\n")

// Puts an LF in place of each CR that has none after it.
pub fn without_lone_crs(text: [u8]) -> List<u8> {
  claim result.size == text.size

  List.filled_by(text.size, at => {
    if text[at] == '\r' and text.get(at + 1) != '\n' { '\n' } else { text[at] }
  })
}

pub fn joined(lines: [List<u8>]) -> List<u8> {
  claim result == lines.flat_map(line => line + "\n")

  var text = List<u8>()
  for line in lines {
    text.extend(line)
    text.push('\n')
  }

  text
}

// Returns where each "From " line starts, apart from the first line.
pub fn from_lines(text: [u8]) -> List<Size> {
  var starts = List<Size>(), at: Size = 0
  while text[at..].find_bytes("\nFrom ") is some(offset) {
    at += offset + 1
    starts.push(at)
  }

  starts
}
