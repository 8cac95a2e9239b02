// How the plainest mail program would read a message. Claims use this to say what's been written,
// so it shares nothing with the code that writes.
import ./flags { Flags, Label }

// A line is without its LF.
pub spec fn is_blank(line: [u8]) -> Bool { line.size == 0 or (line.size == 1 and line[0] == '\r') }

// The lines before the first blank one.
pub spec fn header_of(message: [u8]) -> [[u8]] {
  (line, some(rest)) = message.cut('\n') else return [message]
  if is_blank(line) { [] } else { [line] + header_of(rest) }
}

// All that follows the first blank line, if there is one.
pub spec fn body_of(message: [u8]) -> [u8]? {
  (line, some(rest)) = message.cut('\n') else return none
  if is_blank(line) { rest } else { body_of(rest) }
}

// Whether `line` starts the field with this name, in any case.
pub spec fn is_field(line: [u8], name: [u8]) -> Bool {
  line.size > name.size
    and line[..name.size].equals_no_case_ascii(name)
    and line[name.size] is ':' | ' ' | '\t'
}

// Whether `line` starts a field in which some mail program looks for flags.
pub spec fn holds_flags(line: [u8]) -> Bool {
  is_field(line, "Status")
    or is_field(line, "X-Status")
    or is_field(line, "X-Keywords")
    or is_mozillas(line)
}

pub spec fn is_mozillas(line: [u8]) -> Bool {
  is_field(line, "X-Mozilla-Status")
    or is_field(line, "X-Mozilla-Status2")
    or is_field(line, "X-Mozilla-Keys")
}

pub spec fn is_gmails(line: [u8]) -> Bool { is_field(line, "X-Gmail-Labels") }

pub spec fn has_letter(header: [[u8]], name: [u8], letter: u8) -> Bool {
  any line in header { is_field(line, name) and line[name.size..].has(letter) }
}

pub spec fn has_keyword(header: [[u8]], keyword: [u8]) -> Bool {
  spec name = "X-Keywords"
  any line in header {
    is_field(line, name) and line[name.size + 1..].word_list().has(keyword)
  }
}

pub spec fn is_keyword_in(labels: Set<Label>, word: [u8]) -> Bool {
  any label in labels { label is :keyword(keyword) and keyword.bytes == word }
}

// Whether a reader finds just these flags in the header.
pub spec fn shows(header: [[u8]], flags: Flags) -> Bool {
  has_letter(header, "Status", 'R') == flags.labels.has(:seen)
    and has_letter(header, "Status", 'O') == flags.labels.has(:old)
    and has_letter(header, "X-Status", 'A') == flags.labels.has(:answered)
    and has_letter(header, "X-Status", 'F') == flags.labels.has(:flagged)
    and has_letter(header, "X-Status", 'T') == flags.labels.has(:draft)
    and has_letter(header, "X-Status", 'D') == flags.is_deleted
    and (every word: List<u8> {
      has_keyword(header, word) == is_keyword_in(flags.labels, word)
    })
    // None are hidden in Thunderbird's fields, or on a line that continues a field of flags.
    and (every line in header { not is_mozillas(line) })
    and (every at in 1..header.size {
      if holds_flags(header[at - 1]) { holds_flags(header[at]) }
    })
}

pub proof fn other_fields_show_nothing(others: [[u8]], header: [[u8]], flags: Flags) {
  require every line in others { not holds_flags(line) }, shows(header, flags)
  claim shows(others + header, flags)
}

pub proof fn words_read_back(words: [[u8]]) {
  require every word in words {
    word.size > 0 and every byte in word { byte > ' ' }
  }

  claim words.flat_map(word => " " + word).word_list() == words

  if words.size > 0 {
    words_read_back(words[1..])
    spec rest = words[1..].flat_map(word => " " + word)
    prove words == [words[0]] + words[1..]
    prove rest.size == 0 or rest[0] is ' '
  }
}

pub proof fn keywords_read_back(value: [u8], cr: [u8]) {
  require is_blank(cr)
  claim ("X-Keywords:" + value + cr)["X-Keywords:".size..].word_list() == value.word_list()
}

pub spec fn is_header_line(line: [u8]) -> Bool { not line.has('\n') and not is_blank(line) }

pub proof fn reads_back(header: [[u8]], blank: [u8], body: [u8]) {
  require every line in header { is_header_line(line) }, is_blank(blank)

  spec message = header.flat_map(line => line + "\n") + blank + "\n" + body
  claim header_of(message) == header and body_of(message) == body

  if header.size > 0 {
    reads_back(header[1..], blank, body)
    spec rest = header[1..].flat_map(line => line + "\n") + blank + "\n" + body
    prove message == header[0] + "\n" + rest
    prove message.cut('\n').0 == header[0] and message.cut('\n').1 == rest
  }
}
