import extra/mbox
import ./flag_reader { from_standard, labeled, read_flags }
import ./flags { Keyword }
import ./header_repair { body_of }

test "each letter stands for its own flag, when it's read and when it's written" {
  (field, flags) = each(
    ("Status: R", labeled([:seen])),
    ("Status: O", labeled([:old])),
    ("X-Status: A", labeled([:answered])),
    ("X-Status: F", labeled([:flagged])),
    ("X-Status: T", labeled([:draft])),
    ("X-Status: D", Flags { is_deleted: true }),
    ("X-Keywords: Work work", labeled([:keyword("Work"), :keyword("work")])),
  )
  expect read_flags("{field}\n\n") == flags
  expect with_flags("\n", flags) == "{field}\n\n".bytes
}

test "each status field either gives its flags or is kept as a word" {
  (name, letter, own_flags) = each(
    ("Status", "R", labeled([:seen])),
    ("sTATUS ", "O", labeled([:old])),
    ("X-Status", "D", Flags { is_deleted: true }),
    ("x-status\t", "F", labeled([:flagged])),
  )
  (capitals, lowercase) = (each(0..=5), each(0..=2))
  filler = each("", " ", "$1", "é", "\n ")
  field = "{name}:{"{filler}{letter}".repeat(capitals)}{"{filler}d".repeat(lowercase)}\n"
  is_word = capitals + lowercase >= 5 or lowercase == 2

  // Neither the flags nor the word beside it change how it's judged.
  message = "X-Status: T\nA: b\n{field}Status: no\n\n"
  var flags = if is_word or capitals == 0 { Flags {} } else { own_flags }
  flags.labels.add(:draft)
  expect read_flags(message) == flags

  kept = if is_word { "X-Original-{field}" } else { "" }
  expect with_flags(message, Flags {}) == "A: b\n{kept}X-Original-Status: no\n\n".bytes
  expect read_flags(with_flags(message, flags)) == flags
}

test "what belonged to the old file is removed, with its folded lines" {
  name = each(
    "Status",
    "X-Status",
    "X-Keywords",
    "X-UID",
    "X-IMAPbase",
    "Content-Length",
    "X-Mozilla-Status",
    "X-Mozilla-Status2",
    "X-Mozilla-Keys",
  )
  spelling = each(name, name.lower_ascii(), "{name} \t")
  expect with_flags("A: b\n{spelling}: 1\n 2\nC: d\n\n", Flags {}) == "A: b\nC: d\n\n".bytes
}

test "any other field is kept, and isn't read as flags" {
  name = each("X-Gmail-Labels", "Keywords", "X-UIDL", "X-IMAP", "X-Mozilla-Draft-Info", "Status-2")
  message = "{name}: RD\n Status: R\n\n"
  expect read_flags(message) == Flags {}
  expect with_flags(message, Flags {}) == message.bytes
}

test "a space or a control character beyond ASCII is part of its keyword" {
  message = "X-Keywords: a{each("\u{85}", "\u{a0}", "\u{2028}")}b\n\n"
  expect with_flags(message, read_flags(message)) == message.bytes
}

test "any keyword that's read can be written" (value: List<u8>) {
  flags = read_flags(concat(["X-Keywords: ", value, "\n\n"]))
  expect read_flags(with_flags("\n", flags)) == flags
}

test "new flags replace the old ones, in the header's own line ending" {
  flags = Flags { ..labeled([:keyword("b"), :draft, :seen, :keyword("a")]), is_deleted: true }
  expect with_flags("Status: O\r\nX-UID: 7\r\nA: b\r\n\r\nStatus: O\r\n", flags)
    == "A: b\r\nStatus: R\r\nX-Status: DT\r\nX-Keywords: b a\r\n\r\nStatus: O\r\n".bytes
}

test "flags are written as extra/mbox writes them" (
  standard: List<mbox.Flag>,
  keywords: Set<Keyword>,
) {
  var flags = from_standard(standard)
  flags.labels.extend(keywords.map(keyword => Label.keyword(keyword)))
  message = each("A: b\n\nbody\n", "A: b\r\n\r\nbody\r\n")

  var expected = mbox.Message { bytes: message.bytes }
  expected.set_flags(mbox.Flags { standard, keywords: keywords.map(keyword => "{keyword}") })
  expect with_flags(message, flags) == expected.bytes
  expect read_flags(expected.bytes) == flags
}

test "a malformed header loses no line, and its text isn't taken for flags" {
  message = "Subject: a\nwrapped\nX-Status: F\nDear Ann\nNote: b\n\nbody\n"
  expect read_flags(message) == labeled([:flagged])
  expect with_flags(message, Flags {})
    == "Subject: a\n wrapped\nX-Stray-Line: Dear Ann\nNote: b\n\nbody\n".bytes
}

expect with_flags("no header\nContent-Length: 5\n", Flags {})
  == "\nno header\nContent-Length: 5\n".bytes

expect with_flags("From ann\n", labeled([:seen])) == "From ann\nStatus: R\n\n".bytes

expect with_flags("From ann\nDear Ann\nA: b\n\n", Flags {})
  == "From ann\nX-Stray-Line: Dear Ann\nA: b\n\n".bytes

expect with_flags("A: b", labeled([:seen])) == "A: b\nStatus: R\n\n".bytes

table Line  | text: Str {
  blank     | ""
  field     | "Subject: a"
  open      | "Content-Type: text/plain;"
  parameter | "charset=utf-8"
  status    | "Status: RO"
  deleted   | "X-Status: D"
  keywords  | "X-Keywords: old"
  length    | "Content-Length: 5"
  stray     | "Dear Ann"
  indented  | " more"
  envelope  | "From ann@example.com Thu Jan  1 00:00:01 2015"
  nameless  | ": a"
  spaced    | "From : a"
  lone_cr   | "\r"
}

test "whatever the header is like, the flags and the body read back" (
  lines: List<Line>,
  standard: List<mbox.Flag>,
  has_keyword: Bool,
  is_crlf: Bool,
) {
  ending = if is_crlf { "\r\n" } else { "\n" }
  message = lines.map(line => "{line.text}{ending}").join("")
  var flags = from_standard(standard)
  if has_keyword { flags.labels.add(:keyword("new")) }

  var file = List<u8>()
  mbox.write(mbox.Message { bytes: with_flags(message, flags) }, edit file)
  [written] = mbox.parse(file) else panic("one message was written")
  expect read_flags(written.bytes) == flags
  expect body_of(written.bytes) == body_of(message)
  for kept in [Line.field, :open, :parameter, :stray, :envelope, :spaced] {
    expect written.bytes.utf8_lossy().count(kept.text) == message.count(kept.text)
  }
}

test "any label that's read can be written" (value: List<u8>) {
  flags = read_flags(concat(["X-Gmail-Labels: ", value, "\n\n"]), merges_gmail: true)
  expect read_flags(with_flags("\n", flags)) == flags
}

test "Gmail's labels are removed once they're merged, with their folded lines" {
  name = each("X-Gmail-Labels", "x-gmail-labels", "X-Gmail-Labels \t")
  start = each("", "\u{feff}")
  (others, body) = ("X-GM-THRID: 1\nX-Evolution: 2\n", "\n{name}: body\n")
  message = "{start}{name}: a,\n b\n{others}{name}:\nDear Ann\nA: b\n{body}"
  expect with_flags(message, Flags {}, merges_gmail: true)
    == "{others}X-Stray-Line: Dear Ann\nA: b\n{body}".bytes
}
