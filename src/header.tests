fn labeled(labels: [Label]) -> Flags { Flags { labels: Set.of(labels) } }

fn read_flags(message: [u8], merges_gmail: Bool = false) -> Flags {
  flags_in(mime.Headers.parse(message).fields(), merges_gmail)
}

fn body_of(message: [u8]) -> [u8] { message[mime.Headers.parse(message).raw.size..] }

test "flags are read from the fields of mutt, Dovecot and Thunderbird" {
  expect read_flags("Subject: a\n\nStatus: RO\n") == Flags {}
  expect read_flags("Status: RO\nX-Status: AFT\n\n")
    == labeled([:seen, :old, :answered, :flagged, :draft])
  expect read_flags("X-Status: D\r\n\r\n") == Flags { is_deleted: true }
  expect read_flags("X-Keywords: a,b\n\tcafé\nX-Mozilla-Keys: a $label1   \n\n")
    == labeled([:keyword("a"), :keyword("b"), :keyword("café"), :keyword("$label1")])
  expect read_flags("X-Mozilla-Status: 1009\n\n")
    == Flags { ..labeled([:seen, :keyword("$Forwarded")]), is_deleted: true }
}

expect read_flags("Status: ORr\nX-Status: D$$$\n\n")
  == Flags { ..labeled([:seen, :old]), is_deleted: true }

test "each of Thunderbird's marks is read by itself" {
  (bits, flags) = each(
    ("0000", Flags {}),
    ("0001", labeled([:seen])),
    ("0002", labeled([:answered])),
    ("0004", labeled([:flagged])),
    ("0008", Flags { is_deleted: true }),
    ("0010", Flags {}),
    ("1000", labeled([:keyword("$Forwarded")])),
  )
  expect read_flags("X-Mozilla-Status: {bits}\n\n") == flags
}

// `thunderbird_says` is whether the message is deleted, if this is a readable X-Mozilla-Status.
table Mark   | field: Str                     | thunderbird_says: Bool? {
  stale      | "X-Status: FD"                 | none
  old        | "Status: O"                    | none
  word       | "X-Status: Delivered"          | none
  unread     | "X-Mozilla-Status: 0000"       | false
  forwarded  | "x-mozilla-status :\n 1001\r"  | false
  all_others | "X-Mozilla-Status: FFF7"       | false
  stray      | "X-Mozilla-Status: 1\nb\nA: c" | false
  deleted    | "X-Mozilla-Status: 0008"       | true
  all_marks  | "X-Mozilla-Status: ffff"       | true
  empty      | "X-Mozilla-Status:"            | none
  garbled    | "X-Mozilla-Status: 000x"       | none
  too_large  | "X-Mozilla-Status: 10008"      | none
  imap       | "X-Mozilla-Status2: 00200000"  | none
}

test "Thunderbird decides whether a copy is deleted, and every field adds its other flags" {
  marks = [each(Mark.all), each(Mark.all), each(Mark.all)]
  flags = read_flags(marks.map(mark => "{mark.field}\n").join("") + "\n")
  said = marks.filter_map(mark => mark.thunderbird_says)
  expect flags.is_deleted == if said.is_empty() { marks.has(:stale) } else { not said.has(false) }

  var labels = Set<Label>()
  for mark in marks { labels.add_all(read_flags("{mark.field}\n\n").labels) }
  expect flags.labels == labels
}

test "a stray line doesn't hide Thunderbird's marks" {
  expect read_flags("X-Mozilla-Status: 1001\nDear Ann\nA: b\n\n")
    == labeled([:seen, :keyword("$Forwarded")])
}

test "each letter stands for its own flag, when it's read and when it's written" {
  (field, flags) = each(
    ("Status: R", labeled([:seen])),
    ("Status: O", labeled([:old])),
    ("X-Status: A", labeled([:answered])),
    ("X-Status: F", labeled([:flagged])),
    ("X-Status: T", labeled([:draft])),
    ("X-Status: D", Flags { is_deleted: true }),
    ("X-Keywords: Work work", labeled([:keyword("Work"), :keyword("work")])),
  )
  expect read_flags("{field}\n\n") == flags
  expect with_flags("\n", flags) == "{field}\n\n".bytes
}

test "each status field either gives its flags or is kept as a word" {
  (name, letter, own_flags) = each(
    ("Status", "R", labeled([:seen])),
    ("sTATUS ", "O", labeled([:old])),
    ("X-Status", "D", Flags { is_deleted: true }),
    ("x-status\t", "F", labeled([:flagged])),
  )
  (capitals, lowercase) = (each(0..=5), each(0..=2))
  filler = each("", " ", "$1", "é", "\n ")
  field = "{name}:{"{filler}{letter}".repeat(capitals)}{"{filler}d".repeat(lowercase)}\n"
  is_word = capitals + lowercase >= 5 or lowercase == 2

  // Neither the flags nor the word beside it change how it's judged.
  message = "X-Status: T\nA: b\n{field}Status: no\n\n"
  var flags = if is_word or capitals == 0 { Flags {} } else { own_flags }
  flags.labels.add(:draft)
  expect read_flags(message) == flags

  kept = if is_word { "X-Original-{field}" } else { "" }
  expect with_flags(message, Flags {}) == "A: b\n{kept}X-Original-Status: no\n\n".bytes
  expect read_flags(with_flags(message, flags)) == flags
}

test "what belonged to the old file is removed, with its folded lines" {
  name = each(
    "Status",
    "X-Status",
    "X-Keywords",
    "X-UID",
    "X-IMAPbase",
    "Content-Length",
    "X-Mozilla-Status",
    "X-Mozilla-Status2",
    "X-Mozilla-Keys",
  )
  spelling = each(name, name.lower_ascii(), "{name} \t")
  expect with_flags("A: b\n{spelling}: 1\n 2\nC: d\n\n", Flags {}) == "A: b\nC: d\n\n".bytes
}

test "any other field is kept, and isn't read as flags" {
  name = each("X-Gmail-Labels", "Keywords", "X-UIDL", "X-IMAP", "X-Mozilla-Draft-Info", "Status-2")
  message = "{name}: RD\n Status: R\n\n"
  expect read_flags(message) == Flags {}
  expect with_flags(message, Flags {}) == message.bytes
}

test "a keyword that can't be written as it is gets escaped, and stays distinct" {
  expect read_flags(concat(["X-Keywords: caf", [0xe8], " caf", [0xe9], " a", [1], "\n\n"]))
    == labeled([:keyword("caf%E8"), :keyword("caf%E9"), :keyword("a%01")])
}

test "a space or a control character beyond ASCII is part of its keyword" {
  message = "X-Keywords: a{each("\u{85}", "\u{a0}", "\u{2028}")}b\n\n"
  expect with_flags(message, read_flags(message)) == message.bytes
}

test "any keyword that's read can be written" (value: List<u8>) {
  flags = read_flags(concat(["X-Keywords: ", value, "\n\n"]))
  expect read_flags(with_flags("\n", flags)) == flags
}

test "new flags replace the old ones, in the header's own line ending" {
  flags = Flags { ..labeled([:keyword("b"), :draft, :seen, :keyword("a")]), is_deleted: true }
  expect with_flags("Status: O\r\nX-UID: 7\r\nA: b\r\n\r\nStatus: O\r\n", flags)
    == "A: b\r\nStatus: R\r\nX-Status: DT\r\nX-Keywords: b a\r\n\r\nStatus: O\r\n".bytes
}

test "flags are written as extra/mbox writes them" (
  standard: List<mbox.Flag>,
  keywords: Set<Keyword>,
) {
  labels = standard.filter_map(label_of) + keywords.map(keyword => Label.keyword(keyword))
  flags = Flags { ..labeled(labels), is_deleted: standard.has(:deleted) }
  message = each("A: b\n\nbody\n", "A: b\r\n\r\nbody\r\n")

  var expected = mbox.Message { bytes: message.bytes }
  expected.set_flags(mbox.Flags { standard, keywords: keywords.map(keyword => "{keyword}") })
  expect with_flags(message, flags) == expected.bytes
  expect read_flags(expected.bytes) == flags
}

test "a malformed header loses no line, and its text isn't taken for flags" {
  message = "Subject: a\nwrapped\nX-Status: F\nDear Ann\nNote: b\n\nbody\n"
  expect read_flags(message) == labeled([:flagged])
  expect with_flags(message, Flags {})
    == "Subject: a\n wrapped\nX-Stray-Line: Dear Ann\nNote: b\n\nbody\n".bytes
}

test "a body with no blank line before it isn't taken for the header" {
  text = each("Note: b", "Status: OK", "Date: Monday", "Subject: b", "From here on", "--b\nFrom: b")
  message = "Subject: a\nDear Ann\n{text}\nBye\n\nbody\n"
  expect with_whole_header(message.bytes) == message.bytes
}

test "a header is read on to any field that it needs" {
  field =
    each("Message-ID: <1>", "From: b", "subject: b", "Status: RO", "X-Status: F", "X-Keywords: b")
  expect body_of(with_whole_header("To: a\nb\n{field}\nc\n\nbody\n".bytes)) == "body\n".bytes
}

test "a word doesn't stand in for the flags after a stray line" {
  message = "Status: Resolved\nb\nStatus: R\nc\n\nbody\n"
  expect read_flags(with_whole_header(message.bytes)) == labeled([:seen])
}

test "a CR in an ordinary header isn't taken for a line ending" {
  message = each("Subject: a\rb\n\n", "Subject: a\r\rb\n\nbody\n", "A: b\r\r\nC: d\r\r\n")
  expect with_header_in_lines(message.bytes) == message.bytes
}

expect with_flags("no header\nContent-Length: 5\n", Flags {})
  == "\nno header\nContent-Length: 5\n".bytes

expect with_flags("From ann\n", labeled([:seen])) == "From ann\nStatus: R\n\n".bytes

expect with_flags("From ann\nDear Ann\nA: b\n\n", Flags {})
  == "From ann\nX-Stray-Line: Dear Ann\nA: b\n\n".bytes

expect with_flags("A: b", labeled([:seen])) == "A: b\nStatus: R\n\n".bytes

table Line  | text: Str {
  blank     | ""
  field     | "Subject: a"
  open      | "Content-Type: text/plain;"
  parameter | "charset=utf-8"
  status    | "Status: RO"
  deleted   | "X-Status: D"
  keywords  | "X-Keywords: old"
  length    | "Content-Length: 5"
  stray     | "Dear Ann"
  indented  | " more"
  envelope  | "From ann@example.com Thu Jan  1 00:00:01 2015"
  nameless  | ": a"
  spaced    | "From : a"
  lone_cr   | "\r"
}

test "whatever the header is like, the flags and the body read back" (
  lines: List<Line>,
  standard: List<mbox.Flag>,
  has_keyword: Bool,
  is_crlf: Bool,
) {
  ending = if is_crlf { "\r\n" } else { "\n" }
  message = lines.map(line => "{line.text}{ending}").join("")
  var flags = Flags { ..labeled(standard.filter_map(label_of)), is_deleted: standard.has(:deleted) }
  if has_keyword { flags.labels.add(:keyword("new")) }

  var file = List<u8>()
  mbox.write(mbox.Message { bytes: with_flags(message, flags) }, edit file)
  [written] = mbox.parse(file) else panic("one message was written")
  expect read_flags(written.bytes) == flags
  expect body_of(written.bytes) == body_of(message)
  for kept in [Line.field, :open, :parameter, :stray, :envelope, :spaced] {
    expect written.bytes.utf8_lossy().count(kept.text) == message.count(kept.text)
  }
}

test "Gmail's labels are read from each of their fields in the header, however it's folded" {
  (name, ending) = (each("X-Gmail-Labels", "x-gmail-LABELS", "X-Gmail-Labels "), each("\n", "\r\n"))
  message = "{name}: \"a,\n b\",Starred\nDear Ann\n{name}:\n\tc,Unread\n\n{name}: body\n"
  expect read_flags(message.replace("\n", ending), merges_gmail: true)
    == labeled([:seen, :flagged, :keyword("a%2C_b"), :keyword("c")])
}

test "a copy is only seen by Gmail's rule if it has the field" {
  expect read_flags("X-Gmail-Labels:\n\n", merges_gmail: true) == labeled([:seen])
  other =
    each("X-GM-THRID: 1", "X-Gmail-Labels-2: a", "X-Evolution: 1-0010", "A: b\n X-Gmail-Labels:")
  expect read_flags("{other}\n\n", merges_gmail: true) == Flags {}
}

test "Trash decides whether a copy is deleted, unless Thunderbird does" {
  (marks, is_in_trash) = ([each(Mark.all), each(Mark.all)], each(false, true))
  own = marks.map(mark => "{mark.field}\n")
  field = "X-Gmail-Labels: Unread,{if is_in_trash { "Trash" } else { "Draft" }}\n"
  message = each("{field}{own[0]}{own[1]}\n", "{own[0]}{own[1]}{field}\n")
  flags = read_flags(message, merges_gmail: true)
  said = marks.filter_map(mark => mark.thunderbird_says)
  expect flags.is_deleted == if said.is_empty() { is_in_trash } else { not said.has(false) }

  var labels = read_flags(message).labels
  if not is_in_trash { labels.add(:draft) }
  expect flags.labels == labels
}

test "any label that's read can be written" (value: List<u8>) {
  flags = read_flags(concat(["X-Gmail-Labels: ", value, "\n\n"]), merges_gmail: true)
  expect read_flags(with_flags("\n", flags)) == flags
}

test "Gmail's labels are removed once they're merged, with their folded lines" {
  name = each("X-Gmail-Labels", "x-gmail-labels", "X-Gmail-Labels \t")
  start = each("", "\u{feff}")
  (others, body) = ("X-GM-THRID: 1\nX-Evolution: 2\n", "\n{name}: body\n")
  message = "{start}{name}: a,\n b\n{others}{name}:\nDear Ann\nA: b\n{body}"
  expect with_flags(message, Flags {}, merges_gmail: true)
    == "{others}X-Stray-Line: Dear Ann\nA: b\n{body}".bytes
}
