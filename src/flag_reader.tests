pub fn labeled(labels: [Label]) -> Flags { Flags { labels: Set.of(labels) } }

pub fn from_standard(standard: [mbox.Flag]) -> Flags {
  Flags { ..labeled(standard.filter_map(label_of)), is_deleted: standard.has(:deleted) }
}

pub fn read_flags(message: [u8], merges_gmail: Bool = false) -> Flags {
  flags_in(mime.Headers.parse(message).fields(), merges_gmail)
}

test "flags are read from the fields of mutt, Dovecot and Thunderbird" {
  expect read_flags("Subject: a\n\nStatus: RO\n") == Flags {}
  expect read_flags("Status: RO\nX-Status: AFT\n\n")
    == labeled([:seen, :old, :answered, :flagged, :draft])
  expect read_flags("X-Status: D\r\n\r\n") == Flags { is_deleted: true }
  expect read_flags("X-Keywords: a,b\n\tcafé\nX-Mozilla-Keys: a $label1   \n\n")
    == labeled([:keyword("a"), :keyword("b"), :keyword("café"), :keyword("$label1")])
  expect read_flags("X-Mozilla-Status: 1009\n\n")
    == Flags { ..labeled([:seen, :keyword("$Forwarded")]), is_deleted: true }
}

expect read_flags("Status: ORr\nX-Status: D$$$\n\n")
  == Flags { ..labeled([:seen, :old]), is_deleted: true }

test "each of Thunderbird's marks is read by itself" {
  (bits, flags) = each(
    ("0000", Flags {}),
    ("0001", labeled([:seen])),
    ("0002", labeled([:answered])),
    ("0004", labeled([:flagged])),
    ("0008", Flags { is_deleted: true }),
    ("0010", Flags {}),
    ("1000", labeled([:keyword("$Forwarded")])),
    ("11009", labeled([:keyword("$Forwarded")])),
  )
  expect read_flags("X-Mozilla-Status: {bits}\n\n") == flags
}

// `thunderbird_says` is whether the message is deleted, if this is a readable X-Mozilla-Status.
table Mark   | field: Str                     | thunderbird_says: Bool? {
  stale      | "X-Status: FD"                 | none
  old        | "Status: O"                    | none
  word       | "X-Status: Delivered"          | none
  unread     | "X-Mozilla-Status: 0000"       | false
  forwarded  | "x-mozilla-status :\n 1001\r"  | false
  all_others | "X-Mozilla-Status: FFF7"       | false
  stray      | "X-Mozilla-Status: 1\nb\nA: c" | false
  deleted    | "X-Mozilla-Status: 0008"       | true
  all_marks  | "X-Mozilla-Status: ffff"       | true
  empty      | "X-Mozilla-Status:"            | none
  garbled    | "X-Mozilla-Status: 000x"       | none
  too_large  | "X-Mozilla-Status: 10008"      | none
  imap       | "X-Mozilla-Status2: 00200000"  | none
}

test "Thunderbird decides whether a copy is deleted, and every field adds its other flags" {
  marks = [each(Mark.all), each(Mark.all), each(Mark.all)]
  flags = read_flags(marks.map(mark => "{mark.field}\n").join("") + "\n")
  said = marks.filter_map(mark => mark.thunderbird_says)
  expect flags.is_deleted == if said.is_empty() { marks.has(:stale) } else { not said.has(false) }

  var labels = Set<Label>()
  for mark in marks { labels.add_all(read_flags("{mark.field}\n\n").labels) }
  expect flags.labels == labels
}

test "a stray line doesn't hide Thunderbird's marks" {
  expect read_flags("X-Mozilla-Status: 1001\nDear Ann\nA: b\n\n")
    == labeled([:seen, :keyword("$Forwarded")])
}

test "a keyword that can't be written as it is gets escaped, and stays distinct" {
  expect read_flags(concat(["X-Keywords: caf", [0xe8], " caf", [0xe9], " a", [1], "\n\n"]))
    == labeled([:keyword("caf%E8"), :keyword("caf%E9"), :keyword("a%01")])
}

test "Gmail's labels are read from each of their fields in the header, however it's folded" {
  (name, ending) = (each("X-Gmail-Labels", "x-gmail-LABELS", "X-Gmail-Labels "), each("\n", "\r\n"))
  message = "{name}: \"a,\n b\",Starred\nDear Ann\n{name}:\n\tc,Unread\n\n{name}: body\n"
  expect read_flags(message.replace("\n", ending), merges_gmail: true)
    == labeled([:seen, :flagged, :keyword("a%2C_b"), :keyword("c")])
}

test "a copy is only seen by Gmail's rule if it has the field" {
  expect read_flags("X-Gmail-Labels:\n\n", merges_gmail: true) == labeled([:seen])
  other =
    each("X-GM-THRID: 1", "X-Gmail-Labels-2: a", "X-Evolution: 1-0010", "A: b\n X-Gmail-Labels:")
  expect read_flags("{other}\n\n", merges_gmail: true) == Flags {}
}

test "Trash decides whether a copy is deleted, unless Thunderbird does" {
  (marks, is_in_trash) = ([each(Mark.all), each(Mark.all)], each(false, true))
  own = marks.map(mark => "{mark.field}\n")
  field = "X-Gmail-Labels: Unread,{if is_in_trash { "Trash" } else { "Draft" }}\n"
  message = each("{field}{own[0]}{own[1]}\n", "{own[0]}{own[1]}{field}\n")
  flags = read_flags(message, merges_gmail: true)
  said = marks.filter_map(mark => mark.thunderbird_says)
  expect flags.is_deleted == if said.is_empty() { is_in_trash } else { not said.has(false) }

  var labels = read_flags(message).labels
  if not is_in_trash { labels.add(:draft) }
  expect flags.labels == labels
}
