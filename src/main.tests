// These tests run the real main on a simulated machine.
import extra/mbox
import server/scenarios { CommandResult, read_file, read_file_bytes, run_command, write_file }
import ./merges/helpers {
  entry, expect_merged, expect_report, label_warning, length_warning, local, refusal, separator,
  takeout, with_mailboxes,
}

// Each file is a name and its contents.
pub fn with_files(files: [(Text, Text)], scene: fn()) {
  scenarios.run(main, autostart: false, () => {
    for (name, contents) in files { write_file(name, contents) }
    scene()
  })
}

test "a survivor has its first copy's place and body, and all its copies' flags" with scenarios {
  expect_merged(
    entry("Message-ID: <1>\nStatus: R\nX-Status: D\nX-Keywords: work\n", "first  \n")
      + entry("Subject: no ID\nX-Status: D\n", "hi\n"),
    entry("Message-ID: <2>\n", "hi\n")
      + entry("Content-Transfer-Encoding: base64\nX-Status: AD\n", "aGk=\n")
      + entry("Message-ID: <1>\nX-Status: F\nX-Keywords: home work\n", "second\n"),
    entry("Message-ID: <1>\nStatus: R\nX-Status: F\nX-Keywords: work home\n", "first  \n")
      + entry("Subject: no ID\nX-Status: AD\n", "hi\n")
      + entry("Message-ID: <2>\n", "hi\n"),
  )
}

test "a body keeps its line endings, its blank lines and its quoting" with scenarios {
  mailbox = entry("A: b\r\n", "x \r\n\r\n") + entry("A: b\n", ">{separator}>>From me\n\n\n")
  expect_merged(mailbox, mailbox, mailbox)
}

table Piece | bytes: [u8] {
  lf        | "\n"
  cr        | "\r"
  space     | " "
  quote     | ">"
  from      | "From "
  envelope  | separator
  status    | "Status: R\n"
  length    | "Content-Length: 1\n"
  id        | "Message-ID: <2>\n"
  nul       | [0]
  not_utf8  | [0xff]
}

// Quotes as mboxrd does, without the library's help.
fn quoted(body: [u8]) -> List<u8> {
  body.split('\n')
    .map(line => {
      text = line[line.skip(0, ">")..]
      concat([if text.starts_with("From ") { ">" } else { "" }, line])
    })
    .join("\n")
}

test "any body survives byte for byte, and none of it is taken for a header" (pieces: List<Piece>)
    with scenarios {
  body = quoted(pieces.flat_map(piece => copy piece.bytes) + ['\n'])
  next = entry("Message-ID: <2>\n", "next\n")
  with_mailboxes("", entry("Message-ID: <1>\nX-Status: F\n", "other\n"), () => {
    write_file("a", concat([separator, "Message-ID: <1>\n\n", body, "\n", next]))
    expected = concat([separator, "Message-ID: <1>\nX-Status: F\n\n", body, "\n", next])
    expect run_command("-o out a b").exit_code == 0
    expect read_file_bytes("out") == expected

    // The merged file is a mailbox like any other, so merging it again changes nothing.
    expect run_command("-o again out a b").exit_code == 0
    expect read_file_bytes("again") == expected
  })
}

test "a Content-Length that doesn't end at a separator takes in no other message" with scenarios {
  (x, y) = (entry("", "x\n"), entry("", "y\n"))
  expect_merged(entry("Content-Length: {each(0, 1, 20, 999)}\n", "x\n") + y, "", x + y)
}

test "a body that was stored by its length gets quoted" with scenarios {
  expect_merged(
    entry("Content-Length: {separator.size + 1}\n", "\n{separator}"),
    entry("", "\n>{separator}"),
    entry("", "\n>{separator}"),
  )
}

test "a From line that has no header after it has to look like a separator" with scenarios {
  (line, count) = each(
    ("From - Thu Jan 01 00:00:01 2015", 2),
    ("From 1234@xxx Thu Jan 01 00:00:01 +0000 2015", 2),
    ("From bob@example.com", 2),
    ("From -", 2),
    ("From ", 2),
    ("From root", 1),
    ("From here on", 1),
    ("From : a", 1),
  )
  with_mailboxes(entry("", "x\n") + "{line}\nNote: b\n\ny\n", "", () => {
    expect run_command("-o out a").stdout == "{count} read, {count} written, 0 dropped\n"
  })
}

test "any From line starts a message between a blank line and a header" with scenarios {
  field = each("Subject: b", "from: b", "A: b\nMessage-ID: <b>")
  (before, count) = each(("\n", 2), ("\r\n", 2), ("", 1), ("\n ", 1), ("\n>", 1))
  with_mailboxes(
    "\n\n{separator}{field}\n\nx\n{before}From root\nTo: c\n{field}2\n\ny\n",
    "",
    () => {
      expect run_command("-o out a").stdout == "{count} read, {count} written, 0 dropped\n"
    },
  )
}

test "a message after a bare separator isn't dropped with the one before it" with scenarios {
  one = entry("Message-ID: <1>\n", "one\n")
  two = "Message-ID: <2>\n\ntwo\n\n"
  expect_merged(one, "{one}From root\n{two}", "{one}From root Thu Jan  1 00:00:00 1970\n{two}")
}

test "a sentence with a time and a year doesn't cut its message in two" with scenarios {
  unquoted = entry(
    "Message-ID: <1@x>\n",
    "Dear all,\n\nFrom 10:30 on 3 May 2024 we are shut.\nRegards\n",
  ) + entry("Message-ID: <2@x>\n", "Dear Bo,\n\nFrom 11:30 on 4 May 2024 we are open.\nRegards\n")
  with_quotes = unquoted.replace("\nFrom 1", "\n>From 1")
  with_mailboxes(unquoted, with_quotes, () => {
    expect run_command("-o out a") == CommandResult { stdout: "2 read, 2 written, 0 dropped\n" }
    expect read_file("out") == with_quotes
    expect run_command("-o again out b") == CommandResult {
      stdout: "b #1 merged into out #1 (output #1): same Message-ID <1@x>\n"
        + "b #2 merged into out #2 (output #2): same Message-ID <2@x>\n"
        + "4 read, 2 written, 2 dropped\n",
    }
  })
}

test "a weekday or a header keeps a From line from being a sentence" with scenarios {
  expect_report(
    entry("Message-ID: <1@x>\n", "Times:\n\nFrom - to -\n")
      + entry("", "no header\n")
      + "From a@x 3 May 2024 10:30:00\nMessage-ID: <2@x>\n\ntwo\n\n"
      + "From root\nMessage-ID: <3@x>\n\nthree\n\n",
    "",
    "4 read, 4 written, 0 dropped\n",
  )
}

test "a sentence straight after a separator is compared as body" with scenarios {
  (shut, open) = ("From 10:30 on 3 May 2024 we are shut.\nRegards\n", "From now on\nRegards\n")
  expect_merged(
    "{separator}{shut}\n{separator}{open}\n",
    "{separator}>{shut}\n",
    entry("", ">{shut}") + entry("", ">{open}"),
  )
}

table Following | text: Str         | is_field: Bool | ends_paragraph: Bool {
  nothing       | ""                | false          | false
  blank         | "\n"              | false          | true
  blank_crlf    | "\r\n"            | false          | true
  from          | "From here: on\n" | false          | true
  quoted        | ">From here on\n" | false          | false
  words         | "Dear Ann: hi\n"  | false          | false
  indented      | " Note: b\n"      | false          | false
  field         | "Note: b\n"       | true           | false
  spaced        | "Note :\r\n"      | true           | false
  marked        | "\u{feff}A: b\n"  | true           | false
}

test "a line that looks like a separator is body just when it's a sentence" with scenarios {
  (line, has_plain_words) = each(
    ("From 10:30 on 3 May 2024 we are shut.", true),
    ("From 10:30 on Monday 3 May 2024", true),
    ("From 10:30 on mon Fri, 3 May 2024\r", true),
    ("From -\tto", true),
    ("From - Sun\r", false),
    ("From - \r", false),
    ("From bob@example.com", false),
  )
  following = [each(Following.all), each(Following.all)]
  decisive = following.first_where(it => it.is_field or it.ends_paragraph)
  count = if has_plain_words and decisive?.is_field != true { 1 } else { 2 }
  with_mailboxes("{separator}\nx\n\n{line}\n{following.map(it => it.text).join("")}", "", () => {
    expect run_command("-o out a").stdout == "{count} read, {count} written, 0 dropped\n"
  })
}

test "any weekday makes a separator, and a file's first From line needs none" with scenarios {
  day = each("Mon", "Tue", "Wed", "Thu", "Fri", "Sat", "Sun")
  expect_report(
    "{each("", "\n\r\n")}From a@x 3 May 2024 10:30:00\n\nx\n\nFrom - {day}\n\ny\n",
    "",
    "2 read, 2 written, 0 dropped\n",
  )
}

table Prose | text: Str {
  dated     | "From 10:30 on 3 May 2024 we are shut.\n"
  dashed    | "From - to -\n"
  plain     | "From here on\n"
  lowercase | "from - to -\n"
  words     | "Regards\n"
  blank     | "\n"
  note      | "\nSubject: b\n"
}

table Stamp | text: Str {
  usual     | "ann@example.com Thu Jan  1 00:00:01 2015"
  no_day    | "ann@example.com 3 May 2024 10:30:00"
  bare      | "root"
  dash      | "-"
  address   | "bob@example.com"
  empty     | ""
}

// A wrong length ends just before the letter's last sentence.
type Length = absent | right | wrong

data Letter { stamp: Stamp, lines: List<Prose>, length: Length, is_crlf: Bool }

test "each unquoted sentence comes out whole, in its own message" (letters: List<Letter>)
    with scenarios {
  var file = entry("", "first\n"), expected = ["\nfirst\n"].map(text => "{text}")
  for at, letter in letters {
    ending = if letter.is_crlf { "\r\n" } else { "\n" }
    start = letter.lines.map(it => it.text).join("").replace("\n", ending)
    body = "{start}From 9:00 in 2025{ending}"
    length = match letter.length {
      :absent => ""
      :right => "Content-Length: {body.size}{ending}"
      :wrong => "Content-Length: {start.size}{ending}"
    }

    id = "Message-ID: <{at}>{ending}"
    file += "From {letter.stamp.text}{ending}{id}{length}{ending}{body}{ending}"
    expected.push("{id}{ending}{body}")
  }

  with_mailboxes(file, "", () => {
    expect run_command("-o out a").exit_code == 0
    written = mbox.parse(read_file_bytes("out") else panic("it was saved"))
    expect written.map(message => message.bytes.utf8_lossy()) == expected
  })
}

// `stamp` is what follows "From " in its separator.
data Stored { stamp: Text, pieces: List<Piece>, has_length: Bool, is_crlf: Bool }

fn Stored.separator(self) -> Text { "From {@stamp.replace("\n", "").replace("\r", "")}" }

fn has_usual_separator(text: [u8]) -> Bool { mbox.parse(concat([separator, "\n", text])).size > 1 }

test "each message that was put in a mailbox comes out, whatever its separator" (all: List<Stored>)
    with scenarios {
  var file = concat([entry("", "first\n")]), expected = [concat(["\nfirst\n"])].list()
  for at, stored in all {
    ending = if stored.is_crlf { "\r\n" } else { "\n" }
    header = "Message-ID: <{at}>{ending}"

    // This isn't another message, since it's quoted or it's within the body's length.
    lookalike = "{ending}{ending}From root{ending}Message-ID: <0>{ending}"
    body = concat([stored.pieces.flat_map(piece => copy piece.bytes), lookalike])
    file.extend("{stored.separator()}{ending}{header}")

    // A length only hides a usual separator if it's between two others (see NOTES.md).
    around = all[at..].first_items(2).map(it => it.separator() + "\n")
    can_use_length = not has_usual_separator(body) or around.all(it => has_usual_separator(it))
    if stored.has_length and can_use_length {
      file.extend(concat(["Content-Length: {body.size}{ending}{ending}", body, ending]))
    } else {
      file.extend(concat([ending, quoted(body), ending]))
    }

    expected.push(concat([header, ending, body]))
  }

  with_files([], () => {
    write_file("a", file)
    expect run_command("-o out a").exit_code == 0
    written = mbox.parse(read_file_bytes("out") else panic("it was saved"))
    expect written.map(message => message.bytes) == expected
  })
}

test "a file that was cut short doesn't run into the next one" with scenarios {
  expect_merged("{separator}\ncut sh", entry("", "b\n"), entry("", "cut sh\n") + entry("", "b\n"))
}

test "a separator keeps its own date if it's readable, or else gets the header's" with scenarios {
  date = "Date: Mon, 2 Feb 2009 01:00:00 +0100\n"
  (stamp, header, expected) = each(
    (" Thu Jan  1 00:00:01 2015", date, "Thu Jan  1 00:00:01 2015"),
    (" Thu Jan  1 00:00:01 +0200 2015", date, "Wed Dec 31 22:00:01 2014"),
    (" Thu Jan  1 00:00:00 1970", date, "Thu Jan  1 00:00:00 1970"),
    ("", date, "Mon Feb  2 00:00:00 2009"),
    ("", "Date: last week\n", "Thu Jan  1 00:00:00 1970"),
    ("", "", "Thu Jan  1 00:00:00 1970"),
  )

  // The later copy's sender and dates don't count, even where the first has none.
  expect_merged(
    "From bob@example.com{stamp}\n{header}\nhi\n",
    entry("Date: Tue, 3 Mar 2020 00:00:00 +0000\n", "hi\n"),
    "From bob@example.com {expected}\n{header}\nhi\n\n",
  )
}

test "a folder's internal data is merged like any other message" with scenarios {
  header = "From: Mail System Internal Data <MAILER-DAEMON@example.com>\n"
    + "Subject: DON'T DELETE THIS MESSAGE -- FOLDER INTERNAL DATA\n"
    + "Message-ID: <1420070401@example.com>\nX-IMAP: 1420070401 0000000002\nStatus: RO\n"
  folder_data = entry(header, "This text is part of the internal format of your mail folder.\n")
  expect mbox.parse(folder_data)[0].is_folder_data()

  (x, y) = (entry("", "x\n"), entry("", "y\n"))
  with_mailboxes(folder_data + x, folder_data + y, () => {
    expect run_command("-o out a b") == CommandResult {
      stdout: "b #1 merged into a #1 (output #1): same Message-ID <1420070401@example.com>\n"
        + "4 read, 3 written, 1 dropped\n",
    }

    expect read_file("out") == folder_data + x + y
  })
}

test "a message with no header, no body or neither is still a message" with scenarios {
  with_mailboxes(separator + entry("", "x\n"), separator + "Message-ID: <1>\n" + separator, () => {
    expect run_command("-o out a b") == CommandResult {
      stdout: "b #2 merged into a #1 (output #1): same body\n4 read, 3 written, 1 dropped\n",
    }

    expect read_file("out") == entry("", "") + entry("", "x\n") + entry("Message-ID: <1>\n", "")
  })
}

test "a header with a line that isn't a field stays a header" with scenarios {
  id = "Message-ID: <1>\n"
  (header, repaired) = each(
    (">From ann\n{id}Content-Length: 4\n", "X-Stray-Line: >From ann\n{id}"),
    ("Subject: a\nb\n{id}To: c,\nd\n", "Subject: a\n b\n{id}To: c,\n d\n"),
    ("{id}oops\nA: b\n", "{id}X-Stray-Line: oops\nA: b\n"),
    ("\u{feff}{id}", id),
  )
  expect_merged(
    entry(header, "one\n"),
    entry("{id}Status: R\n", "one\n"),
    entry("{repaired}Status: R\n", "one\n"),
  )
}

table OddLine | text: Str {
  field       | "To: a\n"
  folded      | "Cc: a,\n b\n"
  open        | "Content-Type: text/plain;\n"
  parameter   | "charset=utf-8\n"
  words       | "Dear Ann\n"
  spaced      | "X Mailer: a\n"
  nameless    | ": a\n"
  envelope    | ">From ann\n"
  quoted      | ">>From ann\n"
  length      | "Content-Length: 4\n"
}

type OddLines = List<OddLine> where it.size <= 4

test "a Message-ID and flags count wherever they are before the first blank line" (
  above: OddLines,
  between: OddLines,
  below: OddLines,
  is_crlf: Bool,
) with scenarios {
  (id, start) = ("Message-ID: <1>\n", each("", "\u{feff}", " indented\n"))
  flag = each("Status: R\n", "X-Mozilla-Status: 0001\n")
  odd = [above, between, below].map(lines => lines.map(line => line.text).join(""))
  header = "{start}{odd[0]}{id}{odd[1]}{flag}{odd[2]}\n"
  message = "{separator}{header.replace("\n", if is_crlf { "\r\n" } else { "\n" })}one\n\n"
  with_mailboxes(message, entry("{id}X-Status: F\n", "other\n"), () => {
    report = run_command("-o out a b").stdout
    expect report.ends_with("2 read, 1 written, 1 dropped (1 with a different body)\n")
    merged = read_file("out") else panic("it was saved")
    (written, body) = merged.replace("\r\n", "\n").cut_text("\n\n")

    // Odd lines at the very end may be the start of a body that had no blank line before it.
    is_clear = below.last() is none | some(:field | :length)
    tail = if is_clear { "one\n\n" } else { "{odd[2]}\none\n\n" }
    expect body is some(text)
      and text.ends_with("one\n\n")
      and tail.replace(">", "").ends_with(text.replace(">", ""))
    expect written.contains("\n{id}") and written.ends_with("\nStatus: R\nX-Status: F")

    // The repaired header is read in the same way.
    expect run_command("-o again out a").exit_code == 0
    expect read_file("again") == merged
  })
}

test "a sender's word isn't read as flags, and is kept under another name" with scenarios {
  word = each("X-Status: Delivered", "X-Status: FAILED", "Status: Resolved")
  expect_merged(
    entry("{word}\nMessage-ID: <1>\n", "one\n"),
    "",
    entry("X-Original-{word}\nMessage-ID: <1>\n", "one\n"),
  )
}

test "a word is no vote to delete, and only the first copy's is kept" with scenarios {
  (word, deleted) = (entry("X-Status: Delivered\n", "one\n"), entry("X-Status: D\n", "one\n"))
  expect_merged(word, deleted, entry("X-Original-X-Status: Delivered\n", "one\n"))
  expect_merged(deleted, word, entry("", "one\n"))
}

test "a stale X-Status doesn't delete what Thunderbird says isn't deleted" with scenarios {
  expect_merged(
    entry("Message-ID: <1@x>\nX-Status: Delivered\n", "one\n")
      + entry("Message-ID: <2@x>\nX-Mozilla-Status: 0001\nX-Status: FD\n", "two\n")
      + entry("Message-ID: <3@x>\nStatus: ORr\nX-Status: D$$$\n", "three\n"),
    entry("Message-ID: <1@x>\nX-Status: D\n", "one\n"),
    entry("Message-ID: <1@x>\nX-Original-X-Status: Delivered\n", "one\n")
      + entry("Message-ID: <2@x>\nStatus: R\nX-Status: F\n", "two\n")
      + entry("Message-ID: <3@x>\nStatus: RO\nX-Status: D\n", "three\n"),
  )
}

test "messages whose lines end in CR alone aren't taken for empty ones" with scenarios {
  expect_merged(
    "{separator}Subject: a\rMessage-ID: <1>\r\rone\r\n\n",
    "{separator}Subject: a\rMessage-ID: <2>\r\rtwo\r\n\n",
    entry("Subject: a\nMessage-ID: <1>\n", "one\r\n")
      + entry("Subject: a\nMessage-ID: <2>\n", "two\r\n"),
  )
}

test "empty mailboxes merge into an empty one" with scenarios { expect_merged("", "", "") }

test "nothing is written unless every input can be read" with scenarios {
  with_mailboxes(entry("", "hi\n"), "Subject: an .eml file\n\nhi\n", () => {
    expect run_command("-o out a x") == refusal(2, "x: no such file or folder")
    expect run_command("-o out a b") == refusal(2, "b: not an mbox file")
    expect run_command("-o out a a a b") == refusal(2, "b: not an mbox file")
    expect run_command("-o out").exit_code == 2
    expect run_command("a").exit_code == 2
    expect read_file("out") is none
  })
}

fn expect_refused_for_crs(mailbox: Str) {
  with_mailboxes(mailbox, "", () => {
    expect run_command("-o out a") == refusal(2, "a: has messages whose lines end in CR alone")
    expect read_file("out") is none
  })
}

test "a message whose separator ends in CR alone is refused, wherever it is" with scenarios {
  (one, three) = (entry("Message-ID: <1@x>\n", "one\n"), entry("Message-ID: <3@x>\n", "three\n"))
  in_crs = entry("Message-ID: <2@x>\n", "only here\n").replace("\n", "\r")
  expect_refused_for_crs(each(one + in_crs + three, one + in_crs, in_crs + three, in_crs))
}

table Ending | text: Str {
  lf         | "\n"
  crlf       | "\r\n"
  cr         | "\r"
}

data Filed { stamp: Stamp, lines: List<Prose>, has_length: Bool, ending: Ending }

test "a mailbox is refused if any message's lines end in CR, and else they all come out" (
  all: List<Filed>,
) with scenarios {
  var file = each("", "\n\r\n"), expected = List<Text>()
  for at, filed in all {
    ending = filed.ending.text
    body = "{filed.lines.map(it => it.text).join("")}Bye\n".replace("\n", ending)
    length = if filed.has_length { "Content-Length: {body.size}{ending}" } else { "" }
    id = "Message-ID: <{at}>{ending}"

    // An ordinary file can't start with "From root".
    stamp = if at == 0 and filed.ending != :cr { Stamp.usual } else { filed.stamp }
    file += "From {stamp.text}{ending}{id}{length}{ending}{body}{ending}"
    expected.push("{id}{ending}{body}")
  }

  if all.any(filed => filed.ending == :cr) { return expect_refused_for_crs(file) }
  with_mailboxes(file, "", () => {
    expect run_command("-o out a").exit_code == 0
    written = mbox.parse(read_file_bytes("out") else panic("it was saved"))
    expect written.map(message => message.bytes.utf8_lossy()) == expected
  })
}

test "a From line with no header after its CR is refused if it looks like a separator"
    with scenarios {
  line = each(separator.trim(), "From -", "From bob@example.com", "From ")
  rest = each("\r\rx\r", "\r x\n", "\rx\nSubject: b\n\ny\n")
  expect_refused_for_crs("{separator}\none\n{each("", "\n")}{line}{rest}")
}

test "a separator may have white space after a CR" with scenarios {
  (one, ending) = (entry("Subject: a\n", "one\n"), each("\r\r\n", "\r \t\n", "\r \r\n"))
  two = "Subject: b\n\ntwo\n\n"
  expect_merged(
    one.replace("2015\n", "2015{ending}").repeat(2) + "From root{ending}{two}",
    "",
    "{one}From root Thu Jan  1 00:00:00 1970\n{two}",
  )
}

test "lone CRs that end no separator stay in their body" with scenarios {
  in_crs = entry("Subject: b\n", "two\n").replace("\n", "\r")
  (text, has_length) = each(
    ("\nFrom 10:30 on 3 May 2024 we are shut.\rRegards", false),
    ("\nFrom - to -\r\rSubject: b", false),
    ("\nFrom root\rNote: b", false),
    ("From root\rSubject: b", false),
    ("x\r\r{in_crs}", false),
    ("\n{in_crs}", true),
  )
  body = "one\n{text}\n"
  length = if has_length { "Content-Length: {body.size}\n" } else { "" }
  expect_merged(entry(length, body), "", entry("", quoted(body).utf8_lossy()))
}

test "the report names each dropped copy and its survivor" with scenarios {
  one = entry("Message-ID: <1\u{1b}[2J>\n", "x\n")
  with_mailboxes(one + one + entry("", "hi\n"), entry("", "hi \n") + one, () => {
    expect run_command("-o out a b") == CommandResult {
      stdout: "a #2 merged into a #1 (output #1): same Message-ID <1\u{fffd}[2J>\n"
        + "b #1 merged into a #3 (output #2): same body\n"
        + "b #2 merged into a #1 (output #1): same Message-ID <1\u{fffd}[2J>\n"
        + "5 read, 2 written, 3 dropped\n",
    }
  })
}

test "a copy that another message has run into is reported as different" with scenarios {
  expect_report(
    entry("Message-ID: <1@x>\n", "hello world\n"),
    "{separator}Message-ID: <1@x>\n\nhello wo" + entry("Message-ID: <2@x>\n", "only here\n"),
    "b #1 merged into a #1 (output #1): same Message-ID <1@x>, different body\n"
      + "2 read, 1 written, 1 dropped (1 with a different body)\n",
  )
}

test "a copy whose Content-Length takes in a message is reported as different" with scenarios {
  body = "hi\n\n{separator}Message-ID: <2@x>\n\nonly here\n"
  expect_report(
    entry("Message-ID: <1@x>\n", "hi\n"),
    entry("Message-ID: <1@x>\nContent-Length: {body.size}\n", body)
      + entry("Message-ID: <3@x>\n", "three\n"),
    "b #1 merged into a #1 (output #1): same Message-ID <1@x>, different body\n"
      + "3 read, 2 written, 1 dropped (1 with a different body)\n",
    stderr: length_warning("b #1"),
  )
}

test "a Content-Length that happens to end at a later message is warned of" with scenarios {
  body = "one\n\n{separator}Message-ID: <2@x>\n\ntwo\n"
  three = entry("Message-ID: <3@x>\n", "three\n")
  with_mailboxes(
    entry("Message-ID: <1@x>\nContent-Length: {body.size}\n", body) + three,
    "",
    () => {
      expect run_command("-o out a") == CommandResult {
        stdout: "2 read, 2 written, 0 dropped\n",
        stderr: length_warning("a #1"),
      }

      expect read_file("out") == entry("Message-ID: <1@x>\n", body.replace("From", ">From")) + three
    },
  )
}

// Its Content-Length takes in `reach` of the messages after it, or as many as there are.
data Measured { stamp: Stamp, reach: Reach?, is_crlf: Bool }

type Reach = Int where 0 <= it <= 2

test "each message comes out by itself, or else the one it's in is warned of" (all: List<Measured>)
    with scenarios {
  var entries = List<Text>()
  for at, measured in reverse all {
    ending = if measured.is_crlf { "\r\n" } else { "\n" }
    body = "text {at}.{ending}{ending}"
    length = measured.reach.map(reach => body.size + entries.first_items(reach).sum(it => it.size))
    field = if length is some(size) { "Content-Length: {size}{ending}" } else { "" }
    stamp = if at == 0 { Stamp.usual } else { measured.stamp }
    entries.insert(0, "From {stamp.text}{ending}Message-ID: <{at}>{ending}{field}{ending}{body}")
  }

  with_mailboxes(entries.join(""), "", () => {
    result = run_command("-o out a")
    expect result.exit_code == 0
    var found = 0, warnings = ""
    for at, message in mbox.parse(read_file_bytes("out") else panic("it was saved")) {
      count = message.bytes.utf8_lossy().count("text ")
      if count > 1 { warnings += length_warning("a #{at + 1}") }
      found += count
    }

    expect found == all.size and result.stderr == warnings
  })
}

test "a length is warned of just if it takes in a From line between a blank one and a header"
    with scenarios {
  (before, follows_blank) = each(("", true), ("x\n\n", true), ("x\r\n\r\n", true), ("x\n", false))
  (line, is_from) = each(
    (separator, true),
    ("From root\n", true),
    ("From here on\r\n", true),
    ("From -\r", true),
    (">{separator}", false),
  )
  (after, is_header) = each(
    ("Message-ID: <2>\n", true),
    ("To: a\nfrom: b\n", true),
    ("Subject: b\n", true),
    ("Note: b\n", false),
    ("\nSubject: b\n", false),
  )
  ending = if line.ends_with("\r") { "\r" } else { "\n" }
  body = "{before}{line}{after.replace("\n", ending)}{ending}y\n"
  with_mailboxes(entry("Content-Length: {body.size}\n", body), "", () => {
    expect run_command("-o out a") == CommandResult {
      stdout: "1 read, 1 written, 0 dropped\n",
      stderr: if follows_blank and is_from and is_header { length_warning("a #1") } else { "" },
    }
  })
}

test "lengths are warned of in order, before labels, and only once the merge is saved"
    with scenarios {
  body = "hi\n\n{local(2)}{local(3)}"
  hiding = entry("Message-ID: <1@x>\nContent-Length: {body.size}\n", body)
  files: List<(Text, Text)> = [("a", takeout(4, "Inbox") + hiding), ("b\n", hiding + hiding)]
  with_files(files, () => {
    stdout = "b\u{fffd} #1 merged into a #2 (output #2): same Message-ID <1@x>\n"
      + "b\u{fffd} #2 merged into a #2 (output #2): same Message-ID <1@x>\n"
      + "4 read, 2 written, 2 dropped\n"
    lengths =
      length_warning("a #2") + length_warning("b\u{fffd} #1") + length_warning("b\u{fffd} #2")
    expect run_command("-o out a 'b\n'")
      == CommandResult { stdout, stderr: lengths + label_warning(1) }
    expect run_command("--gmail -o gmail a 'b\n'").stderr == lengths
    expect run_command("--report r -o again a 'b\n'").stderr == lengths + label_warning(1)
    expect read_file("r") == stdout
    expect run_command("-o x/out a") == refusal(3, "can't save x/out: no such file or folder")
  })
}

test "each whole copy after one that was cut off is reported as different" with scenarios {
  cut = entry("Message-ID: <1@x>\n", "hello wo\n")
  whole = entry("Message-ID: <1@x>\n", "hello world\n")
  expect_report(
    cut + entry("Subject: n\n", "note\n"),
    whole + whole + entry("Subject: other\n", "note\n") + cut,
    "b #1 merged into a #1 (output #1): same Message-ID <1@x>, different body\n"
      + "b #2 merged into a #1 (output #1): same Message-ID <1@x>, different body\n"
      + "b #3 merged into a #2 (output #2): same body\n"
      + "b #4 merged into a #1 (output #1): same Message-ID <1@x>\n"
      + "6 read, 2 written, 4 dropped (2 with a different body)\n",
  )
}

test "wherever a file was cut and joined, what follows is written or warned of" with scenarios {
  one = entry("Message-ID: <1>\nSubject: a\n", "hello\n")
  cut = one[..each(0..=one.size)]
  next = entry(each("", "Message-ID: <1>\n", "Message-ID: <2>\n"), "only here\n")
  with_mailboxes(one, "{one}{cut}{next}", () => {
    report = run_command("-o out a b").stdout
    last_dropped = report.lines().last_items(2)[0]
    merged = read_file("out") else panic("it was saved")
    expect merged.contains("only here") or last_dropped.ends_with(", different body")
  })
}

test "another subject or encoding doesn't make a body different" with scenarios {
  expect_report(
    entry("Message-ID: <1@x>\nSubject: hi\n", "hello\nworld\n"),
    entry(
      "Message-ID: <1@x>\nSubject: [list] hi\nContent-Transfer-Encoding: base64\n",
      "aGVsbG8gIA0Kd29ybGQNCg==\n",
    ),
    "b #1 merged into a #1 (output #1): same Message-ID <1@x>\n2 read, 1 written, 1 dropped\n",
  )
}

test "quoted-printable lines that end in =0D match in either kind of mailbox" with scenarios {
  spaced = entry("Subject: s\n", "Dear Ann,\n\nTotal: 5\n")
  lf = entry("Content-Transfer-Encoding: quoted-printable\n", "Dear Ann,=0D\nTotal: 5=0D\n")
  crlf = lf.replace("\n", "\r\n")
  plain = entry("Subject: s\n", "Dear Ann,\nTotal: 5\n")
  with_files([("spaced", spaced), ("lf", lf), ("crlf", crlf), ("plain", plain)], () => {
    expect run_command("-o out spaced lf crlf plain") == CommandResult {
      stdout: "crlf #1 merged into lf #1 (output #2): same body\n"
        + "plain #1 merged into lf #1 (output #2): same body\n"
        + "4 read, 2 written, 2 dropped\n",
    }

    expect run_command("-o again crlf lf").exit_code == 0
    expect read_file("again")?.ends_with("\r\n\r\nDear Ann,=0D\r\nTotal: 5=0D\r\n\n") == true
  })

  with_id = lf.replace("Content", "Message-ID: <1@x>\nContent")
  expect_report(
    with_id,
    with_id.replace("\n", "\r\n"),
    "b #1 merged into a #1 (output #1): same Message-ID <1@x>\n2 read, 1 written, 1 dropped\n",
  )
}

test "a file's name can't put control characters in the report" with scenarios {
  with_files([("a\u{1b}", entry("", "x\n").repeat(2))], () => {
    expect run_command("-o out a\u{1b}").stdout
      == "a\u{fffd} #2 merged into a\u{fffd} #1 (output #1): same body\n"
        + "2 read, 1 written, 1 dropped\n"
  })
}

test "every input is merged, in the order named, even past an empty one" with scenarios {
  (x, y, z) = (entry("", "x\n"), entry("", "y\n"), entry("", "z\n"))
  with_files([("a", z + entry("Status: R\n", "y\n")), ("b", x), ("c", ""), ("d", y + x)], () => {
    expect run_command("-o out b c d a b") == CommandResult {
      stdout: "d #2 merged into b #1 (output #1): same body\n"
        + "a #2 merged into d #1 (output #2): same body\n"
        + "b #1 merged into b #1 (output #1): same body\n"
        + "6 read, 3 written, 3 dropped\n",
    }

    expect read_file("out") == x + entry("Status: R\n", "y\n") + z
  })
}
