// Merges mailboxes that are drawn at random, and reads their messages back.
import extra/mbox
import server/scenarios { read_file_bytes, run_command, write_file }
import /src/main { with_files }
import ./helpers {
  entry, length_warning, separator, with_mailboxes, quoted, expect_refused_for_crs,
}

table Piece | bytes: [u8] {
  lf        | "\n"
  cr        | "\r"
  space     | " "
  quote     | ">"
  from      | "From "
  envelope  | separator
  status    | "Status: R\n"
  length    | "Content-Length: 1\n"
  id        | "Message-ID: <2>\n"
  nul       | [0]
  not_utf8  | [0xff]
}

test "any body survives byte for byte, and none of it is taken for a header" (pieces: List<Piece>)
    with scenarios {
  body = quoted(pieces.flat_map(piece => copy piece.bytes) + ['\n'])
  next = entry("Message-ID: <2>\n", "next\n")
  with_mailboxes("", entry("Message-ID: <1>\nX-Status: F\n", "other\n"), () => {
    write_file("a", concat([separator, "Message-ID: <1>\n\n", body, "\n", next]))
    expected = concat([separator, "Message-ID: <1>\nX-Status: F\n\n", body, "\n", next])
    expect run_command("-o out a b").exit_code == 0
    expect read_file_bytes("out") == expected

    // The merged file is a mailbox like any other, so merging it again changes nothing.
    expect run_command("-o again out a b").exit_code == 0
    expect read_file_bytes("again") == expected
  })
}

table Prose | text: Str {
  dated     | "From 10:30 on 3 May 2024 we are shut.\n"
  dashed    | "From - to -\n"
  plain     | "From here on\n"
  lowercase | "from - to -\n"
  words     | "Regards\n"
  blank     | "\n"
  note      | "\nSubject: b\n"
}

table Stamp | text: Str {
  usual     | "ann@example.com Thu Jan  1 00:00:01 2015"
  no_day    | "ann@example.com 3 May 2024 10:30:00"
  bare      | "root"
  dash      | "-"
  address   | "bob@example.com"
  empty     | ""
}

table Ending | text: Str {
  lf         | "\n"
  crlf       | "\r\n"
  cr         | "\r"
}

type LfEnding = Ending where it != :cr

fn with_ending(text: Str, ending: Ending) -> Text { text.replace("\n", ending.text) }

// One message of a drawn mailbox.
data Drawn {
  id: Int,
  stamp: Text,  // what follows "From " in its separator
  ending: Ending,
  length: Int?,  // its Content-Length
  body: List<u8>,
  is_quoted: Bool = false,
}

// The message as its mailbox has it.
fn Drawn.stored(self) -> List<u8> {
  field = if @length is some(size) { "Content-Length: {size}\n" } else { "" }
  start = with_ending("From {@stamp}\nMessage-ID: <{@id}>\n{field}\n", @ending)
  concat([start, if @is_quoted { quoted(@body) } else { @body }, @ending.text])
}

// The message as it should be read from the merged file.
fn Drawn.expected(self) -> List<u8> {
  concat([with_ending("Message-ID: <{@id}>\n\n", @ending), @body])
}

fn mailbox_of(messages: [Drawn]) -> List<u8> { messages.flat_map(message => message.stored()) }

// Merges one mailbox, and returns the merged file's messages and any warnings.
fn read_back(mailbox: [u8]) -> (List<List<u8>>, Text) {
  var messages = List<List<u8>>(), warnings = ""
  with_files([], () => {
    write_file("a", mailbox)
    result = run_command("-o out a")
    expect result.exit_code == 0
    messages = mbox.parse(read_file_bytes("out") else panic("it was saved")).map(it => it.bytes)
    warnings = result.stderr
  })

  (messages, warnings)
}

// An ordinary message comes first, since not every separator can start a file.
fn expect_all_come_out(messages: [Drawn]) {
  (written, _) = read_back(concat([entry("", "first\n"), mailbox_of(messages)]))
  expect written == [concat(["\nfirst\n"])] + messages.map(message => message.expected())
}

// A wrong length ends just before the letter's last sentence.
type Length = absent | right | wrong

data Letter { stamp: Stamp, lines: List<Prose>, length: Length, ending: LfEnding }

test "each unquoted sentence comes out whole, in its own message" (letters: List<Letter>)
    with scenarios {
  var messages = List<Drawn>()
  for id, letter in letters {
    start = with_ending(letter.lines.map(it => it.text).join(""), letter.ending)
    body = concat([start, "From 9:00 in 2025", letter.ending.text])
    length: Int? = match letter.length {
      :absent => none
      :right => body.size
      :wrong => start.size
    }

    messages.push(Drawn { id, stamp: letter.stamp.text, ending: letter.ending, length, body })
  }

  expect_all_come_out(messages)
}

data Stored { words: Text, pieces: List<Piece>, has_length: Bool, ending: LfEnding }

fn Stored.stamp(self) -> Text { @words.replace("\n", "").replace("\r", "") }

fn has_usual_separator(text: [u8]) -> Bool { mbox.parse(concat([separator, "\n", text])).size > 1 }

test "each message that was put in a mailbox comes out, whatever its separator" (all: List<Stored>)
    with scenarios {
  var messages = List<Drawn>()
  for id, stored in all {
    // This isn't another message, since it's quoted or it's within the body's length.
    lookalike = with_ending("\n\nFrom root\nMessage-ID: <0>\n", stored.ending)
    body = concat([stored.pieces.flat_map(piece => copy piece.bytes), lookalike])

    // A length only hides a usual separator if it's between two others (see NOTES.md).
    around = all[id..].first_items(2).map(it => "From {it.stamp()}\n")
    can_use_length = not has_usual_separator(body) or around.all(it => has_usual_separator(it))
    length: Int? = if stored.has_length and can_use_length { body.size } else { none }
    (stamp, is_quoted) = (stored.stamp(), length is none)
    messages.push(Drawn { id, stamp, ending: stored.ending, length, body, is_quoted })
  }

  expect_all_come_out(messages)
}

data Filed { stamp: Stamp, lines: List<Prose>, has_length: Bool, ending: Ending }

test "a mailbox is refused if any message's lines end in CR, and else they all come out" (
  all: List<Filed>,
) with scenarios {
  var messages = List<Drawn>()
  for id, filed in all {
    body = with_ending("{filed.lines.map(it => it.text).join("")}Bye\n", filed.ending).into_bytes()
    length: Int? = if filed.has_length { body.size } else { none }

    // An ordinary file can't start with "From root".
    stamp = if id == 0 and filed.ending != :cr { Stamp.usual } else { filed.stamp }
    messages.push(Drawn { id, stamp: stamp.text, ending: filed.ending, length, body })
  }

  mailbox = concat([each("", "\n\r\n"), mailbox_of(messages)])
  if all.any(filed => filed.ending == :cr) { return expect_refused_for_crs(mailbox.utf8_lossy()) }
  expect read_back(mailbox).0 == messages.map(message => message.expected())
}

type Reach = Int where 0 <= it <= 2

// Its Content-Length takes in `reach` of the messages after it, or as many as there are.
data Measured { stamp: Stamp, reach: Reach?, ending: LfEnding }

test "each message comes out by itself, or else the one it's in is warned of" (all: List<Measured>)
    with scenarios {
  var messages = List<Drawn>()
  for id, measured in reverse all {
    body = with_ending("text {id}.\n", measured.ending).into_bytes()
    own_size = body.size + measured.ending.text.size
    length = measured.reach.map(reach => own_size + mailbox_of(messages.first_items(reach)).size)
    stamp = if id == 0 { Stamp.usual } else { measured.stamp }
    messages.insert(0, Drawn { id, stamp: stamp.text, ending: measured.ending, length, body })
  }

  (written, stderr) = read_back(mailbox_of(messages))
  var found = 0, warnings = ""
  for at, message in written {
    count = message.utf8_lossy().count("text ")
    if count > 1 { warnings += length_warning("a #{at + 1}") }
    found += count
  }

  expect found == all.size and stderr == warnings
}
