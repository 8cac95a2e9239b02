// Merges mailboxes that are drawn at random, and reads their messages back.
import extra/mbox
import server/scenarios { read_file_bytes, run_command, write_file }
import /src/main { with_files }
import ./helpers {
  entry, length_warning, separator, with_mailboxes, quoted, expect_refused_for_crs,
}

table Piece | bytes: [u8] {
  lf        | "\n"
  cr        | "\r"
  space     | " "
  quote     | ">"
  from      | "From "
  envelope  | separator
  status    | "Status: R\n"
  length    | "Content-Length: 1\n"
  id        | "Message-ID: <2>\n"
  nul       | [0]
  not_utf8  | [0xff]
}

test "any body survives byte for byte, and none of it is taken for a header" (pieces: List<Piece>)
    with scenarios {
  body = quoted(pieces.flat_map(piece => copy piece.bytes) + ['\n'])
  next = entry("Message-ID: <2>\n", "next\n")
  with_mailboxes("", entry("Message-ID: <1>\nX-Status: F\n", "other\n"), () => {
    write_file("a", concat([separator, "Message-ID: <1>\n\n", body, "\n", next]))
    expected = concat([separator, "Message-ID: <1>\nX-Status: F\n\n", body, "\n", next])
    expect run_command("-o out a b").exit_code == 0
    expect read_file_bytes("out") == expected

    // The merged file is a mailbox like any other, so merging it again changes nothing.
    expect run_command("-o again out a b").exit_code == 0
    expect read_file_bytes("again") == expected
  })
}

table Prose | text: Str {
  dated     | "From 10:30 on 3 May 2024 we are shut.\n"
  dashed    | "From - to -\n"
  plain     | "From here on\n"
  lowercase | "from - to -\n"
  words     | "Regards\n"
  blank     | "\n"
  note      | "\nSubject: b\n"
}

table Stamp | text: Str {
  usual     | "ann@example.com Thu Jan  1 00:00:01 2015"
  no_day    | "ann@example.com 3 May 2024 10:30:00"
  bare      | "root"
  dash      | "-"
  address   | "bob@example.com"
  empty     | ""
}

table Ending | text: Str {
  lf         | "\n"
  crlf       | "\r\n"
  cr         | "\r"
}

// A wrong length ends just before the letter's last sentence.
type Length = absent | right | wrong

data Letter { stamp: Stamp, lines: List<Prose>, length: Length, is_crlf: Bool }

test "each unquoted sentence comes out whole, in its own message" (letters: List<Letter>)
    with scenarios {
  var file = entry("", "first\n"), expected = ["\nfirst\n"].map(text => "{text}")
  for at, letter in letters {
    ending = if letter.is_crlf { "\r\n" } else { "\n" }
    start = letter.lines.map(it => it.text).join("").replace("\n", ending)
    body = "{start}From 9:00 in 2025{ending}"
    length = match letter.length {
      :absent => ""
      :right => "Content-Length: {body.size}{ending}"
      :wrong => "Content-Length: {start.size}{ending}"
    }

    id = "Message-ID: <{at}>{ending}"
    file += "From {letter.stamp.text}{ending}{id}{length}{ending}{body}{ending}"
    expected.push("{id}{ending}{body}")
  }

  with_mailboxes(file, "", () => {
    expect run_command("-o out a").exit_code == 0
    written = mbox.parse(read_file_bytes("out") else panic("it was saved"))
    expect written.map(message => message.bytes.utf8_lossy()) == expected
  })
}

// `stamp` is what follows "From " in its separator.
data Stored { stamp: Text, pieces: List<Piece>, has_length: Bool, is_crlf: Bool }

fn Stored.separator(self) -> Text { "From {@stamp.replace("\n", "").replace("\r", "")}" }

fn has_usual_separator(text: [u8]) -> Bool { mbox.parse(concat([separator, "\n", text])).size > 1 }

test "each message that was put in a mailbox comes out, whatever its separator" (all: List<Stored>)
    with scenarios {
  var file = concat([entry("", "first\n")]), expected = [concat(["\nfirst\n"])].list()
  for at, stored in all {
    ending = if stored.is_crlf { "\r\n" } else { "\n" }
    header = "Message-ID: <{at}>{ending}"

    // This isn't another message, since it's quoted or it's within the body's length.
    lookalike = "{ending}{ending}From root{ending}Message-ID: <0>{ending}"
    body = concat([stored.pieces.flat_map(piece => copy piece.bytes), lookalike])
    file.extend("{stored.separator()}{ending}{header}")

    // A length only hides a usual separator if it's between two others (see NOTES.md).
    around = all[at..].first_items(2).map(it => it.separator() + "\n")
    can_use_length = not has_usual_separator(body) or around.all(it => has_usual_separator(it))
    if stored.has_length and can_use_length {
      file.extend(concat(["Content-Length: {body.size}{ending}{ending}", body, ending]))
    } else {
      file.extend(concat([ending, quoted(body), ending]))
    }

    expected.push(concat([header, ending, body]))
  }

  with_files([], () => {
    write_file("a", file)
    expect run_command("-o out a").exit_code == 0
    written = mbox.parse(read_file_bytes("out") else panic("it was saved"))
    expect written.map(message => message.bytes) == expected
  })
}

data Filed { stamp: Stamp, lines: List<Prose>, has_length: Bool, ending: Ending }

test "a mailbox is refused if any message's lines end in CR, and else they all come out" (
  all: List<Filed>,
) with scenarios {
  var file = each("", "\n\r\n"), expected = List<Text>()
  for at, filed in all {
    ending = filed.ending.text
    body = "{filed.lines.map(it => it.text).join("")}Bye\n".replace("\n", ending)
    length = if filed.has_length { "Content-Length: {body.size}{ending}" } else { "" }
    id = "Message-ID: <{at}>{ending}"

    // An ordinary file can't start with "From root".
    stamp = if at == 0 and filed.ending != :cr { Stamp.usual } else { filed.stamp }
    file += "From {stamp.text}{ending}{id}{length}{ending}{body}{ending}"
    expected.push("{id}{ending}{body}")
  }

  if all.any(filed => filed.ending == :cr) { return expect_refused_for_crs(file) }
  with_mailboxes(file, "", () => {
    expect run_command("-o out a").exit_code == 0
    written = mbox.parse(read_file_bytes("out") else panic("it was saved"))
    expect written.map(message => message.bytes.utf8_lossy()) == expected
  })
}

// Its Content-Length takes in `reach` of the messages after it, or as many as there are.
data Measured { stamp: Stamp, reach: Reach?, is_crlf: Bool }

type Reach = Int where 0 <= it <= 2

test "each message comes out by itself, or else the one it's in is warned of" (all: List<Measured>)
    with scenarios {
  var entries = List<Text>()
  for at, measured in reverse all {
    ending = if measured.is_crlf { "\r\n" } else { "\n" }
    body = "text {at}.{ending}{ending}"
    length = measured.reach.map(reach => body.size + entries.first_items(reach).sum(it => it.size))
    field = if length is some(size) { "Content-Length: {size}{ending}" } else { "" }
    stamp = if at == 0 { Stamp.usual } else { measured.stamp }
    entries.insert(0, "From {stamp.text}{ending}Message-ID: <{at}>{ending}{field}{ending}{body}")
  }

  with_mailboxes(entries.join(""), "", () => {
    result = run_command("-o out a")
    expect result.exit_code == 0
    var found = 0, warnings = ""
    for at, message in mbox.parse(read_file_bytes("out") else panic("it was saved")) {
      count = message.bytes.utf8_lossy().count("text ")
      if count > 1 { warnings += length_warning("a #{at + 1}") }
      found += count
    }

    expect found == all.size and result.stderr == warnings
  })
}
