// These tests run the real main on a simulated machine.
import extra/mbox
import server/scenarios { CommandResult, read_file, run_command, write_file }
import ./merges/helpers { entry, expect_merged, expect_report, refusal, separator, with_mailboxes }

// Each file is a name and its contents.
pub fn with_files(files: [(Text, Text)], scene: fn()) {
  scenarios.run(main, autostart: false, () => {
    for (name, contents) in files { write_file(name, contents) }
    scene()
  })
}

test "a survivor has its first copy's place and body, and all its copies' flags" with scenarios {
  expect_merged(
    entry("Message-ID: <1>\nStatus: R\nX-Status: D\nX-Keywords: work\n", "first  \n")
      + entry("Subject: no ID\nX-Status: D\n", "hi\n"),
    entry("Message-ID: <2>\n", "hi\n")
      + entry("Content-Transfer-Encoding: base64\nX-Status: AD\n", "aGk=\n")
      + entry("Message-ID: <1>\nX-Status: F\nX-Keywords: home work\n", "second\n"),
    entry("Message-ID: <1>\nStatus: R\nX-Status: F\nX-Keywords: work home\n", "first  \n")
      + entry("Subject: no ID\nX-Status: AD\n", "hi\n")
      + entry("Message-ID: <2>\n", "hi\n"),
  )
}

test "a body keeps its line endings, its blank lines and its quoting" with scenarios {
  mailbox = entry("A: b\r\n", "x \r\n\r\n") + entry("A: b\n", ">{separator}>>From me\n\n\n")
  expect_merged(mailbox, mailbox, mailbox)
}

test "a file that was cut short doesn't run into the next one" with scenarios {
  expect_merged("{separator}\ncut sh", entry("", "b\n"), entry("", "cut sh\n") + entry("", "b\n"))
}

test "a separator keeps its own date if it's readable, or else gets the header's" with scenarios {
  date = "Date: Mon, 2 Feb 2009 01:00:00 +0100\n"
  (stamp, header, expected) = each(
    (" Thu Jan  1 00:00:01 2015", date, "Thu Jan  1 00:00:01 2015"),
    (" Thu Jan  1 00:00:01 +0200 2015", date, "Wed Dec 31 22:00:01 2014"),
    (" Thu Jan  1 00:00:00 1970", date, "Thu Jan  1 00:00:00 1970"),
    ("", date, "Mon Feb  2 00:00:00 2009"),
    ("", "Date: last week\n", "Thu Jan  1 00:00:00 1970"),
    ("", "", "Thu Jan  1 00:00:00 1970"),
  )

  // The later copy's sender and dates don't count, even where the first has none.
  expect_merged(
    "From bob@example.com{stamp}\n{header}\nhi\n",
    entry("Date: Tue, 3 Mar 2020 00:00:00 +0000\n", "hi\n"),
    "From bob@example.com {expected}\n{header}\nhi\n\n",
  )
}

test "a folder's internal data is merged like any other message" with scenarios {
  header = "From: Mail System Internal Data <MAILER-DAEMON@example.com>\n"
    + "Subject: DON'T DELETE THIS MESSAGE -- FOLDER INTERNAL DATA\n"
    + "Message-ID: <1420070401@example.com>\nX-IMAP: 1420070401 0000000002\nStatus: RO\n"
  folder_data = entry(header, "This text is part of the internal format of your mail folder.\n")
  expect mbox.parse(folder_data)[0].is_folder_data()

  (x, y) = (entry("", "x\n"), entry("", "y\n"))
  with_mailboxes(folder_data + x, folder_data + y, () => {
    expect run_command("-o out a b") == CommandResult {
      stdout: "b #1 merged into a #1 (output #1): same Message-ID <1420070401@example.com>\n"
        + "4 read, 3 written, 1 dropped\n",
    }

    expect read_file("out") == folder_data + x + y
  })
}

test "a message with no header, no body or neither is still a message" with scenarios {
  with_mailboxes(separator + entry("", "x\n"), separator + "Message-ID: <1>\n" + separator, () => {
    expect run_command("-o out a b") == CommandResult {
      stdout: "b #2 merged into a #1 (output #1): same body\n4 read, 3 written, 1 dropped\n",
    }

    expect read_file("out") == entry("", "") + entry("", "x\n") + entry("Message-ID: <1>\n", "")
  })
}

test "a header with a line that isn't a field stays a header" with scenarios {
  id = "Message-ID: <1>\n"
  (header, repaired) = each(
    (">From ann\n{id}Content-Length: 4\n", "X-Stray-Line: >From ann\n{id}"),
    ("Subject: a\nb\n{id}To: c,\nd\n", "Subject: a\n b\n{id}To: c,\n d\n"),
    ("{id}oops\nA: b\n", "{id}X-Stray-Line: oops\nA: b\n"),
    ("\u{feff}{id}", id),
  )
  expect_merged(
    entry(header, "one\n"),
    entry("{id}Status: R\n", "one\n"),
    entry("{repaired}Status: R\n", "one\n"),
  )
}

table OddLine | text: Str {
  field       | "To: a\n"
  folded      | "Cc: a,\n b\n"
  open        | "Content-Type: text/plain;\n"
  parameter   | "charset=utf-8\n"
  words       | "Dear Ann\n"
  spaced      | "X Mailer: a\n"
  nameless    | ": a\n"
  envelope    | ">From ann\n"
  quoted      | ">>From ann\n"
  length      | "Content-Length: 4\n"
}

type OddLines = List<OddLine> where it.size <= 4

test "a Message-ID and flags count wherever they are before the first blank line" (
  above: OddLines,
  between: OddLines,
  below: OddLines,
  is_crlf: Bool,
) with scenarios {
  (id, start) = ("Message-ID: <1>\n", each("", "\u{feff}", " indented\n"))
  flag = each("Status: R\n", "X-Mozilla-Status: 0001\n")
  odd = [above, between, below].map(lines => lines.map(line => line.text).join(""))
  header = "{start}{odd[0]}{id}{odd[1]}{flag}{odd[2]}\n"
  message = "{separator}{header.replace("\n", if is_crlf { "\r\n" } else { "\n" })}one\n\n"
  with_mailboxes(message, entry("{id}X-Status: F\n", "other\n"), () => {
    report = run_command("-o out a b").stdout
    expect report.ends_with("2 read, 1 written, 1 dropped (1 with a different body)\n")
    merged = read_file("out") else panic("it was saved")
    (written, body) = merged.replace("\r\n", "\n").cut_text("\n\n")

    // Odd lines at the very end may be the start of a body that had no blank line before it.
    is_clear = below.last() is none | some(:field | :length)
    tail = if is_clear { "one\n\n" } else { "{odd[2]}\none\n\n" }
    expect body is some(text)
      and text.ends_with("one\n\n")
      and tail.replace(">", "").ends_with(text.replace(">", ""))
    expect written.contains("\n{id}") and written.ends_with("\nStatus: R\nX-Status: F")

    // The repaired header is read in the same way.
    expect run_command("-o again out a").exit_code == 0
    expect read_file("again") == merged
  })
}

test "a sender's word isn't read as flags, and is kept under another name" with scenarios {
  word = each("X-Status: Delivered", "X-Status: FAILED", "Status: Resolved")
  expect_merged(
    entry("{word}\nMessage-ID: <1>\n", "one\n"),
    "",
    entry("X-Original-{word}\nMessage-ID: <1>\n", "one\n"),
  )
}

test "a word is no vote to delete, and only the first copy's is kept" with scenarios {
  (word, deleted) = (entry("X-Status: Delivered\n", "one\n"), entry("X-Status: D\n", "one\n"))
  expect_merged(word, deleted, entry("X-Original-X-Status: Delivered\n", "one\n"))
  expect_merged(deleted, word, entry("", "one\n"))
}

test "a stale X-Status doesn't delete what Thunderbird says isn't deleted" with scenarios {
  expect_merged(
    entry("Message-ID: <1@x>\nX-Status: Delivered\n", "one\n")
      + entry("Message-ID: <2@x>\nX-Mozilla-Status: 0001\nX-Status: FD\n", "two\n")
      + entry("Message-ID: <3@x>\nStatus: ORr\nX-Status: D$$$\n", "three\n"),
    entry("Message-ID: <1@x>\nX-Status: D\n", "one\n"),
    entry("Message-ID: <1@x>\nX-Original-X-Status: Delivered\n", "one\n")
      + entry("Message-ID: <2@x>\nStatus: R\nX-Status: F\n", "two\n")
      + entry("Message-ID: <3@x>\nStatus: RO\nX-Status: D\n", "three\n"),
  )
}

test "messages whose lines end in CR alone aren't taken for empty ones" with scenarios {
  expect_merged(
    "{separator}Subject: a\rMessage-ID: <1>\r\rone\r\n\n",
    "{separator}Subject: a\rMessage-ID: <2>\r\rtwo\r\n\n",
    entry("Subject: a\nMessage-ID: <1>\n", "one\r\n")
      + entry("Subject: a\nMessage-ID: <2>\n", "two\r\n"),
  )
}

test "empty mailboxes merge into an empty one" with scenarios { expect_merged("", "", "") }

test "nothing is written unless every input can be read" with scenarios {
  with_mailboxes(entry("", "hi\n"), "Subject: an .eml file\n\nhi\n", () => {
    expect run_command("-o out a x") == refusal(2, "x: no such file or folder")
    expect run_command("-o out a b") == refusal(2, "b: not an mbox file")
    expect run_command("-o out a a a b") == refusal(2, "b: not an mbox file")
    expect run_command("-o out").exit_code == 2
    expect run_command("a").exit_code == 2
    expect read_file("out") is none
  })
}

test "the report names each dropped copy and its survivor" with scenarios {
  one = entry("Message-ID: <1\u{1b}[2J>\n", "x\n")
  with_mailboxes(one + one + entry("", "hi\n"), entry("", "hi \n") + one, () => {
    expect run_command("-o out a b") == CommandResult {
      stdout: "a #2 merged into a #1 (output #1): same Message-ID <1\u{fffd}[2J>\n"
        + "b #1 merged into a #3 (output #2): same body\n"
        + "b #2 merged into a #1 (output #1): same Message-ID <1\u{fffd}[2J>\n"
        + "5 read, 2 written, 3 dropped\n",
    }
  })
}

test "a copy that another message has run into is reported as different" with scenarios {
  expect_report(
    entry("Message-ID: <1@x>\n", "hello world\n"),
    "{separator}Message-ID: <1@x>\n\nhello wo" + entry("Message-ID: <2@x>\n", "only here\n"),
    "b #1 merged into a #1 (output #1): same Message-ID <1@x>, different body\n"
      + "2 read, 1 written, 1 dropped (1 with a different body)\n",
  )
}

test "each whole copy after one that was cut off is reported as different" with scenarios {
  cut = entry("Message-ID: <1@x>\n", "hello wo\n")
  whole = entry("Message-ID: <1@x>\n", "hello world\n")
  expect_report(
    cut + entry("Subject: n\n", "note\n"),
    whole + whole + entry("Subject: other\n", "note\n") + cut,
    "b #1 merged into a #1 (output #1): same Message-ID <1@x>, different body\n"
      + "b #2 merged into a #1 (output #1): same Message-ID <1@x>, different body\n"
      + "b #3 merged into a #2 (output #2): same body\n"
      + "b #4 merged into a #1 (output #1): same Message-ID <1@x>\n"
      + "6 read, 2 written, 4 dropped (2 with a different body)\n",
  )
}

test "wherever a file was cut and joined, what follows is written or warned of" with scenarios {
  one = entry("Message-ID: <1>\nSubject: a\n", "hello\n")
  cut = one[..each(0..=one.size)]
  next = entry(each("", "Message-ID: <1>\n", "Message-ID: <2>\n"), "only here\n")
  with_mailboxes(one, "{one}{cut}{next}", () => {
    report = run_command("-o out a b").stdout
    last_dropped = report.lines().last_items(2)[0]
    merged = read_file("out") else panic("it was saved")
    expect merged.contains("only here") or last_dropped.ends_with(", different body")
  })
}

test "another subject or encoding doesn't make a body different" with scenarios {
  expect_report(
    entry("Message-ID: <1@x>\nSubject: hi\n", "hello\nworld\n"),
    entry(
      "Message-ID: <1@x>\nSubject: [list] hi\nContent-Transfer-Encoding: base64\n",
      "aGVsbG8gIA0Kd29ybGQNCg==\n",
    ),
    "b #1 merged into a #1 (output #1): same Message-ID <1@x>\n2 read, 1 written, 1 dropped\n",
  )
}

test "quoted-printable lines that end in =0D match in either kind of mailbox" with scenarios {
  spaced = entry("Subject: s\n", "Dear Ann,\n\nTotal: 5\n")
  lf = entry("Content-Transfer-Encoding: quoted-printable\n", "Dear Ann,=0D\nTotal: 5=0D\n")
  crlf = lf.replace("\n", "\r\n")
  plain = entry("Subject: s\n", "Dear Ann,\nTotal: 5\n")
  with_files([("spaced", spaced), ("lf", lf), ("crlf", crlf), ("plain", plain)], () => {
    expect run_command("-o out spaced lf crlf plain") == CommandResult {
      stdout: "crlf #1 merged into lf #1 (output #2): same body\n"
        + "plain #1 merged into lf #1 (output #2): same body\n"
        + "4 read, 2 written, 2 dropped\n",
    }

    expect run_command("-o again crlf lf").exit_code == 0
    expect read_file("again")?.ends_with("\r\n\r\nDear Ann,=0D\r\nTotal: 5=0D\r\n\n") == true
  })

  with_id = lf.replace("Content", "Message-ID: <1@x>\nContent")
  expect_report(
    with_id,
    with_id.replace("\n", "\r\n"),
    "b #1 merged into a #1 (output #1): same Message-ID <1@x>\n2 read, 1 written, 1 dropped\n",
  )
}

test "a file's name can't put control characters in the report" with scenarios {
  with_files([("a\u{1b}", entry("", "x\n").repeat(2))], () => {
    expect run_command("-o out a\u{1b}").stdout
      == "a\u{fffd} #2 merged into a\u{fffd} #1 (output #1): same body\n"
        + "2 read, 1 written, 1 dropped\n"
  })
}

test "every input is merged, in the order named, even past an empty one" with scenarios {
  (x, y, z) = (entry("", "x\n"), entry("", "y\n"), entry("", "z\n"))
  with_files([("a", z + entry("Status: R\n", "y\n")), ("b", x), ("c", ""), ("d", y + x)], () => {
    expect run_command("-o out b c d a b") == CommandResult {
      stdout: "d #2 merged into b #1 (output #1): same body\n"
        + "a #2 merged into d #1 (output #2): same body\n"
        + "b #1 merged into b #1 (output #1): same body\n"
        + "6 read, 3 written, 3 dropped\n",
    }

    expect read_file("out") == x + entry("Status: R\n", "y\n") + z
  })
}
