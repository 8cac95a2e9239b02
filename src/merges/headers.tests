// Malformed headers, and fields that only look like flags.
import server/scenarios { read_file, run_command }
import ./helpers { entry, expect_merged, expect_report, separator, with_mailboxes }

test "a header with a line that isn't a field stays a header" with scenarios {
  id = "Message-ID: <1>\n"
  (header, repaired) = each(
    (">From ann\n{id}Content-Length: 4\n", "X-Stray-Line: >From ann\n{id}"),
    ("Subject: a\nb\n{id}To: c,\nd\n", "Subject: a\n b\n{id}To: c,\n d\n"),
    ("{id}oops\nA: b\n", "{id}X-Stray-Line: oops\nA: b\n"),
    ("\u{feff}{id}", id),
  )
  expect_merged(
    entry(header, "one\n"),
    entry("{id}Status: R\n", "one\n"),
    entry("{repaired}Status: R\n", "one\n"),
  )
}

table OddLine | text: Str {
  field       | "To: a\n"
  folded      | "Cc: a,\n b\n"
  open        | "Content-Type: text/plain;\n"
  parameter   | "charset=utf-8\n"
  words       | "Dear Ann\n"
  spaced      | "X Mailer: a\n"
  nameless    | ": a\n"
  envelope    | ">From ann\n"
  quoted      | ">>From ann\n"
  length      | "Content-Length: 4\n"
}

type OddLines = List<OddLine> where it.size <= 4

test "a Message-ID and flags count wherever they are before the first blank line" (
  above: OddLines,
  between: OddLines,
  below: OddLines,
  is_crlf: Bool,
) with scenarios {
  (id, start) = ("Message-ID: <1>\n", each("", "\u{feff}", " indented\n"))
  flag = each("Status: R\n", "X-Mozilla-Status: 0001\n")
  odd = [above, between, below].map(lines => lines.map(line => line.text).join(""))
  header = "{start}{odd[0]}{id}{odd[1]}{flag}{odd[2]}\n"
  message = "{separator}{header.replace("\n", if is_crlf { "\r\n" } else { "\n" })}one\n\n"
  with_mailboxes(message, entry("{id}X-Status: F\n", "other\n"), () => {
    report = run_command("-o out a b").stdout
    expect report.ends_with("2 read, 1 written, 1 dropped (1 with a different body)\n")
    merged = read_file("out") else panic("it was saved")
    (written, body) = merged.replace("\r\n", "\n").cut_text("\n\n")

    // Odd lines at the very end may be the start of a body that had no blank line before it.
    is_clear = below.last() is none | some(:field | :length)
    tail = if is_clear { "one\n\n" } else { "{odd[2]}\none\n\n" }
    expect body is some(text)
      and text.ends_with("one\n\n")
      and tail.replace(">", "").ends_with(text.replace(">", ""))
    expect written.contains("\n{id}") and written.ends_with("\nStatus: R\nX-Status: F")

    // The repaired header is read in the same way.
    expect run_command("-o again out a").exit_code == 0
    expect read_file("again") == merged
  })
}

test "a sender's word isn't read as flags, and is kept under another name" with scenarios {
  word = each("X-Status: Delivered", "X-Status: FAILED", "Status: Resolved")
  expect_merged(
    entry("{word}\nMessage-ID: <1>\n", "one\n"),
    "",
    entry("X-Original-{word}\nMessage-ID: <1>\n", "one\n"),
  )
}

test "a word is no vote to delete, and only the first copy's is kept" with scenarios {
  (word, deleted) = (entry("X-Status: Delivered\n", "one\n"), entry("X-Status: D\n", "one\n"))
  expect_merged(word, deleted, entry("X-Original-X-Status: Delivered\n", "one\n"))
  expect_merged(deleted, word, entry("", "one\n"))
}

test "a stale X-Status doesn't delete what Thunderbird says isn't deleted" with scenarios {
  expect_merged(
    entry("Message-ID: <1@x>\nX-Status: Delivered\n", "one\n")
      + entry("Message-ID: <2@x>\nX-Mozilla-Status: 0001\nX-Status: FD\n", "two\n")
      + entry("Message-ID: <3@x>\nStatus: ORr\nX-Status: D$$$\n", "three\n"),
    entry("Message-ID: <1@x>\nX-Status: D\n", "one\n"),
    entry("Message-ID: <1@x>\nX-Original-X-Status: Delivered\n", "one\n")
      + entry("Message-ID: <2@x>\nStatus: R\nX-Status: F\n", "two\n")
      + entry("Message-ID: <3@x>\nStatus: RO\nX-Status: D\n", "three\n"),
  )
}

test "messages whose lines end in CR alone aren't taken for empty ones" with scenarios {
  expect_merged(
    "{separator}Subject: a\rMessage-ID: <1>\r\rone\r\n\n",
    "{separator}Subject: a\rMessage-ID: <2>\r\rtwo\r\n\n",
    entry("Subject: a\nMessage-ID: <1>\n", "one\r\n")
      + entry("Subject: a\nMessage-ID: <2>\n", "two\r\n"),
  )
}

test "a Message-ID is found in an odd header, and only matches in its own case" with scenarios {
  expect_report(
    entry("Message-ID: <1@x>\n", "one\n") + entry("Message-ID: <>\n", "note\n"),
    entry("Message-ID: 1@x\n", "one\n")
      + entry("Message-ID: (first)\n <1@x> (added by relay)\n", "one\n")
      + entry("Message-ID: <1@X>\n", "one\n")
      + entry("Subject: n\n", "note\n")
      + entry("Subject: a\nwrapped\nMessage-ID: <1@x>\n", "one\n")
      + "{separator}Subject: a\rMessage-ID: <1@x>\r\rone\r\n\n"
      + entry("Subject: a\n", "one\n"),
    "b #1 merged into a #1 (output #1): same Message-ID <1@x>\n"
      + "b #2 merged into a #1 (output #1): same Message-ID <1@x>\n"
      + "b #4 merged into a #2 (output #2): same body\n"
      + "b #5 merged into a #1 (output #1): same Message-ID <1@x>\n"
      + "b #6 merged into a #1 (output #1): same Message-ID <1@x>\n"
      + "9 read, 4 written, 5 dropped\n",
  )
}
