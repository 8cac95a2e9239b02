// Where one message ends and the next begins: separators, sentences and lone CRs.
import server/scenarios { CommandResult, read_file, run_command }
import ./helpers {
  entry, expect_merged, expect_report, separator, with_mailboxes, quoted, expect_refused_for_crs,
}

test "a From line that has no header after it has to look like a separator" with scenarios {
  (line, count) = each(
    ("From - Thu Jan 01 00:00:01 2015", 2),
    ("From 1234@xxx Thu Jan 01 00:00:01 +0000 2015", 2),
    ("From bob@example.com", 2),
    ("From -", 2),
    ("From ", 2),
    ("From root", 1),
    ("From here on", 1),
    ("From : a", 1),
  )
  with_mailboxes(entry("", "x\n") + "{line}\nNote: b\n\ny\n", "", () => {
    expect run_command("-o out a").stdout == "{count} read, {count} written, 0 dropped\n"
  })
}

test "any From line starts a message between a blank line and a header" with scenarios {
  field = each("Subject: b", "from: b", "A: b\nMessage-ID: <b>")
  (before, count) = each(("\n", 2), ("\r\n", 2), ("", 1), ("\n ", 1), ("\n>", 1))
  with_mailboxes(
    "\n\n{separator}{field}\n\nx\n{before}From root\nTo: c\n{field}2\n\ny\n",
    "",
    () => {
      expect run_command("-o out a").stdout == "{count} read, {count} written, 0 dropped\n"
    },
  )
}

test "a message after a bare separator isn't dropped with the one before it" with scenarios {
  one = entry("Message-ID: <1>\n", "one\n")
  two = "Message-ID: <2>\n\ntwo\n\n"
  expect_merged(one, "{one}From root\n{two}", "{one}From root Thu Jan  1 00:00:00 1970\n{two}")
}

test "a sentence with a time and a year doesn't cut its message in two" with scenarios {
  unquoted = entry(
    "Message-ID: <1@x>\n",
    "Dear all,\n\nFrom 10:30 on 3 May 2024 we are shut.\nRegards\n",
  ) + entry("Message-ID: <2@x>\n", "Dear Bo,\n\nFrom 11:30 on 4 May 2024 we are open.\nRegards\n")
  with_quotes = unquoted.replace("\nFrom 1", "\n>From 1")
  with_mailboxes(unquoted, with_quotes, () => {
    expect run_command("-o out a") == CommandResult { stdout: "2 read, 2 written, 0 dropped\n" }
    expect read_file("out") == with_quotes
    expect run_command("-o again out b") == CommandResult {
      stdout: "b #1 merged into out #1 (output #1): same Message-ID <1@x>\n"
        + "b #2 merged into out #2 (output #2): same Message-ID <2@x>\n"
        + "4 read, 2 written, 2 dropped\n",
    }
  })
}

test "a weekday or a header keeps a From line from being a sentence" with scenarios {
  expect_report(
    entry("Message-ID: <1@x>\n", "Times:\n\nFrom - to -\n")
      + entry("", "no header\n")
      + "From a@x 3 May 2024 10:30:00\nMessage-ID: <2@x>\n\ntwo\n\n"
      + "From root\nMessage-ID: <3@x>\n\nthree\n\n",
    "",
    "4 read, 4 written, 0 dropped\n",
  )
}

test "a sentence straight after a separator is compared as body" with scenarios {
  (shut, open) = ("From 10:30 on 3 May 2024 we are shut.\nRegards\n", "From now on\nRegards\n")
  expect_merged(
    "{separator}{shut}\n{separator}{open}\n",
    "{separator}>{shut}\n",
    entry("", ">{shut}") + entry("", ">{open}"),
  )
}

table Following | text: Str         | is_field: Bool | ends_paragraph: Bool {
  nothing       | ""                | false          | false
  blank         | "\n"              | false          | true
  blank_crlf    | "\r\n"            | false          | true
  from          | "From here: on\n" | false          | true
  quoted        | ">From here on\n" | false          | false
  words         | "Dear Ann: hi\n"  | false          | false
  indented      | " Note: b\n"      | false          | false
  field         | "Note: b\n"       | true           | false
  spaced        | "Note :\r\n"      | true           | false
  marked        | "\u{feff}A: b\n"  | true           | false
}

test "a line that looks like a separator is body just when it's a sentence" with scenarios {
  (line, has_plain_words) = each(
    ("From 10:30 on 3 May 2024 we are shut.", true),
    ("From 10:30 on Monday 3 May 2024", true),
    ("From 10:30 on mon Fri, 3 May 2024\r", true),
    ("From -\tto", true),
    ("From - Sun\r", false),
    ("From - \r", false),
    ("From bob@example.com", false),
  )
  following = [each(Following.all), each(Following.all)]
  decisive = following.first_where(it => it.is_field or it.ends_paragraph)
  count = if has_plain_words and decisive?.is_field != true { 1 } else { 2 }
  with_mailboxes("{separator}\nx\n\n{line}\n{following.map(it => it.text).join("")}", "", () => {
    expect run_command("-o out a").stdout == "{count} read, {count} written, 0 dropped\n"
  })
}

test "any weekday makes a separator, and a file's first From line needs none" with scenarios {
  day = each("Mon", "Tue", "Wed", "Thu", "Fri", "Sat", "Sun")
  expect_report(
    "{each("", "\n\r\n")}From a@x 3 May 2024 10:30:00\n\nx\n\nFrom - {day}\n\ny\n",
    "",
    "2 read, 2 written, 0 dropped\n",
  )
}

test "a message whose separator ends in CR alone is refused, wherever it is" with scenarios {
  (one, three) = (entry("Message-ID: <1@x>\n", "one\n"), entry("Message-ID: <3@x>\n", "three\n"))
  in_crs = entry("Message-ID: <2@x>\n", "only here\n").replace("\n", "\r")
  expect_refused_for_crs(each(one + in_crs + three, one + in_crs, in_crs + three, in_crs))
}

test "a From line with no header after its CR is refused if it looks like a separator"
    with scenarios {
  line = each(separator.trim(), "From -", "From bob@example.com", "From ")
  rest = each("\r\rx\r", "\r x\n", "\rx\nSubject: b\n\ny\n")
  expect_refused_for_crs("{separator}\none\n{each("", "\n")}{line}{rest}")
}

test "a separator may have white space after a CR" with scenarios {
  (one, ending) = (entry("Subject: a\n", "one\n"), each("\r\r\n", "\r \t\n", "\r \r\n"))
  two = "Subject: b\n\ntwo\n\n"
  expect_merged(
    one.replace("2015\n", "2015{ending}").repeat(2) + "From root{ending}{two}",
    "",
    "{one}From root Thu Jan  1 00:00:00 1970\n{two}",
  )
}

test "lone CRs that end no separator stay in their body" with scenarios {
  in_crs = entry("Subject: b\n", "two\n").replace("\n", "\r")
  (text, has_length) = each(
    ("\nFrom 10:30 on 3 May 2024 we are shut.\rRegards", false),
    ("\nFrom - to -\r\rSubject: b", false),
    ("\nFrom root\rNote: b", false),
    ("From root\rSubject: b", false),
    ("x\r\r{in_crs}", false),
    ("\n{in_crs}", true),
  )
  body = "one\n{text}\n"
  length = if has_length { "Content-Length: {body.size}\n" } else { "" }
  expect_merged(entry(length, body), "", entry("", quoted(body).utf8_lossy()))
}
