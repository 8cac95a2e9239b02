// Bodies that are stored by their Content-Length, and the warning that one may hide a message.
import server/scenarios { CommandResult, read_file, run_command }
import /src/main { with_files }
import ./helpers {
  entry, expect_merged, expect_report, label_warning, length_warning, local, refusal, separator,
  takeout, with_mailboxes,
}

test "a Content-Length that doesn't end at a separator takes in no other message" with scenarios {
  (x, y) = (entry("", "x\n"), entry("", "y\n"))
  expect_merged(entry("Content-Length: {each(0, 1, 20, 999)}\n", "x\n") + y, "", x + y)
}

test "a body that was stored by its length gets quoted" with scenarios {
  expect_merged(
    entry("Content-Length: {separator.size + 1}\n", "\n{separator}"),
    entry("", "\n>{separator}"),
    entry("", "\n>{separator}"),
  )
}

test "a copy whose Content-Length takes in a message is reported as different" with scenarios {
  body = "hi\n\n{separator}Message-ID: <2@x>\n\nonly here\n"
  expect_report(
    entry("Message-ID: <1@x>\n", "hi\n"),
    entry("Message-ID: <1@x>\nContent-Length: {body.size}\n", body)
      + entry("Message-ID: <3@x>\n", "three\n"),
    "b #1 merged into a #1 (output #1): same Message-ID <1@x>, different body\n"
      + "3 read, 2 written, 1 dropped (1 with a different body)\n",
    stderr: length_warning("b #1"),
  )
}

test "a Content-Length that happens to end at a later message is warned of" with scenarios {
  body = "one\n\n{separator}Message-ID: <2@x>\n\ntwo\n"
  three = entry("Message-ID: <3@x>\n", "three\n")
  with_mailboxes(
    entry("Message-ID: <1@x>\nContent-Length: {body.size}\n", body) + three,
    "",
    () => {
      expect run_command("-o out a") == CommandResult {
        stdout: "2 read, 2 written, 0 dropped\n",
        stderr: length_warning("a #1"),
      }

      expect read_file("out") == entry("Message-ID: <1@x>\n", body.replace("From", ">From")) + three
    },
  )
}

test "a message in CRs that a length takes in is warned of, and isn't refused" with scenarios {
  body = "one\n\n" + "{separator}Message-ID: <2@x>\n\ntwo\n".replace("\n", "\r") + "\n"
  expect_report(
    local(3) + entry("Message-ID: <1@x>\nContent-Length: {body.size}\n", body),
    "",
    "2 read, 2 written, 0 dropped\n",
    stderr: length_warning("a #2"),
  )
}

test "a length is warned of just if it takes in a From line between a blank one and a header"
    with scenarios {
  (before, follows_blank) = each(("", true), ("x\n\n", true), ("x\r\n\r\n", true), ("x\n", false))
  (line, is_from) = each(
    (separator, true),
    ("From root\n", true),
    ("From here on\r\n", true),
    ("From -\r", true),
    (">{separator}", false),
  )
  (after, is_header) = each(
    ("Message-ID: <2>\n", true),
    ("To: a\nfrom: b\n", true),
    ("Subject: b\n", true),
    ("Note: b\n", false),
    ("\nSubject: b\n", false),
  )
  ending = if line.ends_with("\r") { "\r" } else { "\n" }
  body = "{before}{line}{after.replace("\n", ending)}{ending}y\n"
  with_mailboxes(entry("Content-Length: {body.size}\n", body), "", () => {
    expect run_command("-o out a") == CommandResult {
      stdout: "1 read, 1 written, 0 dropped\n",
      stderr: if follows_blank and is_from and is_header { length_warning("a #1") } else { "" },
    }
  })
}

test "lengths are warned of in order, before labels, and only once the merge is saved"
    with scenarios {
  body = "hi\n\n{local(2)}{local(3)}"
  hiding = entry("Message-ID: <1@x>\nContent-Length: {body.size}\n", body)
  files: List<(Text, Text)> = [("a", takeout(4, "Inbox") + hiding), ("b\n", hiding + hiding)]
  with_files(files, () => {
    stdout = "b\u{fffd} #1 merged into a #2 (output #2): same Message-ID <1@x>\n"
      + "b\u{fffd} #2 merged into a #2 (output #2): same Message-ID <1@x>\n"
      + "4 read, 2 written, 2 dropped\n"
    lengths =
      length_warning("a #2") + length_warning("b\u{fffd} #1") + length_warning("b\u{fffd} #2")
    expect run_command("-o out a 'b\n'")
      == CommandResult { stdout, stderr: lengths + label_warning(1) }
    expect run_command("--gmail -o gmail a 'b\n'").stderr == lengths
    expect run_command("--report r -o again a 'b\n'").stderr == lengths + label_warning(1)
    expect read_file("r") == stdout
    expect run_command("-o x/out a") == refusal(3, "can't save x/out: no such file or folder")
  })
}
