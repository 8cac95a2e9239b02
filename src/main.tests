// These tests run the real main on a simulated machine.
import server/scenarios { CommandResult, read_file, run_command, write_file }

const separator = "From ann@example.com Thu Jan  1 00:00:01 2015\n"

// `header` is whole lines, and `body` is as it's stored.
fn entry(header: Str, body: Str) -> Text { "{separator}{header}\n{body}\n" }

fn with_mailboxes(a: Str, b: Str, scene: fn()) {
  scenarios.run(main, autostart: false, () => {
    write_file("a", a)
    write_file("b", b)
    scene()
  })
}

fn expect_merged(a: Str, b: Str, expected: Str) {
  with_mailboxes(a, b, () => {
    expect run_command("-o out a b").exit_code == 0
    expect read_file("out") == expected
    expect read_file("a") == a and read_file("b") == b
  })
}

test "a survivor has its first copy's place and body, and all its copies' flags" with scenarios {
  expect_merged(
    entry("Message-ID: <1>\nStatus: R\nX-Status: D\nX-Keywords: work\n", "first  \n")
      + entry("Subject: no ID\nX-Status: D\n", "hi\n"),
    entry("Message-ID: <2>\n", "hi\n")
      + entry("Content-Transfer-Encoding: base64\nX-Status: AD\n", "aGk=\n")
      + entry("Message-ID: <1>\nX-Status: F\nX-Keywords: home work\n", "second\n"),
    entry("Message-ID: <1>\nStatus: R\nX-Status: F\nX-Keywords: work home\n", "first  \n")
      + entry("Subject: no ID\nX-Status: AD\n", "hi\n")
      + entry("Message-ID: <2>\n", "hi\n"),
  )
}

test "a body keeps its line endings, its blank lines and its quoting" with scenarios {
  mailbox = entry("A: b\r\n", "x \r\n\r\n") + entry("A: b\n", ">{separator}>>From me\n\n\n")
  expect_merged(mailbox, mailbox, mailbox)
}

test "a body that was stored by its length gets quoted" with scenarios {
  expect_merged(
    entry("Content-Length: {separator.size + 1}\n", "\n{separator}"),
    entry("", "\n>{separator}"),
    entry("", "\n>{separator}"),
  )
}

test "a file that was cut short doesn't run into the next one" with scenarios {
  expect_merged("{separator}\ncut sh", entry("", "b\n"), entry("", "cut sh\n") + entry("", "b\n"))
}

test "a separator without a readable date gets the header's" with scenarios {
  date = "Date: Thu, 1 Jan 2015 01:00:01 +0100\n"
  expect_merged("From ann@example.com\n{date}\nhi\n", "", entry(date, "hi\n"))
}

test "empty mailboxes merge into an empty one" with scenarios { expect_merged("", "", "") }

fn refusal(exit_code: u8, message: Str) -> CommandResult {
  CommandResult { exit_code, stderr: "mboxmerge: {message}\n" }
}

test "nothing is written unless every input can be read" with scenarios {
  with_mailboxes(entry("", "hi\n"), "Subject: an .eml file\n\nhi\n", () => {
    expect run_command("-o out a x") == refusal(2, "x: no such file or folder")
    expect run_command("-o out a b") == refusal(2, "b: not an mbox file")
    expect run_command("-o out").exit_code == 2
    expect run_command("a").exit_code == 2
    expect read_file("out") is none
  })
}

test "an output that can't be saved is reported" with scenarios {
  with_mailboxes("", "", () => {
    expect run_command("-o x/out a") == refusal(3, "can't save x/out: no such file or folder")
  })
}
