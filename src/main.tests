// These tests run the real main on a simulated machine. Those in merges/ do too, a subject to a
// file.
import extra/mbox
import server/scenarios { CommandResult, read_file, run_command, write_file }
import ./merges/helpers { entry, expect_merged, refusal, separator, with_mailboxes }

// Each file is a name and its contents.
pub fn with_files(files: [(Text, Text)], scene: fn()) {
  scenarios.run(main, autostart: false, () => {
    for (name, contents) in files { write_file(name, contents) }
    scene()
  })
}

test "a survivor has its first copy's place and body, and all its copies' flags" with scenarios {
  expect_merged(
    entry("Message-ID: <1>\nStatus: R\nX-Status: D\nX-Keywords: work\n", "first  \n")
      + entry("Subject: no ID\nX-Status: D\n", "hi\n"),
    entry("Message-ID: <2>\n", "hi\n")
      + entry("Content-Transfer-Encoding: base64\nX-Status: AD\n", "aGk=\n")
      + entry("Message-ID: <1>\nX-Status: F\nX-Keywords: home work\n", "second\n"),
    entry("Message-ID: <1>\nStatus: R\nX-Status: F\nX-Keywords: work home\n", "first  \n")
      + entry("Subject: no ID\nX-Status: AD\n", "hi\n")
      + entry("Message-ID: <2>\n", "hi\n"),
  )
}

test "a body keeps its line endings, its blank lines and its quoting" with scenarios {
  mailbox = entry("A: b\r\n", "x \r\n\r\n") + entry("A: b\n", ">{separator}>>From me\n\n\n")
  expect_merged(mailbox, mailbox, mailbox)
}

test "a file that was cut short doesn't run into the next one" with scenarios {
  expect_merged("{separator}\ncut sh", entry("", "b\n"), entry("", "cut sh\n") + entry("", "b\n"))
}

test "a separator keeps its own date if it's readable, or else gets the header's" with scenarios {
  date = "Date: Mon, 2 Feb 2009 01:00:00 +0100\n"
  (stamp, header, expected) = each(
    (" Thu Jan  1 00:00:01 2015", date, "Thu Jan  1 00:00:01 2015"),
    (" Thu Jan  1 00:00:01 +0200 2015", date, "Wed Dec 31 22:00:01 2014"),
    (" Thu Jan  1 00:00:00 1970", date, "Thu Jan  1 00:00:00 1970"),
    ("", date, "Mon Feb  2 00:00:00 2009"),
    ("", "Date: last week\n", "Thu Jan  1 00:00:00 1970"),
    ("", "", "Thu Jan  1 00:00:00 1970"),
  )

  // The later copy's sender and dates don't count, even where the first has none.
  expect_merged(
    "From bob@example.com{stamp}\n{header}\nhi\n",
    entry("Date: Tue, 3 Mar 2020 00:00:00 +0000\n", "hi\n"),
    "From bob@example.com {expected}\n{header}\nhi\n\n",
  )
}

test "a folder's internal data is merged like any other message" with scenarios {
  header = "From: Mail System Internal Data <MAILER-DAEMON@example.com>\n"
    + "Subject: DON'T DELETE THIS MESSAGE -- FOLDER INTERNAL DATA\n"
    + "Message-ID: <1420070401@example.com>\nX-IMAP: 1420070401 0000000002\nStatus: RO\n"
  folder_data = entry(header, "This text is part of the internal format of your mail folder.\n")
  expect mbox.parse(folder_data)[0].is_folder_data()

  (x, y) = (entry("", "x\n"), entry("", "y\n"))
  with_mailboxes(folder_data + x, folder_data + y, () => {
    expect run_command("-o out a b") == CommandResult {
      stdout: "b #1 merged into a #1 (output #1): same Message-ID <1420070401@example.com>\n"
        + "4 read, 3 written, 1 dropped\n",
    }

    expect read_file("out") == folder_data + x + y
  })
}

test "a message with no header, no body or neither is still a message" with scenarios {
  with_mailboxes(separator + entry("", "x\n"), separator + "Message-ID: <1>\n" + separator, () => {
    expect run_command("-o out a b") == CommandResult {
      stdout: "b #2 merged into a #1 (output #1): same body\n4 read, 3 written, 1 dropped\n",
    }

    expect read_file("out") == entry("", "") + entry("", "x\n") + entry("Message-ID: <1>\n", "")
  })
}

test "empty mailboxes merge into an empty one" with scenarios { expect_merged("", "", "") }

test "nothing is written unless every input can be read" with scenarios {
  with_mailboxes(entry("", "hi\n"), "Subject: an .eml file\n\nhi\n", () => {
    expect run_command("-o out a x") == refusal(2, "x: no such file or folder")
    expect run_command("-o out a b") == refusal(2, "b: not an mbox file")
    expect run_command("-o out a a a b") == refusal(2, "b: not an mbox file")
    expect run_command("-o out").exit_code == 2
    expect run_command("a").exit_code == 2
    expect read_file("out") is none
  })
}

test "every input is merged, in the order named, even past an empty one" with scenarios {
  (x, y, z) = (entry("", "x\n"), entry("", "y\n"), entry("", "z\n"))
  with_files([("a", z + entry("Status: R\n", "y\n")), ("b", x), ("c", ""), ("d", y + x)], () => {
    expect run_command("-o out b c d a b") == CommandResult {
      stdout: "d #2 merged into b #1 (output #1): same body\n"
        + "a #2 merged into d #1 (output #2): same body\n"
        + "b #1 merged into b #1 (output #1): same body\n"
        + "6 read, 3 written, 3 dropped\n",
    }

    expect read_file("out") == x + entry("Status: R\n", "y\n") + z
  })
}

test "a file's name can't pass for a log's record or another line in an error" with scenarios {
  with_files([], () => {
    expect run_command("-o out '\{\"a\nb'") == refusal(2, `\x7b"a\x0ab: no such file or folder`)
  })
}
