// Merges that have Gmail's labels, with and without --gmail.
import server/scenarios { CommandResult, read_file, run_command }
import ./helpers { entry, label_warning, local, refusal, separator, takeout, with_mailboxes }

test "with --gmail, a survivor has its copies' labels as flags, and not their fields"
    with scenarios {
  thread = "X-GM-THRID: 17\n"
  a = local(1, "X-Mozilla-Status: 0000\n") + takeout(2, "Trash,Unread,Old", thread)
  b = takeout(1, "Inbox,Opened,Starred,Tax 2024", thread) + local(2, "X-Keywords: work\n")
  merged = entry(
    "Message-ID: <1@x>\nStatus: R\nX-Status: F\nX-Keywords: Inbox Tax_2024\n",
    "text 1\n",
  )
    + "From 17@xxx Fri May  3 10:30:00 2024\n{thread}Message-ID: <2@x>\nX-Keywords: Old work\n"
    + "\ntext 2\n\n"
  with_mailboxes(a, b, () => {
    expect run_command("--gmail -o out a b").exit_code == 0
    expect read_file("out") == merged

    // The stale Trash doesn't come back.
    expect run_command("--gmail -o again out").exit_code == 0
    expect read_file("again") == merged
  })
}

test "labels after a header's end are body, with or without --gmail" with scenarios {
  body = "Dear Ann\nX-Gmail-Labels: Trash\nBye\n\nmore\n"
  with_mailboxes("{separator}Subject: a\n{body}\n", entry("", body), () => {
    expect run_command("{each("", "--gmail ")}-o out a b").exit_code == 0
    expect read_file("out") == entry("Subject: a\n", body)
  })
}

fn expect_gmail_report(a: Str, b: Str, lines: [Str]) {
  with_mailboxes(a, b, () => {
    expect run_command("--gmail -o out a b") == CommandResult { stdout: lines.join("\n") + "\n" }

    // The counts are those of the merged file.
    expect run_command("--gmail -o again out").stdout.lines().filter(is_count)
      == lines.filter(is_count)
  })
}

fn is_count(line: Str) -> Bool { line.starts_with("keyword ") or line.starts_with("flags: ") }

test "with --gmail, the report counts the survivors' keywords and flags" with scenarios {
  b = takeout(1, "Inbox,Opened,Starred,Tax 2024", "X-GM-THRID: 17\n") + takeout(2, "Inbox")
  expect_gmail_report(local(1, "X-Mozilla-Status: 0000\n"), b.replace("\n", "\r\n"), [
    "b #1 merged into a #1 (output #1): same Message-ID <1@x>",
    "keyword Inbox: 2",
    "keyword Tax_2024: 1",
    "flags: 2 seen, 1 flagged, 0 draft, 0 deleted",
    "3 read, 2 written, 1 dropped",
  ])
}

test "the line of flags is printed even for no messages" with scenarios {
  expect_gmail_report("", "", [
    "flags: 0 seen, 0 flagged, 0 draft, 0 deleted",
    "0 read, 0 written, 0 dropped",
  ])
}

test "flags and keywords are counted whatever their source" with scenarios {
  a = takeout(1, "Opened,Unread")
    + local(2, "x-gmail-labels:\n")
    + takeout(3, "Unread,Drafts", "Status: R\n")
    + takeout(4, "Unread,Draft,starred")
    + takeout(5, "Unread,Old", "X-Gmail-Labels: Starred,Trash,Old,Older\n")
    + local(6, "X-Keywords: Old\n")
  expect_gmail_report(a, "", [
    "keyword Old: 2",
    "keyword Older: 1",
    "keyword starred: 1",
    "flags: 2 seen, 0 flagged, 2 draft, 0 deleted",
    "6 read, 6 written, 0 dropped",
  ])
}

test "Thunderbird's marks and keywords are counted too" with scenarios {
  a = local(1, "X-Mozilla-Status: 1009\nX-Mozilla-Keys: $label1 work   \n")
    + local(2, "X-Mozilla-Status: 0008\nX-Mozilla-Status: 0004\n")
    + local(3, "X-Mozilla-Status: 000x\nX-Status: DT\n")
  expect_gmail_report(a, local(1, "X-Status: D\nX-Keywords: work,home\n"), [
    "b #1 merged into a #1 (output #1): same Message-ID <1@x>",
    "keyword $Forwarded: 1",
    "keyword $label1: 1",
    "keyword home: 1",
    "keyword work: 1",
    "flags: 1 seen, 1 flagged, 1 draft, 2 deleted",
    "4 read, 3 written, 1 dropped",
  ])
}

test "Trash deletes a message only if all its copies are deleted" with scenarios {
  a = takeout(1, "Trash")
    + takeout(2, "Trash")
    + takeout(3, "Spam", "X-Status: FD\n")
    + takeout(4, "Trash", "X-Mozilla-Status: 0001\n")
    + takeout(5, "Inbox", "X-Mozilla-Status: 0009\n")
    + takeout(6, "Trash,Unread")
  expect_gmail_report(a, local(1, "X-Status: D\n") + local(2), [
    "b #1 merged into a #1 (output #1): same Message-ID <1@x>",
    "b #2 merged into a #2 (output #2): same Message-ID <2@x>",
    "keyword Inbox: 1",
    "keyword Spam: 1",
    "flags: 5 seen, 1 flagged, 0 draft, 3 deleted",
    "8 read, 6 written, 2 dropped",
  ])
}

test "quoted, folded and encoded labels are listed in byte order" with scenarios {
  quotes = `"Smith, J","say ""hi""",5" disks`
  a = takeout(1, "Tax 2024,Tax_2024, 50% ,,{quotes},Work/Old,Category\n Personal")
    + takeout(2, "=?UTF-8?Q?=C3=89t=C3=A9,Starred,Tax_2024,a=0Ab?=")
    + takeout(3, `Unread,=?UTF-8?B?w4l0w6k=?=,"open,zoo`)
  expect_gmail_report(a, "", [
    `keyword "open: 1`,
    `keyword 5"_disks: 1`,
    "keyword 50%25: 1",
    "keyword Category_Personal: 1",
    "keyword Smith%2C_J: 1",
    "keyword Tax%5F2024: 1",
    "keyword Tax_2024: 2",
    "keyword Work/Old: 1",
    "keyword a%0Ab: 1",
    `keyword say_"hi": 1`,
    "keyword zoo: 1",
    "keyword Été: 2",
    "flags: 2 seen, 1 flagged, 0 draft, 0 deleted",
    "3 read, 3 written, 0 dropped",
  ])
}

test "labels don't decide what collapses, and an attached message's aren't read" with scenarios {
  attached = "X-Gmail-Labels: Starred,Trash,Inner\nSubject: fwd\n\nhi\n"
  a = entry("X-Keywords: work\n", "note\n")
    + entry("Content-Type: message/rfc822\nMessage-ID: <1@x>\n", attached)
  b = entry("X-Gmail-Labels: Unread,work,Work\n", "note\n") + takeout(1, "Unread,work")
  expect_gmail_report(a, b, [
    "b #1 merged into a #1 (output #1): same body",
    "b #2 merged into a #2 (output #2): same Message-ID <1@x>, different body",
    "keyword Work: 1",
    "keyword work: 2",
    "flags: 0 seen, 0 flagged, 0 draft, 0 deleted",
    "4 read, 2 written, 2 dropped (1 with a different body)",
  ])
}

test "a keyword can't put control characters in the report" with scenarios {
  expect_gmail_report(takeout(1, "a\u{1b}[2J\u{9b}2J"), "", [
    "keyword a%1B[2J\u{fffd}2J: 1",
    "flags: 1 seen, 0 flagged, 0 draft, 0 deleted",
    "1 read, 1 written, 0 dropped",
  ])
}

test "without --gmail, labels are an ordinary field, and the copies with one are counted"
    with scenarios {
  labels = each("X-Gmail-Labels: Trash\n", "x-gmail-labels :\n", "X-Gmail-Labels: a\n".repeat(2))
  a = local(1, "X-Mozilla-Status: 0000\n") + entry("", labels)
  with_mailboxes(a, takeout(1, "Inbox,Opened,Starred,Tax 2024") + local(2, labels), () => {
    expect run_command("-o out a b") == CommandResult {
      stdout: "b #1 merged into a #1 (output #1): same Message-ID <1@x>\n"
        + "4 read, 3 written, 1 dropped\n",
      stderr: label_warning(2),
    }

    expect read_file("out") == local(1) + entry("", labels) + local(2, labels)
  })
}

test "a merge that fails doesn't warn of labels" with scenarios {
  with_mailboxes(takeout(1, "Inbox"), "", () => {
    expect run_command("-o out a x") == refusal(2, "x: no such file or folder")
    expect run_command("-o x/out a") == refusal(3, "can't save x/out: no such file or folder")
  })
}
