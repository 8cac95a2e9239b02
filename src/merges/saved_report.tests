// Saving the report with --report, and the files that it mustn't replace.
import file_details
import sim
import server/scenarios {
  CommandResult, check_all_or_nothing, check_concurrent, main_host, read_file, run_command,
  write_file,
}
import /src/main { with_files }
import ./helpers {
  entry, label_warning, local, refusal, report_lost, separator, takeout, with_mailboxes,
}

// The second mailbox has a copy of each of the first one's messages, and one more.
fn with_overlap(scene: fn()) {
  with_mailboxes(
    entry("Message-ID: <1@x>\n", "one\n") + entry("Subject: note\n", "no id\n"),
    entry("Subject: note\n", "no id  \n")
      + entry("Message-ID: <2@x>\n", "two\n")
      + entry("Status: R\nMessage-ID: <1@x>\n", "one\n"),
    scene,
  )
}

const overlap_report = "b #1 merged into a #2 (output #2): same body\n"
  + "b #3 merged into a #1 (output #1): same Message-ID <1@x>\n"
  + "5 read, 3 written, 2 dropped\n"

test "--report saves what the same merge prints without it" with scenarios {
  with_overlap(() => {
    expect run_command("--report r -o out a b")
      == CommandResult { stdout: "5 read, 3 written, 2 dropped\n" }
    expect run_command("-o out2 a b") == CommandResult { stdout: overlap_report }
    expect read_file("r") == overlap_report
    expect read_file("out") == read_file("out2")
  })
}

test "with --report, the only copies shown are those with a different body" with scenarios {
  with_overlap(() => {
    write_file(
      "c",
      entry("Message-ID: <2@x>\n", "two, with a footer\n")
        + entry("Message-ID: <1@x>\n", "one\n")
        + entry("Message-ID: <1@x>\n", "on\n"),
    )

    expect run_command("--report r -o out a b").exit_code == 0
    expect run_command("--force --report r -o out a b c") == CommandResult {
      stdout: "c #1 merged into b #2 (output #3): same Message-ID <2@x>, different body\n"
        + "c #3 merged into a #1 (output #1): same Message-ID <1@x>, different body\n"
        + "8 read, 3 written, 5 dropped (2 with a different body)\n",
    }

    expect read_file("r") == run_command("-o out2 a b c").stdout
  })
}

test "with --report, the counts of keywords and flags are still shown" with scenarios {
  a = local(1, "X-Keywords: work\n") + local(2)
  b = takeout(1, "Inbox,Starred") + takeout(2, "Inbox,Unread,Trash").replace("text 2", "text 2!")
  shown = "b #2 merged into a #2 (output #2): same Message-ID <2@x>, different body\n"
    + "keyword Inbox: 2\nkeyword work: 1\nflags: 1 seen, 1 flagged, 0 draft, 0 deleted\n"
    + "4 read, 2 written, 2 dropped (1 with a different body)\n"
  with_mailboxes(a, b, () => {
    expect run_command("--gmail --report r -o out a b") == CommandResult { stdout: shown }
    expect read_file("r") == "b #1 merged into a #1 (output #1): same Message-ID <1@x>\n{shown}"
  })
}

test "only --force replaces a report" with scenarios {
  with_overlap(() => {
    write_file("r", "old")
    expect run_command("--report r -o out a b")
      == refusal(2, "r: already exists (--force replaces it)")
    expect read_file("r") == "old" and read_file("out") is none
    expect run_command("--force --report r -o out a b").exit_code == 0
    expect read_file("r") == overlap_report
  })
}

test "a report never replaces an input or the merged file" with scenarios {
  (x, y) = (entry("", "x\n"), entry("", "y\n"))
  (option, had) = each(("", none), ("--force ", none), ("--force ", some("old")))
  (name, why) = each(
    ("a", "is one of the inputs"),
    ("./b", "is one of the inputs"),
    ("out", "is also the merged file"),
    ("./out", "is also the merged file"),
  )
  with_mailboxes(x, y, () => {
    if had is some(contents) { write_file("out", contents) }
    expect run_command("{option}--report {name} -o out a b") == refusal(2, "{name}: {why}")
    expect read_file("a") == x and read_file("b") == y and read_file("out") == had
  })
}

test "a mailbox that's named in the report's place isn't replaced" with scenarios {
  two = entry("Message-ID: <2@x>\n", "two\n")
  a = entry("Message-ID: <1@x>\n", "one\n") + two
  with_mailboxes(a, two, () => {
    expect run_command("--force -o out --report a b") == refusal(2, "a: looks like a mailbox")
    expect run_command("-o out --report a b")
      == refusal(2, "a: already exists (--force replaces it)")
    expect run_command("-o out a b") == CommandResult {
      stdout: "b #1 merged into a #2 (output #2): same Message-ID <2@x>\n"
        + "3 read, 2 written, 1 dropped\n",
    }
  })
}

table Opening | text: Str {
  lf          | "\n"
  cr          | "\r"
  space       | " "
  tab         | "\t"
  from        | "From "
  field       | "From: ann"
  word        | "word"
  message     | "From ann@example.com Thu Jan  1 00:00:01 2015\n\nhi\n"
}

test "a report replaces any file but one that starts like a mailbox or can be merged" (
  pieces: List<Opening>,
) with scenarios {
  // The longer start puts the end of the first chunk that's read inside "From ".
  had = "\n".repeat(each(0, 4094)) + pieces.map(it => it.text).join("")
  in_lfs = had.replace("\r", "\n")
  first_line = in_lfs.lines().first_where(line => not line.is_blank()) else ""
  with_files([("a", ""), ("r", had), ("in_lfs", in_lfs)], () => {
    has_mail = run_command("-o own in_lfs").exit_code == 0 and read_file("own") != ""
    result = run_command("--force --report r -o out a")
    if has_mail or first_line.starts_with("From ") {
      expect result == refusal(2, "r: looks like a mailbox")
      expect read_file("r") == had and read_file("out") is none
    } else {
      expect result.exit_code == 0 and read_file("r") == "0 read, 0 written, 0 dropped\n"
    }
  })
}

test "a report doesn't replace a file that can't be read" with scenarios {
  with_files([("a", ""), ("r", "old")], () => {
    main_host().edit_disk(disk => {
      with Fs, Disk, FileInfo, FileControl = edit disk { file_details.chmod("r", 0o200) }
    })

    expect run_command("--force --report r -o out a")
      == refusal(2, "r: can't be read, and may be a mailbox")
    expect read_file("r") == "old" and read_file("out") is none
  })
}

test "a merge that fails leaves the report as it was, or absent" with scenarios {
  had = each(none, some("old"))
  with_mailboxes(takeout(1, "Inbox"), "Not mail.\n", () => {
    if had is some(contents) { write_file("r", contents) }
    expect run_command("--force --report r -o out a b") == refusal(2, "b: not an mbox file")
    expect run_command("--force --report r -o b b") == refusal(2, "b: is one of the inputs")
    expect run_command("--force --report r -o x/out a")
      == refusal(3, "can't save x/out: no such file or folder")
    expect read_file("r") == had and read_file("out") is none
  })
}

test "if the report can't be saved, the merged file stays and nothing is printed" with scenarios {
  (name, reason) = each(
    ("nowhere/r", "no such file or folder"),
    ("a/r", "it isn't a folder"),
    ("out/r", "it isn't a folder"),
  )
  with_overlap(() => {
    expect run_command("--report {name} -o out a b") == report_lost(reason)
    expect run_command("-o out2 a b").exit_code == 0
    expect read_file("out") == read_file("out2")
  })
}

test "the warning about labels isn't saved with the report" with scenarios {
  totals = "2 read, 2 written, 0 dropped\n"
  with_mailboxes(takeout(1, "Inbox,Starred") + takeout(2, "Inbox,Unread,Trash"), "", () => {
    expect run_command("--report r -o out a")
      == CommandResult { stdout: totals, stderr: label_warning(2) }
    expect read_file("r") == totals
  })
}

// Runs a merge, and creates "r" as a mailbox just before its nth file operation. Returns the exit
// code, or none if the report had been saved by then.
fn exit_code_if_report_appears(operation: Int, option: Str, why: Str) -> Int? {
  var exit_code: Int? = none
  with_overlap(() => {
    (result, has_appeared) = sim.pause_at_file_operation(
      operation,
      1m,
      () => run_command("{option}--report r -o out a b"),
      _ => {
        is_free = read_file("r") is none
        if is_free { write_file("r", separator) }
        is_free
      },
    )

    if has_appeared != true { return }
    exit_code = result.exit_code
    if result.exit_code == 0 { return }

    expect result == if read_file("out") is none { refusal(2, why) } else { report_lost(why) }
    expect read_file("r") == separator
  })

  exit_code
}

test "a file that takes the report's name is kept, until the last moment" with scenarios {
  (option, why) =
    each(("", "r: already exists (--force replaces it)"), ("--force ", "r: looks like a mailbox"))
  var codes = List<Int>()
  while exit_code_if_report_appears(codes.size + 1, option, why) is some(code) { codes.push(code) }

  // The last moment is the three operations that finish the report's save (see NOTES.md).
  expect codes.count(code => code == 0) == 3

  // Up to the merged file's own last moment, nothing is saved.
  expect codes.count(code => code == 2) > codes.count(code => code == 101)
  codes.dedup()
  expect codes == [2, 101, 0]
}

test "whatever fails, a report is whole and is only saved after its merge" with scenarios {
  had = each(none, some("old"))
  with_overlap(() => {
    expect run_command("-o whole a b").exit_code == 0
    if had is some(contents) { write_file("r", contents) }
    result = simulate(() => run_command("--force --report r -o out a b"))
    is_merged = read_file("out") == read_file("whole")
    expect is_merged or read_file("out") is none
    expect read_file("r") == had or (is_merged and read_file("r") == overlap_report)
    if result.exit_code == 0 { expect read_file("r") == overlap_report }
  })
}

test "whatever fails, each of the two files is the old one or the whole new one" with scenarios {
  with_overlap(() => {
    if each(false, true) { write_file("r", "old") }
    check_all_or_nothing("--force --report r -o out a b", ignored_files: [each("r", "out")])
  })
}

test "two merges with one report act as if one ran after the other" with scenarios {
  with_overlap(() => {
    check_concurrent("--force --report r -o out a b", "--force --report r -o out2 b a")
  })
}
