// Saving the merged file, and keeping the inputs safe from either save.
import file_details
import io
import sim
import server/scenarios {
  CommandResult, check_all_or_nothing, check_concurrent, main_host, read_file, run_command,
  write_file,
}
import /src/main { with_files }
import ./helpers { entry, local, refusal, report_lost, with_mailboxes }

test "an output that can't be saved is reported" with scenarios {
  with_mailboxes("", "", () => {
    expect run_command("-o x/out a") == refusal(3, "can't save x/out: no such file or folder")
  })
}

test "only --force replaces a file, and never an input" with scenarios {
  (x, y) = (entry("", "x\n"), entry("", "y\n"))
  with_mailboxes(x, y, () => {
    expect run_command("-o b a") == refusal(2, "b: already exists (--force replaces it)")
    for inputs in ["b a", "a ./b", "a a a b"] {
      expect run_command("--force -o b {inputs}") == refusal(2, "b: is one of the inputs")
    }

    expect read_file("b") == y
    expect run_command("--force -o b a").exit_code == 0
    expect read_file("b") == x
  })
}

test "an input isn't replaced under another spelling of its name" with scenarios {
  with_mailboxes(local(1), local(2), () => {
    expect run_command("--force -o ./a b a") == refusal(2, "./a: is one of the inputs")
    expect read_file("a") == local(1)
  })
}

const leftover = ".out.19f79b1921bbcfff.saving~"

fn would_remove(input: Str, output: Str, hidden: Str) -> CommandResult {
  refusal(2, "{input}: saving {output} would remove {hidden} (rename it first)")
}

test "what a killed merge left behind isn't removed if it's an input" with scenarios {
  (one, two) = (entry("Message-ID: <1@x>\n", "one\n"), entry("Message-ID: <2@x>\n", "two\n"))
  with_files([(leftover, one), ("b", two)], () => {
    expect run_command("-o out {leftover} b") == would_remove(leftover, "out", leftover)
    expect read_file(leftover) == one and read_file("out") is none

    expect run_command("-o other {leftover} b")
      == CommandResult { stdout: "2 read, 2 written, 0 dropped\n" }
    expect read_file(leftover) == one

    expect run_command("-o out b").exit_code == 0
    expect read_file(leftover) is none
  })
}

// "link" leads to a file that's yet to be made. `taken` is any more files.
fn with_folder(taken: [(Text, Text)], scene: fn()) {
  with_files([("a", ""), ("Mail/a", "")], () => {
    for (name, contents) in taken { write_file(name, contents) }
    make_link(:symbolic, "Mail/target", "link")
    scene()
  })
}

// Kills a merge into `output` as soon as it has made a file, and returns that file's path.
fn left_by_kill(output: Str, taken: [(Text, Text)]) -> Text {
  var left: Text? = none, operation = 0
  with_folder(taken, () => {
    before = main_host().edit_disk(disk => disk.files.keys())
    while left is none {
      operation += 1
      (_, killed) = sim.pause_at_file_operation(
        operation,
        1m,
        () => run_command("--force -o {output} a"),
        caller => sim.kill(caller),
      )

      expect killed is not none
      paths = main_host().edit_disk(disk => disk.files.keys())
      left = paths.first_where(path => not before.has(path))
    }
  })

  left else panic("the loop has ended")
}

type Link = symbolic | hard

fn make_link(kind: Link, target: Str, at: Str) {
  main_host().edit_disk(disk => {
    with Fs, Disk, FileInfo, FileControl = edit disk {
      top = io.Folder.open_to_edit(".")
      match kind {
        :symbolic => file_details.make_symlink_below(top, at, target)
        :hard => file_details.make_hard_link_in(top, target, at)
      }
    }
  })
}

test "no run removes an input, whatever a save's hidden file is called or linked to"
    with scenarios {
  name = each("out", "Mail/Out.MBOX", "link", "a{"é".repeat(120)}", "x".repeat(255))
  saves = each("-o {name}", "-o merged --report {name}")
  (link, is_second) = (each(none, some(Link.symbolic), some(Link.hard)), each(false, true))
  mail = entry("", "only here\n")

  // If a folder has its hidden file's usual name, a save takes another.
  var taken = List<(Text, Text)>()
  if is_second { taken.push(("{left_by_kill(name, [])}/a", "")) }
  hidden = left_by_kill(name, taken)
  with_folder(taken, () => {
    write_file(hidden, mail)
    if link is some(kind) { make_link(kind, hidden, "alias") }
    input = if link is none { hidden } else { "alias" }
    expect run_command("--force {saves} a {input}")
      == would_remove(input, name, hidden.trim_prefix("Mail/"))
    expect read_file(hidden) == mail and read_file("merged") is none

    expect run_command("-o other a {input}").exit_code == 0 and read_file("other") == mail
    expect run_command("--force {saves} a").exit_code == 0 and read_file(hidden) is none
  })
}

test "an input that only looks like a save's hidden file is merged" with scenarios {
  input =
    each(".out.0000000000000000.saving~", "old/{leftover}", leftover.replace(".sav", "-2.sav"))
  with_files([(input, entry("", "x\n"))], () => {
    expect run_command("-o out {input}").exit_code == 0
    expect read_file(input) == entry("", "x\n")
  })
}

test "the report's save doesn't remove the merged file" with scenarios {
  mail = entry("", "x\n")
  with_mailboxes(mail, "", () => {
    expect run_command("--report out -o {leftover} a")
      == report_lost("saving out would remove {leftover} (rename it first)")
    expect read_file(leftover) == mail and read_file("out") is none
  })
}

test "a file that appears while the inputs are read isn't replaced" with scenarios {
  with_mailboxes(entry("", "x\n"), entry("", "y\n"), () => {
    (result, _) = sim.pause_at_file_operation(
      each(1..=10),
      1m,
      () => run_command("-o out a b"),
      _ => write_file("out", "new"),
    )

    expect result == refusal(2, "out: already exists (--force replaces it)")
    expect read_file("out") == "new"
  })
}

test "whatever fails, the output is the old one or the whole new one" with scenarios {
  with_mailboxes(entry("", "x\n") + entry("", "y\n"), entry("Status: R\n", "x\n"), () => {
    if each(false, true) { write_file("out", entry("", "old\n")) }
    check_all_or_nothing("--force -o out a b")
  })
}

test "two merges into one file act as if one ran after the other" with scenarios {
  with_mailboxes(entry("", "x\n"), entry("", "y\n"), () => {
    check_concurrent("--force -o out a b", "--force -o out b a")
  })
}

test "a mailbox that changes during the merge is never mixed with its old self" with scenarios {
  (x, y, z) = (entry("", "x\n"), entry("", "y\n"), entry("", "z\n"))
  (rewritten, merged) =
    each((x + y + z, x + y + z), (x + x + z, x + z), (x + x + y + z, x + y + z), (z, z))
  with_mailboxes(x + x + y, "", () => {
    (operation, inputs) = (each(1..=40), each("a", "b a"))
    (result, change) = sim.pause_at_file_operation(
      operation,
      1m,
      () => run_command("-o out {inputs}"),
      _ => write_file("a", rewritten),
    )

    if operation == 40 { expect change is none }  // So no operation was left out.
    if result.exit_code == 0 {
      expect read_file("out") == x + y or read_file("out") == merged
    } else {
      expect result == refusal(2, "a: changed during the merge")
      expect read_file("out") is none
    }
  })
}
