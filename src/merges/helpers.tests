// What the tests of whole merges share: sample messages, runs, and the lines that a run prints.
import server/scenarios { CommandResult, read_file, run_command }
import /src/main { with_files }

pub const separator = "From ann@example.com Thu Jan  1 00:00:01 2015\n"

// `header` is whole lines, and `body` is as it's stored.
pub fn entry(header: Str, body: Str) -> Text { "{separator}{header}\n{body}\n" }

// A numbered message, as a mail program stores it. `header` is any more whole lines.
pub fn local(number: Int, header: Str = "") -> Text {
  entry("{header}Message-ID: <{number}@x>\n", "text {number}\n")
}

// The same message as a Takeout has it.
pub fn takeout(number: Int, labels: Str, header: Str = "") -> Text {
  "From 17@xxx Fri May 03 10:30:00 +0000 2024\nX-Gmail-Labels: {labels}\n{header}"
    + "Message-ID: <{number}@x>\n\ntext {number}\n\n"
}

pub fn with_mailboxes(a: Str, b: Str, scene: fn()) { with_files([("a", a), ("b", b)], scene) }

pub fn expect_merged(a: Str, b: Str, expected: Str) {
  with_mailboxes(a, b, () => {
    expect run_command("-o out a b").exit_code == 0
    expect read_file("out") == expected
    expect read_file("a") == a and read_file("b") == b
  })
}

pub fn expect_report(a: Str, b: Str, expected: Str, stderr: Str = "") {
  with_mailboxes(a, b, () => {
    expect run_command("-o out a b") == CommandResult { stdout: expected, stderr }
  })
}

pub fn refusal(exit_code: u8, message: Str) -> CommandResult {
  CommandResult { exit_code, stderr: "mboxmerge: {message}\n" }
}

pub fn report_lost(reason: Str) -> CommandResult {
  refusal(101, "the merge is saved, but not all its report: {reason}")
}

pub fn length_warning(place: Str) -> Text {
  "mboxmerge: {place}: its Content-Length may hide another message\n"
}

pub fn label_warning(count: Int) -> Text {
  "mboxmerge: Gmail labels on {count} of the messages were not merged (--gmail merges them)\n"
}

pub fn expect_refused_for_crs(mailbox: Str) {
  with_mailboxes(mailbox, "", () => {
    expect run_command("-o out a") == refusal(2, "a: has messages whose lines end in CR alone")
    expect read_file("out") is none
  })
}

// Quotes as mboxrd does, without the library's help.
pub fn quoted(body: [u8]) -> List<u8> {
  body.split('\n')
    .map(line => {
      text = line[line.skip(0, ">")..]
      concat([if text.starts_with("From ") { ">" } else { "" }, line])
    })
    .join("\n")
}
