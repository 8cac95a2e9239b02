// Compares whole merges with a plain model, which shares nothing with the program.
import codec
import server/scenarios { CommandResult, read_file, run_command }
import /src/main { with_files }
import ./helpers { entry, label_warning, separator, with_mailboxes }

// Generated messages draw on few IDs and texts, so that they often overlap.
type Id = one | two
type Wording = hello | goodbye
type Form = plain | crlf | padded | base64 | quoted_printable
type Keyword = work | home

table GmailLabel | text: Str      | keyword: Str? {
  opened         | "Opened"       | none
  unread         | "Unread"       | none
  starred        | "Starred"      | none
  draft          | "Draft"        | none
  drafts         | "Drafts"       | none
  trash          | "Trash"        | none
  work           | "work"         | "work"
  spaced         | "Tax 2024"     | "Tax_2024"
  underscored    | "Tax_2024"     | "Tax%5F2024"
  quoted         | "\"Smith, J\"" | "Smith%2C_J"
}

data Sample {
  id: Id?,
  wording: Wording,
  form: Form,
  is_seen: Bool,
  is_flagged: Bool,
  is_deleted: Bool,
  keyword: Keyword?,
  labels: List<GmailLabel>?,
}

data Marks {
  is_seen: Bool,
  is_flagged: Bool,
  is_draft: Bool,
  is_deleted: Bool,
  keywords: List<Text>,
}

fn Sample.marks(self, merges_gmail: Bool) -> Marks {
  labels = if merges_gmail { @labels } else { none }
  named = labels else []
  own = [@keyword].filter_map(it => it).map(it => "{it.name}")
  Marks {
    is_seen: @is_seen or (labels is not none and not named.has(:unread)),
    is_flagged: @is_flagged or named.has(:starred),
    is_draft: named.has(:draft) or named.has(:drafts),
    is_deleted: if labels is none { @is_deleted } else { named.has(:trash) },
    keywords: own + named.filter_map(it => it.keyword).map(it => "{it}"),
  }
}

// The marks that SPEC.md gives the survivor of `copies`.
fn combined(copies: [Sample], merges_gmail: Bool) -> Marks {
  all = copies.map(it => it.marks(merges_gmail))
  Marks {
    is_seen: all.any(it => it.is_seen),
    is_flagged: all.any(it => it.is_flagged),
    is_draft: all.any(it => it.is_draft),
    is_deleted: all.all(it => it.is_deleted),
    keywords: Set.of(all.flat_map(it => it.keywords)).keys(),
  }
}

// The lines that --gmail adds to the report.
fn counts_of(survivors: [Marks]) -> Text {
  var lines = ""
  for keyword in ["Smith%2C_J", "Tax%5F2024", "Tax_2024", "home", "work"] {
    count = survivors.count(it => it.keywords.has(keyword))
    if count > 0 { lines += "keyword {keyword}: {count}\n" }
  }

  (seen, flagged) = (survivors.count(it => it.is_seen), survivors.count(it => it.is_flagged))
  (draft, deleted) = (survivors.count(it => it.is_draft), survivors.count(it => it.is_deleted))
  "{lines}flags: {seen} seen, {flagged} flagged, {draft} draft, {deleted} deleted\n"
}

// Writes `sample` as the survivor of `copies`.
fn Sample.entry(self, copies: [Sample], merges_gmail: Bool = false) -> Text {
  word = @wording.name
  (encoding, body) = match @form {
    :plain => ("7bit", "{word}\nAnn\n")
    :crlf => ("7bit", "{word}\r\nAnn\r\n")
    :padded => ("8bit", "{word}  \nAnn \n")
    :base64 => ("base64", codec.base64("{word}\r\nAnn") + "\n")
    :quoted_printable => ("quoted-printable", "{word}=20\n=41=\nnn\n")
  }

  var fields = "Content-Transfer-Encoding: {encoding}\n", letters = ""
  if @id is some(id) { fields += "Message-ID: <{id}>\n" }
  if not merges_gmail and @labels is some(labels) {
    fields += "X-Gmail-Labels: {labels.map(it => it.text).join(",")}\n"
  }

  marks = combined(copies, merges_gmail)
  if marks.is_seen { fields += "Status: R\n" }
  if marks.is_flagged { letters += "F" }
  if marks.is_deleted { letters += "D" }
  if marks.is_draft { letters += "T" }
  if letters != "" { fields += "X-Status: {letters}\n" }
  if marks.keywords.size > 0 { fields += "X-Keywords: {marks.keywords.join(" ")}\n" }

  entry(fields, body)
}

fn Sample.is_same(self, other: Sample) -> Bool {
  if @id is none and other.id is none { @wording == other.wording } else { @id == other.id }
}

type Mailboxes = List<List<Sample>> where 1 <= it.size <= 6

test "a message is merged in the same way whatever its lines end in" (samples: List<Sample>)
    with scenarios {
  (ending, first) = (each("\r", "\r\n"), each("", "Status: O\n"))
  option = each("", "--gmail ")
  var plain = "", other = ""
  for sample in samples {
    message = first + sample.entry([sample]).trim_prefix(separator).replace("\r\n", "\n")
    plain += separator + message
    other += "{separator}{message.trim_suffix("\n\n").replace("\n", ending)}\n\n"
  }

  with_mailboxes(plain, other, () => {
    expect run_command("{option}-o plain a").stdout.replace("a #", "b #")
      == run_command("{option}-o other b").stdout
    expect read_file("other")?.replace(ending, "\n") == read_file("plain")
  })
}

test "the output and the report match a plain model" (inputs: Mailboxes) with scenarios {
  merges_gmail = each(false, true)
  var files = List<(Text, Text)>(), samples = List<Sample>(), places = List<Text>()
  for at, input in inputs {
    files.push(("in{at}", input.map(it => it.entry([it])).join("")))
    samples.extend(input)
    places.append(List.filled_by(input.size, n => "in{at} #{n + 1}"))
  }

  var merged = "", listing = "", written = List<Sample>(), marks = List<Marks>(), different = 0
  var to_look_at = ""
  for at, sample in samples {
    if written.find_where(it => it.is_same(sample)) is some(position) {
      first = samples.find_where(it => it.is_same(sample)) else panic("it's the same as itself")
      var why = if sample.id is some(id) { "Message-ID <{id}>" } else { "body" }
      if sample.wording != written[position].wording {
        why += ", different body"
        different += 1
      }

      line = "{places[at]} merged into {places[first]} (output #{position + 1}): same {why}\n"
      listing += line
      if sample.wording != written[position].wording { to_look_at += line }
    } else {
      written.push(sample)
      copies = samples.filter(it => it.is_same(sample))
      merged += sample.entry(copies, merges_gmail)
      marks.push(combined(copies, merges_gmail))
    }
  }

  labeled = samples.count(it => it.labels is not none)
  stderr = if labeled > 0 and not merges_gmail { label_warning(labeled) } else { "" }
  var ending = if merges_gmail { counts_of(marks) } else { "" }
  ending += "{samples.size} read, {written.size} written, {samples.size - written.size} dropped"
  ending += if different > 0 { " ({different} with a different body)\n" } else { "\n" }
  with_files(files, () => {
    names = files.map(((name, _)) => name).join(" ")
    option = if merges_gmail { "--gmail " } else { "" }
    expect run_command("{option}-o out {names}")
      == CommandResult { stdout: listing + ending, stderr }
    expect read_file("out") == merged
    expect run_command("{option}--report r -o out2 {names}")
      == CommandResult { stdout: to_look_at + ending, stderr }
    expect read_file("out2") == merged and read_file("r") == listing + ending
    expect files.all(((name, contents)) => read_file(name) == contents)
  })
}
