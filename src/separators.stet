// Splits what extra/mbox read as one message at the separators that it takes for body, such as
// "From root". The message after one would be joined to the message before it, and be dropped with
// that one if it's a duplicate. Here `stored` is always bytes as their file has them, and `hidden`
// is a copy of those with its sentences hidden.
import extra/mbox
import extra/mime
import ./header
import ./lines { from_lines, line_breaks, without_lone_crs }
import ./sentences

pub data Message {
  bytes: List<u8>,
  sender: Text,
  received_at: Moment?,
  may_hide_another: Bool,  // whether its Content-Length takes in what looks like another message
}

pub type Messages = List<Message> where it.size > 0

// Why a file's messages can't be read.
pub table Refusal | reason: Str {
  not_mbox        | "not an mbox file"
  cr_separator    | "has messages whose lines end in CR alone"
}

// One message's part of a file, from its separator on.
data Entry {
  stored: [u8],
  from_lines: List<Size> = [],  // where each "From " line after the separator starts
  length_end: Size = 0,         // where its Content-Length ends, if it has one that's believed
}

// Returns the messages in `stored`, which extra/mbox read as `found`, with its sentences hidden.
pub fn split(stored: [u8], take found: mbox.Message) -> Messages {
  // Most messages have no other "From " line, and it's quicker not to search those.
  whole = Entry { stored: stored.trim_start() }
  if not whole.stored.contains("\nFrom ") and not has_cr_separator(whole) {
    return [message_of(whole, found)]
  }

  entries = entries_in(whole.stored)
  if entries.any(has_cr_separator) { fail Refusal.cr_separator }
  if entries.size == 1 { return [message_of(entries[0], found)] }

  var messages = entries.map(entry => message_of(entry, parse_entry(entry)))
  messages[0].sender = found.sender
  messages[0].received_at = found.received_at
  messages
}

// A new entry starts at each "From " line that has a blank line before it and a header after it,
// unless it's a sentence or is within a Content-Length.
fn entries_in(stored: [u8]) -> List<Entry> {
  var hidden = copy stored
  sentences.hide(edit hidden)
  var entries = List<Entry>(), start: Size = 0, inside = List<Size>()
  var length_end = end_by_length(hidden) else 0
  for at in from_lines(stored) {
    is_body = at < start + length_end or not hidden[at..].starts_with("From ")
    if is_body or not (follows_blank(hidden, at) and heads_mail(hidden[at..])) {
      inside.push(at - start)
      continue
    }

    entries.push(Entry { stored: stored[start..at], from_lines: inside, length_end })
    (start, inside, length_end) = (at, [], end_by_length(hidden[at..]) else 0)
  }

  entries.push(Entry { stored: stored[start..], from_lines: inside, length_end })
  entries
}

// Reads an entry as extra/mbox would if its separator were of the usual kind, and so with its
// sentences hidden. The separator's first word is taken for the sender.
fn parse_entry(entry: Entry) -> mbox.Message {
  (separator, some(rest)) = entry.stored.cut('\n') else panic("a header follows its separator")
  var hidden = concat(["From -\n", rest])
  if not entry.from_lines.is_empty() { sentences.hide(edit hidden) }
  var messages = mbox.parse(hidden) catch _ { panic("it starts with a separator") }
  if messages.size != 1 { panic("an entry holds one message") }
  bytes = replace(edit messages[0].bytes, [])
  mbox.Message { bytes, sender: (separator.words().get(1) else []).utf8_lossy() }
}

// Returns the message that was read from `entry` as `found`, with its sentences put back.
fn message_of(entry: Entry, take found: mbox.Message) -> Message {
  if not entry.from_lines.is_empty() { sentences.put_back(edit found.bytes, entry.stored) }
  mbox.Message { bytes, sender, received_at } = take found
  Message { bytes, sender, received_at, may_hide_another: length_may_hide_another(entry) }
}

// Whether the first line of `text` has a form that extra/mbox takes for a separator.
pub fn starts_with_usual(text: [u8]) -> Bool {
  line = text[..text.find_in(line_breaks) else text.size]
  (not mbox.parse(line).is_empty()) catch _ { false }
}

fn follows_blank(stored: [u8], at: Size) -> Bool {
  stored[..at].ends_with("\n\n") or stored[..at].ends_with("\n\r\n")
}

// Whether a message's header comes after the first line of `text`.
fn heads_mail(text: [u8]) -> Bool {
  headers = mime.Headers.parse(text.cut('\n').1 else [])
  ["Message-ID", "From", "Subject"].any(name => headers.get(name) is not none)
}

// Returns where the first body ends, if a Content-Length says so and can be believed. Such a body
// isn't quoted, so it may have any line.
fn end_by_length(stored: [u8]) -> Size? {
  (lines, body_start) = try header.first_paragraph(stored)
  ends = lines.filter_map(line => {
    (name, some(value)) = line.cut(':') else return none
    if not name.equals_no_case_ascii("Content-Length") { return none }
    length = try value.trim().parse_digits(10)
    if length > stored.size - body_start { return none }
    Size(body_start + length)
  })

  ends.filter(end => is_between_messages(stored[end..])).max()
}

fn is_between_messages(rest: [u8]) -> Bool {
  next = rest.strip_prefix("\r\n") else rest.strip_prefix("\n") else rest
  next.is_empty() or next.starts_with("From ")
}

// Whether its Content-Length takes in what looks like another message, even one in lone CRs.
fn length_may_hide_another(entry: Entry) -> Bool {
  entry.from_lines.any(at => {
    text = entry.stored[at..]
    at < entry.length_end
      and follows_blank(entry.stored, at)
      and (heads_mail(text) or heads_mail(line_in_lfs(text)))
  })
}

// extra/mbox doesn't end a separator at a lone CR, so it would lose the message after one. Within a
// Content-Length, such a line is only warned of.
fn has_cr_separator(entry: Entry) -> Bool {
  runs_past_cr(entry.stored)
    or entry.from_lines.any(at => at >= entry.length_end and is_cr_separator(entry.stored, at))
}

// Why extra/mbox found no separator at the start of a file. It may just not have found its end.
pub fn refusal_of_start(stored: [u8]) -> Refusal {
  if runs_past_cr(stored.trim_start()) { :cr_separator } else { :not_mbox }
}

// Whether the "From " line at `at` ends in a lone CR, and would start a message if CRs were LFs.
fn is_cr_separator(stored: [u8], at: Size) -> Bool {
  if not runs_past_cr(stored[at..]) { return false }
  lines = line_in_lfs(stored[at..])
  if sentences.starts_with_sentence(lines) { return false }
  starts_with_usual(lines) or (follows_blank(stored, at) and heads_mail(lines))
}

// Whether `text` starts with a "From " line that has more than white space between a CR and its LF.
fn runs_past_cr(text: [u8]) -> Bool {
  text.starts_with("From ")
    and text.cut('\n').0.cut('\r') is (_, some(after))
    and not after.trim().is_empty()
}

// Returns `text` up to its first LF, with an LF in place of each CR.
fn line_in_lfs(text: [u8]) -> List<u8> { without_lone_crs(text.cut('\n').0) }
