// Finds the separators that extra/mbox takes for body, such as "From root". The message after one
// would be joined to the message before it, and be dropped with that one if it's a duplicate.
// Nor does extra/mbox end a separator at a lone CR, so it would lose the message after that.
import extra/mbox
import extra/mime
import ./header
import ./lines { line_breaks, without_lone_crs }
import ./sentences

pub data Message {
  bytes: List<u8>,
  sender: Text,
  received_at: Moment?,
  may_hide_another: Bool,  // whether its Content-Length takes in what looks like another message
}

pub type Messages = List<Message> where it.size > 0

pub data CrLineEndings {}

// Returns the messages in `stored`, which is the part of a file that extra/mbox read as `found`,
// with its sentences hidden. They're hidden from this search too, and then put back.
pub fn split(stored: [u8], take found: mbox.Message) -> Messages {
  original = stored.trim_start()
  if runs_past_cr(original) { fail CrLineEndings {} }
  if not original.contains("\nFrom ") { return [message_of(found, may_hide_another: false)] }

  var hidden = copy original
  sentences.hide(edit hidden)
  if next_separator(hidden) is none { return [finished(found, hidden, original)] }

  var messages = List<Message>(), at = 0
  while at < hidden.size {
    end = if next_separator(hidden[at..]) is some(size) { at + size } else { hidden.size }
    messages.push(finished(parse_entry(hidden[at..end]), hidden[at..end], original[at..end]))
    at = end
  }

  messages[0].sender = found.sender
  messages[0].received_at = found.received_at
  messages
}

// `message` was read from `hidden`, which is `entry` with its sentences hidden.
fn finished(take message: mbox.Message, hidden: [u8], entry: [u8]) -> Message {
  if runs_past_cr(entry) { fail CrLineEndings {} }

  length_end = end_by_length(hidden) else 0
  var may_hide_another = false
  for at in from_lines(entry) {
    if at >= length_end {
      if is_cr_separator(entry, at) { fail CrLineEndings {} }
    } else if follows_blank(entry, at)
        and (heads_mail(entry[at..]) or heads_mail(line_in_lfs(entry[at..]))) {
      may_hide_another = true
    }
  }

  sentences.put_back(edit message.bytes, entry)
  message_of(message, may_hide_another)
}

fn message_of(take found: mbox.Message, may_hide_another: Bool) -> Message {
  mbox.Message { bytes, sender, received_at } = take found
  Message { bytes, sender, received_at, may_hide_another }
}

// Returns where each "From " line starts, apart from the first line.
fn from_lines(entry: [u8]) -> List<Size> {
  var starts = List<Size>(), at: Size = 0
  while entry[at..].find_bytes("\nFrom ") is some(offset) {
    at += offset + 1
    starts.push(at)
  }

  starts
}

// Whether `text` starts with a "From " line that has more than white space between a CR and its LF.
pub fn runs_past_cr(text: [u8]) -> Bool {
  text.starts_with("From ")
    and text.cut('\n').0.cut('\r') is (_, some(after))
    and not after.trim().is_empty()
}

// Whether the "From " line at `at` ends in a lone CR, and would start a message if CRs were LFs.
fn is_cr_separator(entry: [u8], at: Size) -> Bool {
  if not runs_past_cr(entry[at..]) { return false }
  lines = line_in_lfs(entry[at..])
  if sentences.starts_with_sentence(lines) { return false }
  starts_with_usual(lines) or (follows_blank(entry, at) and heads_mail(lines))
}

// Returns `text` up to its first LF, with an LF in place of each CR.
fn line_in_lfs(text: [u8]) -> List<u8> { without_lone_crs(text.cut('\n').0) }

// Whether the first line of `text` has a form that extra/mbox takes for a separator.
pub fn starts_with_usual(text: [u8]) -> Bool {
  line = text[..text.find_in(line_breaks) else text.size]
  (not mbox.parse(line).is_empty()) catch _ { false }
}

// Reads one message, whose separator may have any form. Its first word is taken for the sender.
fn parse_entry(entry: [u8]) -> mbox.Message {
  (separator, some(rest)) = entry.cut('\n') else panic("a header follows its separator")
  messages = mbox.parse(concat(["From -\n", rest])) catch _ { panic("it starts with a separator") }
  [message] = messages else panic("an entry holds one message")
  mbox.Message { bytes: message.bytes, sender: (separator.words().get(1) else []).utf8_lossy() }
}

// Returns where a second message starts in `stored`. That's at a "From " line that has a blank line
// before it and a header after it.
fn next_separator(stored: [u8]) -> Size? {
  var at = end_by_length(stored) else 0
  while stored[at..].find_bytes("From ") is some(offset) {
    at += offset
    if follows_blank(stored, at) and heads_mail(stored[at..]) { return at }
    at += "From ".size
  }

  none
}

fn follows_blank(stored: [u8], at: Size) -> Bool {
  stored[..at].ends_with("\n\n") or stored[..at].ends_with("\n\r\n")
}

// Whether a message's header comes after the first line of `text`.
fn heads_mail(text: [u8]) -> Bool {
  headers = mime.Headers.parse(text.cut('\n').1 else [])
  ["Message-ID", "From", "Subject"].any(name => headers.get(name) is not none)
}

// Returns where the first body ends, if a Content-Length says so and can be believed. Such a body
// isn't quoted, so it may have any line.
fn end_by_length(stored: [u8]) -> Size? {
  (lines, body_start) = try header.first_paragraph(stored)
  ends = lines.filter_map(line => {
    (name, some(value)) = line.cut(':') else return none
    if not name.equals_no_case_ascii("Content-Length") { return none }
    length = try value.trim().parse_digits(10)
    if length > stored.size - body_start { return none }
    Size(body_start + length)
  })

  ends.filter(end => is_between_messages(stored[end..])).max()
}

fn is_between_messages(rest: [u8]) -> Bool {
  next = rest.strip_prefix("\r\n") else rest.strip_prefix("\n") else rest
  next.is_empty() or next.starts_with("From ")
}
