// Finds the separators that extra/mbox takes for body, such as "From root". The message after one
// would be joined to the message before it, and be dropped with that one if it's a duplicate.
import extra/mbox
import extra/mime
import ./header
import ./sentences

pub type Messages = List<mbox.Message> where it.size > 0

// Returns the messages in `stored`, which is the part of a file that extra/mbox read as `found`,
// with its sentences hidden. They're hidden from this search too, and then put back.
pub fn split(stored: [u8], take found: mbox.Message) -> Messages {
  original = stored.trim_start()
  if not original.contains("\nFrom ") { return [found] }

  var hidden = copy original
  sentences.hide(edit hidden)
  if next_separator(hidden) is none {
    sentences.put_back(edit found.bytes, original)
    return [found]
  }

  var messages = List<mbox.Message>(), at = 0
  while at < hidden.size {
    end = if next_separator(hidden[at..]) is some(size) { at + size } else { hidden.size }
    var message = parse_entry(hidden[at..end])
    sentences.put_back(edit message.bytes, original[at..end])
    messages.push(message)
    at = end
  }

  messages[0].sender = found.sender
  messages[0].received_at = found.received_at
  messages
}

// Reads one message, whose separator may have any form. Its first word is taken for the sender.
fn parse_entry(entry: [u8]) -> mbox.Message {
  (separator, some(rest)) = entry.cut('\n') else panic("a header follows its separator")
  messages = mbox.parse(concat(["From -\n", rest])) catch _ { panic("it starts with a separator") }
  [message] = messages else panic("an entry holds one message")
  mbox.Message { bytes: message.bytes, sender: (separator.words().get(1) else []).utf8_lossy() }
}

// Returns where a second message starts in `stored`. That's at a "From " line that has a blank line
// before it and a header after it.
fn next_separator(stored: [u8]) -> Size? {
  var at = end_by_length(stored) else 0
  while stored[at..].find_bytes("From ") is some(offset) {
    at += offset
    follows_blank = stored[..at].ends_with("\n\n") or stored[..at].ends_with("\n\r\n")
    if follows_blank and is_mail(stored[at..].cut('\n').1 else []) { return at }
    at += "From ".size
  }

  none
}

fn is_mail(text: [u8]) -> Bool {
  headers = mime.Headers.parse(text)
  ["Message-ID", "From", "Subject"].any(name => headers.get(name) is not none)
}

// Returns where the first body ends, if a Content-Length says so and can be believed. Such a body
// isn't quoted, so it may have any line.
fn end_by_length(stored: [u8]) -> Size? {
  (lines, body_start) = try header.first_paragraph(stored)
  ends = lines.filter_map(line => {
    (name, some(value)) = line.cut(':') else return none
    if not name.equals_no_case_ascii("Content-Length") { return none }
    length = try value.trim().parse_digits(10)
    if length > stored.size - body_start { return none }
    Size(body_start + length)
  })

  ends.filter(end => is_between_messages(stored[end..])).max()
}

fn is_between_messages(rest: [u8]) -> Bool {
  next = rest.strip_prefix("\r\n") else rest.strip_prefix("\n") else rest
  next.is_empty() or next.starts_with("From ")
}
