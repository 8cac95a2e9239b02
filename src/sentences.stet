// Keeps a sentence such as "From 10:30 on 3 May 2024 we are shut." in its message. extra/mbox would
// take it for a separator, so it's shown "from" there, and the F is put back afterwards. Quoting
// the line instead would make a Content-Length wrong.
import extra/mime
import ./lines { from_lines }

// `text` has to include the rest of its first paragraph.
pub fn starts_with_sentence(text: [u8]) -> Bool {
  (own, after) = (text.strip_prefix("From ") else return false).cut('\n')
  if own.words().any(is_weekday) or own.words().count() < 2 { return false }
  for line in (after else []).split('\n') {
    if line is "" | "\r" or line.starts_with("From ") { break }
    if has_fields(line) { return false }
  }

  true
}

fn is_weekday(word: [u8]) -> Bool {
  word is "Mon" | "Tue" | "Wed" | "Thu" | "Fri" | "Sat" | "Sun"
}

fn has_fields(text: [u8]) -> Bool { not mime.Headers.parse(text).fields().is_empty() }

spec fn is_hidden_copy(text: [u8], original: [u8]) -> Bool {
  text.size == original.size and every at, byte in text {
    byte == original[at] or (byte == 'f' and original[at] == 'F')
  }
}

// Hides each sentence after the first line of `text`.
pub fn hide(edit text: [u8]) {
  claim is_hidden_copy(text, old text)

  for at in from_lines(text) {
    if starts_with_sentence(text[at..]) { text[at] = 'f' }
  }
}

// Undoes `hide` in the message that was read from `stored`. It has the lines after the separator,
// but some of them may have lost a >.
pub fn put_back(edit message: [u8], stored: [u8]) {
  var at = 0
  for line in (stored.cut('\n').1 else []).split('\n') {
    if line.starts_with("From ") { message[at] = 'F' }
    size = message[at..].find('\n') else break
    at += size + 1
  }
}

// extra/mime takes a "From " line at the start of a message for a header, even with no field after
// it. This gives such a message a blank line first, so that a sentence there counts as body.
pub fn kept_in_body(take message: List<u8>) -> List<u8> {
  claim result == message or result == "\n" + message

  if starts_with_sentence(message) and not has_fields(message) { message.insert(0, '\n') }
  message
}

// Hides the sentences in a file that comes in chunks.
pub type Hider {
  held: List<u8> = [],      // what has come, but can't be judged yet
  awaited_size: Int = 0,    // how large that has to be before it's looked at again
  has_begun: Bool = false,  // whether the file's first line that isn't blank has been reached
}

pub fn Hider.new() -> Hider { Hider {} }

// Takes the next chunk, or none at the end, and returns what can now be read, which may be nothing.
pub fn Hider.pass(edit self, chunk: [u8]?) -> List<u8>? {
  // Every byte is passed on, in order, before the end is.
  claim is_hidden_copy((result else []) + @held, old @held + (chunk else []))
  claim if result is none { chunk is none and @held.is_empty() }

  if chunk is some(bytes) {
    @held.extend(bytes)
    if @held.size < @awaited_size { return List() }
  } else if @held.is_empty() {
    return none
  }

  start = if @has_begun { 0 } else { @held.size - @held.trim_start().size }
  end = if chunk is none { @held.size } else { start + settled_size(@held[start..]) }
  if end > start { @has_begun = true }

  rest = @held.split_off(end)
  var ready = replace(edit @held, rest)
  @awaited_size = 2 * @held.size  // Or a long paragraph would be searched again for every chunk.
  hide(edit ready[start..])
  ready
}

// Returns how much of `text` can be judged whatever comes next. That leaves out a last "From " line
// whose paragraph may go on, or a line that may turn out to be one, along with the LF before it.
fn settled_size(text: [u8]) -> Size {
  claim result <= text.size

  if text.find_last_bytes("\nFrom ") is some(at)
      and not text[at..].contains("\n\n")
      and not text[at..].contains("\n\r\n") {
    return at
  }

  if text.find_last('\n') is some(at) and "From ".bytes.starts_with(text[at + 1..]) { return at }
  text.size
}
