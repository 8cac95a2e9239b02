// Reads the labels that a Gmail Takeout keeps in X-Gmail-Labels.
import extra/mime

// Returns the labels in a field's unfolded value, in order.
pub fn labels_in(value: [u8]) -> List<List<u8>> {
  text = decoded(value)
  var labels = List<List<u8>>(), at = 0
  while at < text.size {
    (label, size) = quoted_label(text[at..]) else plain_label(text[at..])
    name = label.trim_chars(" ")
    if not name.is_empty() { labels.push(name) }
    at += size + 1
  }

  labels
}

// Decodes the encoded words, and leaves all else as it is. A byte that isn't UTF-8 is kept from
// extra/mime, which would garble the labels around it, and give one name to some that differ.
fn decoded(value: [u8]) -> List<u8> {
  var text = List<u8>(), at = 0
  while value[at..].find_invalid_utf8() is some(size) {
    text.extend(mime.decode_header_text(value[at..at + size]))
    text.push(value[at + size])
    at += size + 1
  }

  text.extend(mime.decode_header_text(value[at..]))
  text
}

// If `text` starts with a label that's wholly in quotes, returns that and where its comma would be.
fn quoted_label(text: [u8]) -> (List<u8>, Int)? {
  var label = List<u8>(), rest = try text[text.skip(0, " ")..].strip_prefix("\"")
  loop {
    (inside, after) = rest.cut('"')
    label.extend(inside)
    rest = try after
    rest = rest.strip_prefix("\"") else break
    label.push('"')
  }

  rest = rest[rest.skip(0, " ")..]
  if rest.first() is none | some(',') { (label, text.size - rest.size) } else { none }
}

fn plain_label(text: [u8]) -> (List<u8>, Int) {
  size = text.find_or_end(',')
  (text[..size], size)
}
