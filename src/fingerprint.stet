// The fingerprint of a message's body, which ignores line endings, trailing spaces and transfer
// encoding, and nothing else.
import sha256 { Sha256 }
import system
import extra/mime
import ./header
import ./lines { line_breaks, without_lone_crs }
import ./quoted_printable

// Problems can be ignored, because whatever isn't parsed into parts is hashed as it was sent.
const limits = mime.Limits { max_header_bytes: system.no_limit }

// Each encoded message inside another is a copy in memory, and a sender chooses how many there are.
const max_encoded_depth = 8

// `message` includes the header, which says how the body is encoded.
pub fn of_body(message: [u8]) -> [u8; 32] {
  fields = mime.Headers.parse(message).raw
  body = with_lf_endings(message[fields.size..]) else return of_parts(message)

  // Without a blank line, the body's new lines could be taken for more of the header.
  blank = if header.has_blank_line(fields) { "" } else { "\n" }
  of_parts(concat([fields, blank, body]))
}

fn of_parts(message: [u8]) -> [u8; 32] {
  var hash = Sha256.new()
  add_body(edit hash, message, mime.parse(message, limits).0, depth: 0)
  hash.digest()
}

// Returns `text` with an LF for each lone CR, or none if it has none or is binary. extra/mime
// wouldn't take a lone CR for the end of a boundary, or of a soft line break.
fn with_lf_endings(text: [u8]) -> List<u8>? {
  has_cr_endings = text.has('\r')
    and not text.has(0)
    and text.split('\n').any(line => (line.strip_suffix("\r") else line).has('\r'))
  if has_cr_endings { without_lone_crs(text) } else { none }
}

// `depth` is how many encoded messages this part is inside.
fn add_body(edit hash: Sha256, message: [u8], part: mime.Part, depth: Int) {
  if part.parts.is_empty() { return add_single_part(edit hash, part, depth) }

  // The boundaries, the text around them and the parts' own headers all belong to the body.
  var at = part.body_start
  for child in part.parts {
    add_piece(edit hash, message[at..child.start])
    add_piece(edit hash, without_transfer_encoding(child.headers))
    add_body(edit hash, message, child, depth)
    at = child.end
  }

  add_piece(edit hash, message[at..part.end])
}

fn add_single_part(edit hash: Sha256, part: mime.Part, depth: Int) {
  if is_encoded_message(part) and depth < max_encoded_depth {
    if decoded_message(part) is some(inner) { return add_attached(edit hash, inner, depth + 1) }
  } else if decoded(part) is some(content) {
    return add_piece(edit hash, content)
  }

  // What can't be decoded is compared as it was sent.
  add_piece(edit hash, part.body)
}

// extra/mime only looks inside an attached message that has no transfer encoding.
fn is_encoded_message(part: mime.Part) -> Bool {
  part.headers.content_type() is "message/rfc822" | "message/global"
    and part.headers.transfer_encoding() != :identity
}

// Adds the same pieces as for an unencoded message, which is a single part with nothing around it.
fn add_attached(edit hash: Sha256, message: [u8], depth: Int) {
  (root, _) = mime.parse(message, limits)
  add_piece(edit hash, [])
  add_piece(edit hash, without_transfer_encoding(root.headers))
  add_body(edit hash, message, root, depth)
  add_piece(edit hash, [])
}

// Each piece has its size in front, so that content can't pass for the start of the next piece.
fn add_piece(edit hash: Sha256, content: [u8]) {
  // Content with a NUL isn't text, so a byte in it that looks like a space or a CR is data.
  piece = if content.has(0) { copy content } else { normalized(content) }
  hash.add(u64(piece.size).be_bytes())
  hash.add(piece)
}

// Ends each line in LF alone, without spaces or tabs before it, and drops those after the last
// word.
fn normalized(text: [u8]) -> List<u8> {
  var out = List<u8>(), rest = text
  while rest.find_in(line_breaks) is some(end) {
    out.extend(without_trailing_spaces(rest[..end]))
    out.push('\n')
    rest = rest[end + if rest[end..].starts_with("\r\n") { 2 } else { 1 }..]
  }

  out.extend(without_trailing_spaces(rest))
  while out.ends_with("\n") { _ = out.pop() }
  out
}

fn without_trailing_spaces(line: [u8]) -> [u8] {
  last = line.find_last_where(byte => byte is not ' ' | '\t') else return []
  line[..last + 1]
}

// Keeps every other line, since it may be text that was taken for the header.
fn without_transfer_encoding(headers: mime.Headers) -> List<u8> {
  fields = headers.fields()
  var kept = copy header.before_fields(headers, fields)
  for field in fields {
    is_encoding = field.name.equals_no_case_ascii("content-transfer-encoding")
    kept.extend(if is_encoding { after_encoding(field.value) } else { field.raw })
  }

  kept
}

// Returns what follows the line that names the encoding.
fn after_encoding(value: [u8]) -> [u8] {
  (own_lines, stray_lines) = header.cut_at_stray_line(value)
  indented = own_lines.trim_start().cut('\n').1 else []
  value.last_items(indented.size + stray_lines.size)
}

// Returns none if decoding would skip some of the body, since two messages may differ just there.
fn decoded(part: mime.Part) -> List<u8>? {
  match part.headers.transfer_encoding() {
    // These keep whatever they can't decode.
    :identity | :unknown => part.decoded_body_lossy()
    :quoted_printable => quoted_printable.decode_content(part)
    :uuencode if not is_only_uuencoded(part.body) => none
    :base64 | :uuencode => part.decoded_body_strict() catch _ { return none }
  }
}

// Returns the message that an encoded part holds, ready to be parsed.
fn decoded_message(part: mime.Part) -> List<u8>? {
  message = if part.headers.transfer_encoding() == :quoted_printable {
    quoted_printable.decode_message(part, limits)
  } else {
    try decoded(part)
  }

  with_lf_endings(message) else message
}

// The decoder skips any text before the `begin` line, even if that text starts with "begin" too,
// and any after the `end` line.
fn is_only_uuencoded(body: [u8]) -> Bool {
  trimmed = body.trim_start()
  if not trimmed.starts_with("begin ") or trimmed.contains("\nbegin") { return false }
  trimmed.cut_bytes("\nend") is (_, some(after_end)) and after_end.trim().is_empty()
}
