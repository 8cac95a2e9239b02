// Decodes quoted-printable for a fingerprint. Some mail programs write =0D before each line's end,
// and in a mailbox that's stored with CR LF that decodes to CR CR LF. In text it's all one line
// ending, so the doubled CR is left out. In binary content, which holds a NUL, it's data.
import extra/mime

// Decodes one piece of content, which is all text or all binary.
pub fn decode_content(part: mime.Part) -> List<u8> {
  exact = part.decoded_body_lossy()
  doubled_crs = find_doubled_crs(exact, part.body)
  if doubled_crs.is_empty() or exact.has(0) { exact } else { without(exact, doubled_crs) }
}

// Decodes an attached message, which is text apart from the bodies of its binary parts.
pub fn decode_message(part: mime.Part, limits: mime.Limits) -> List<u8> {
  exact = part.decoded_body_lossy()
  doubled_crs = find_doubled_crs(exact, part.body)
  if doubled_crs.is_empty() { return exact }

  // With no NUL, no part is binary. Otherwise the parts are looked for in the text, since a doubled
  // CR would hide a blank line.
  text = without(exact, doubled_crs)
  if not text.has(0) { return text }
  binary = binary_bodies(mime.parse(text, limits).0)

  var in_text = List<Size>()
  for left_out_before, at in doubled_crs {
    if not is_within(binary, at - left_out_before) { in_text.push(at) }
  }

  without(exact, in_text)
}

// Returns where each doubled CR is in `exact`, which was decoded from `encoded`.
fn find_doubled_crs(exact: [u8], encoded: [u8]) -> List<Size> {
  if not exact.contains("\r\r\n") { return [] }  // This saves most bodies the slower search.

  // A CR is only doubled if the CR LF after it was stored as a line's end, and wasn't encoded
  // itself. `exact` doesn't show which, so this follows the decoder from line to line.
  var decoder = mime.Decoder.new(:quoted_printable), so_far = List<u8>(), found = List<Size>()
  var rest = encoded
  while rest.find('\n') is some(end) {
    line = rest[..=end]
    decoder.push(line, edit so_far)
    is_soft_break = line.trim_end().ends_with("=")
    if line.ends_with("\r\n") and not is_soft_break and so_far.ends_with("\r\r\n") {
      found.push(so_far.size - 3)
    }

    rest = rest[line.size..]
  }

  found
}

// `positions` are in order.
fn without(bytes: [u8], positions: [Size]) -> List<u8> {
  var kept = List<u8>(), start: Size = 0
  kept.reserve(bytes.size)
  for at in positions {
    kept.extend(bytes[start..at])
    start = at + 1
  }

  kept.extend(bytes[start..])
  kept
}

// Returns where each body that holds a NUL starts and ends, in order.
fn binary_bodies(part: mime.Part) -> List<(Size, Size)> {
  if not part.parts.is_empty() { return part.parts.flat_map(binary_bodies) }
  if part.body.has(0) { [(part.body_start, part.end)] } else { [] }
}

fn is_within(ranges: [(Size, Size)], at: Int) -> Bool {
  ranges.get(ranges.partition_point(((_, end)) => end <= at)) is some((start, _)) and start <= at
}
