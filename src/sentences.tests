table Piece | text: Str {
  sentence  | "\nFrom - to -"
  separator | "\nFrom - Mon"
  weekday   | " Mon"
  field     | "\nA:"
  words     | "\nRegards"
  lf        | "\n"
  crlf      | "\r\n"
}

fn passed_in_chunks(file: [u8], size: Int) -> List<u8> {
  var hider = Hider.new(), passed = List<u8>()
  for chunk in file.chunks(size) {
    passed.append(hider.pass(chunk) else panic("the file hasn't ended"))
  }

  while hider.pass(none) is some(rest) { passed.extend(rest) }
  passed
}

test "the same sentences are hidden wherever the chunks end" (pieces: List<Piece>) {
  start = each("", "\n\n\r\n")
  mail = "From - to -" + pieces.map(piece => piece.text).join("")
  var expected = copy mail.bytes
  hide(edit expected)
  for size in 1..=40 {
    expect passed_in_chunks(start + mail, size) == concat([start, expected])
  }
}

test "no more than a message is held back, even if the file has no blank lines" {
  (message, most) = each(("From - to -\nA: b\n", 40), ("not mail", 0))
  var hider = Hider.new()
  for _ in 0..100 {
    _ = hider.pass(message.bytes)
    expect hider.held.size <= most
  }
}

test "a From line that has a header after it isn't moved into the body" {
  message = each("From a b\nA: b\n\n", "From : a b\n\n", "From a Mon\n\n", "From ann\n\n")
  expect kept_in_body(message.bytes) == message.bytes
}
