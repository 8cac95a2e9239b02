import ./flag_reader { labeled, read_flags }

pub fn body_of(message: [u8]) -> [u8] { message[mime.Headers.parse(message).raw.size..] }

test "a body with no blank line before it isn't taken for the header" {
  text = each("Note: b", "Status: OK", "Date: Monday", "Subject: b", "From here on", "--b\nFrom: b")
  message = "Subject: a\nDear Ann\n{text}\nBye\n\nbody\n"
  expect with_whole_header(message.bytes) == message.bytes
}

test "a header is read on to any field that it needs" {
  field =
    each("Message-ID: <1>", "From: b", "subject: b", "Status: RO", "X-Status: F", "X-Keywords: b")
  expect body_of(with_whole_header("To: a\nb\n{field}\nc\n\nbody\n".bytes)) == "body\n".bytes
}

test "a word doesn't stand in for the flags after a stray line" {
  message = "Status: Resolved\nb\nStatus: R\nc\n\nbody\n"
  expect read_flags(with_whole_header(message.bytes)) == labeled([:seen])
}

test "a CR in an ordinary header isn't taken for a line ending" {
  message = each("Subject: a\rb\n\n", "Subject: a\r\rb\n\nbody\n", "A: b\r\r\nC: d\r\r\n")
  expect with_header_in_lines(message.bytes) == message.bytes
}
