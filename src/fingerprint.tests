import codec

fn encoded(encoding: Str, body: Str) -> Text { "Content-Transfer-Encoding: {encoding}\n\n{body}" }

fn multipart(parts: [Text], before: Str = "", after: Str = "") -> Text {
  inside = parts.map(part => "--b\n{part}\n").join("")
  "Content-Type: multipart/mixed; boundary=b\n\n{before}{inside}--b--\n{after}"
}

fn is_same(a: Str, b: Str) -> Bool { of_body(a) == of_body(b) }

test "the header, line endings, trailing spaces and transfer encoding are ignored" {
  other = each(
    "Subject: other\n\ncafé\nnoir\n",
    "\r\ncafé\r\nnoir\r\n",
    "\ncafé\rnoir\r",
    "\ncafé \t\nnoir  ",
    "\ncafé\nnoir\n\n \n",
    encoded("8bit", "café\nnoir\n"),
    encoded("x-unheard-of", "café\nnoir\n"),
    encoded("quoted-printable", "caf=C3=\n=A9=20\nnoir\n"),
    encoded("BASE64", "Y2Fmw6kg\r\nDQpub2ly  \r\n"),
  )
  expect is_same("\ncafé\nnoir\n", other)
}

test "any other difference counts" {
  other = each("", "a b", "A b\nc", "a  b\nc", "a b\n c", "a b\n\nc", "\na b\nc", "a bc")
  expect not is_same("\na b\nc", "\n{other}")
}

test "a body that has no blank line before it counts whole, even with lone CRs" {
  message = "A: b\nDear Ann\rNote: c\r\rBye\r\n"
  expect not is_same(message, message.replace("Ann", "Bob"))
}

test "each part is decoded, even in an attached message" {
  plain = "\nhello"
  base64 = encoded("base64", "aGVsbG8=")
  attached = "Content-Type: message/rfc822\n\nSubject: a\n"
  expect is_same(
    multipart([plain, attached + plain]),
    multipart([base64, attached + base64]).replace("\n", "\r\n"),
  )
}

test "an attached message is the same in Base64" {
  (kind, message) = ("Content-Type: message/rfc822\n", "Subject: a\n\nhello")
  expect is_same(
    multipart(["{kind}\n{message}"]),
    multipart([kind + encoded("base64", codec.base64(message))]),
  )
}

test "everything in a multipart counts" {
  named = "Content-Type: text/plain; name=one\n\nb"
  other = each(
    multipart(["\na", named.replace("one", "two")]),
    multipart(["\nA", named]),
    multipart([named, "\na"]),
    multipart(["\na", named, "\n"]),
    multipart(["\na", named], before: "preamble\n"),
    multipart(["\na", named], after: "epilogue\n"),
  )
  expect not is_same(multipart(["\na", named]), other)
}

test "a line in a part's header that isn't a field counts" {
  part = each(
    "Content-Type: message/rfc822\n\nFrom Ann\nSubject: a\n\nb",
    "Content-Transfer-Encoding: 7bit\nPay Ann\nNote: a\n\nb",
    "Content-Transfer-Encoding: 7bit\nPay\n Ann\nNote: a\n\nb",
  )
  expect not is_same(multipart([part]), multipart([part.replace("Ann", "Bob")]))
}

test "indented text after a part's transfer encoding counts" {
  part = "Content-Transfer-Encoding: 7bit\n \n  Pay Ann\n\nThanks"
  expect not is_same(multipart([part]), multipart([part.replace("Ann", "Bob")]))
}

test "a part's transfer encoding is ignored even if it's folded" {
  folded = "Content-Transfer-Encoding:\n\tbase64\nA: b\n\naGk="
  expect is_same(multipart(["A: b\n\nhi"]), multipart([folded]))
}

test "binary content is compared exactly" {
  expect is_same(encoded("base64", codec.base64("\0 \r\n")), encoded("binary", "\0 \r\n"))
  expect not is_same(encoded("binary", "\0 \r\n"), encoded("binary", "\0\n"))
}

test "text that a decoder would skip still counts" {
  uuencoded = "begin 644 a\n#86)C\n`\nend\n"
  expect is_same(encoded("x-uuencode", uuencoded), "\nabc")
  expect not is_same(encoded("x-uuencode", "Dear Ann\n{uuencoded}"), "\nabc")
  expect not is_same(encoded("x-uuencode", "begin with Ann\n{uuencoded}"), "\nabc")
  expect not is_same(encoded("x-uuencode", "{uuencoded}The end\n"), "\nabc")
  expect not is_same(encoded("base64", "aGk=\n!\n"), encoded("base64", "aGk=\n?\n"))
  expect is_same(encoded("base64", "aGk=\n!\n"), encoded("base64", "aGk=\r\n! \r\n"))
  expect is_same(encoded("quoted-printable", "a=zz=21"), "\na=zz!")
}

test "parts beyond the parser's limits still count" {
  parts: List<Text> = List.filled_by(10_001, _ => "\na")
  expect not is_same(multipart(parts + ["\nb"]), multipart(parts + ["\nc"]))

  encoding = each("7bit", "quoted-printable")
  nested = ("Content-Type: message/rfc822\n" + encoded(encoding, "")).repeat(200)
  expect not is_same("{nested}\nb", "{nested}\nc")
}

table Line  | text: Str {
  blank     | ""
  word      | "word"
  indented  | " word"
  multipart | "Content-Type: multipart/mixed; boundary=b"
  inner     | "Content-Type: multipart/digest; boundary=c"
  attached  | "Content-Type: message/rfc822"
  base64    | "Content-Transfer-Encoding: base64"
  printable | "Content-Transfer-Encoding: quoted-printable"
  uuencode  | "Content-Transfer-Encoding: x-uuencode"
  begin     | "begin 644 a"
  end       | "`\nend"
  next      | "--b"
  last      | "--b--"
  next_c    | "--c"
  last_c    | "--c--"
}

test "a tangled multipart has the same fingerprint with any line ending" (lines: List<Line>) {
  message = multipart([lines.map(line => line.text).join("\n")])
  expect is_same(message, message.replace("\n", "\r\n"))

  (fields, some(body)) = message.cut_text("\n\n") else panic("it has a body")
  expect is_same(message, "{fields}\n\n{body.replace("\n", "\r")}")
}

// Whatever the parser makes of it, a line that's left out of the hash could cost a message.
test "a word counts wherever it is in a tangled multipart" (before: List<Line>, after: List<Line>) {
  line = each("Pay Ann", "From Ann", "Note: Ann", "begin with Ann", "Ann")
  lines = before.map(it => it.text) + [each("", " ", "\t") + line] + after.map(it => it.text)
  part = each("", "Content-Type: message/rfc822\n\n") + lines.join("\n")
  expect not is_same(multipart([part]), multipart([part.replace("Ann", "Bob")]))
}

// `with_crs` is quoted-printable as Perl writes it for text whose lines end in CR LF.
type Encoding = plain | base64 | printable | with_crs
type Layer = multipart | rfc822(Encoding) | global(Encoding)
type Layers = List<Layer> where it.size <= 6

fn in_encoding(encoding: Encoding, body: Str) -> Text {
  match encoding {
    :plain => "\n{body}"
    :base64 => encoded("base64", codec.base64(body))
    :printable => encoded("quoted-printable", body.replace("=", "=3D").replace("-", "=2D"))
    :with_crs => {
      escaped = body.replace("=", "=3D").replace("-", "=2D").replace("\0", "=00")
      encoded("quoted-printable", escaped.replace("\n", "=0D\n"))
    }
  }
}

// Wraps `text` in each layer in turn. Without `is_encoded`, it's all left plain.
fn wrapped(text: Str, encoding: Encoding, layers: [Layer], is_encoded: Bool) -> Text {
  in_layers(in_encoding(if is_encoded { encoding } else { :plain }, text), layers, is_encoded)
}

fn in_layers(innermost: Str, layers: [Layer], is_encoded: Bool) -> Text {
  var part: Text = innermost
  for at, layer in layers {
    part = match layer {
      :multipart => "Content-Type: multipart/mixed; boundary={at}\n\n--{at}\n{part}\n--{at}--\n"
      :rfc822(own) | :global(own) => {
        kind = if layer is :rfc822(_) { "rfc822" } else { "global" }
        "Content-Type: message/{kind}\n" + in_encoding(if is_encoded { own } else { :plain }, part)
      }
    }
  }

  part
}

test "no transfer encoding counts, at any level" (encoding: Encoding, layers: Layers) {
  message = wrapped("Pay Ann", encoding, layers, is_encoded: true)
  expect is_same(message, wrapped("Pay Ann", encoding, layers, is_encoded: false))
  expect not is_same(message, wrapped("Pay Bob", encoding, layers, is_encoded: true))
}

// `meaning` is what it decodes to in a file whose lines end in LF.
table Token | text: Str | meaning: Str {
  a         | "a"       | "a"
  space     | "=20"     | " "
  cr        | "=0D"     | "\r"
  small_cr  | "=0d"     | "\r"
  lf        | "=0A"     | "\n"
  end       | "\n"      | "\n"
  padded    | " \t\n"   | "\n"
  soft      | "=\n"     | ""
}

fn in_crlf(message: Str) -> Text { message.replace("\n", "\r\n") }

test "quoted-printable text means the same with LF and CR LF, at any level" (
  tokens: List<Token>,
  layers: Layers,
) {
  text = encoded("quoted-printable", tokens.map(it => it.text).join("") + "z")
  plain = "\n" + plainly_normalized(tokens.map(it => it.meaning).join("") + "z")

  // A binary part doesn't make the text beside it binary.
  others: List<Text> = each([], ["\n\0"])
  stored = in_layers(multipart([text] + others), layers, is_encoded: true)
  expected = in_layers(multipart([plain] + others), layers, is_encoded: false)
  expect is_same(stored, expected) and is_same(in_crlf(stored), expected)
}

test "=0D before a line's end is data in a binary part, even in an attached message" {
  (kind, header) = each(("", ""), ("Content-Type: message/global\n", "A: b\n\n"))
  message = kind + encoded("quoted-printable", "{header.replace("\n", "=0D\n")}=00=0D\nz")
  expect is_same(message, "{kind}\n{header}\0\r\nz")
  expect is_same(in_crlf(message), "{kind}\n{header}\0\r\r\nz")
  expect not is_same(message, in_crlf(message))
}

test "two texts match just when their lines do" (a: List<Letter>, b: List<Letter>) {
  (first, second) = (a.map(it => it.text).join(""), b.map(it => it.text).join(""))
  expect normalized(first) == plainly_normalized(first).bytes
  expect is_same("\n{first}", encoded("base64", codec.base64(second)))
    == (plainly_normalized(first) == plainly_normalized(second))
}

table Letter | text: Str {
  a          | "a"
  space      | " "
  tab        | "\t"
  cr         | "\r"
  lf         | "\n"
}

fn plainly_normalized(text: Str) -> Text {
  lines = text.replace("\r\n", "\n").replace("\r", "\n").split('\n')
  lines.map(line => line.trim_end()).join("\n").trim_end()
}
