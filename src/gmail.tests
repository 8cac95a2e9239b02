import codec

fn names_in(value: Str) -> List<Text> { labels_in(value).map(label => label.utf8_lossy()) }

test "labels are split at commas and trimmed of spaces, and empty ones are ignored" {
  expect names_in("Tax 2024, 50% ,, ,Work/Old,") == ["Tax 2024", "50%", "Work/Old"]
  expect names_in("a\t,\tb") == ["a\t", "\tb"]
  expect names_in("").is_empty()
}

test "a label that's wholly in quotes may hold commas and quotes" {
  expect names_in(`"Smith, J","say ""hi""",""," a ",""""`) == ["Smith, J", `say "hi"`, "a", `"`]
  expect names_in(`a, "b,c" ,d`) == ["a", "b,c", "d"]
}

test "any other quote is an ordinary character" {
  expect names_in(`5" disks,a""b,"open,zoo`) == [`5" disks`, `a""b`, `"open`, "zoo"]
  expect names_in(`"a,b"c,"d"e","f""`) == [`"a`, `b"c`, `"d"e"`, `"f""`]
  expect names_in(`"open,"a,b"`) == [`"open`, "a,b"]
}

test "encoded words are decoded wherever they stand, before the split" {
  expect names_in("=?UTF-8?Q?=C3=89t=C3=A9,Tax_2024,a=0Ab?=") == ["Été", "Tax 2024", "a\nb"]
  expect names_in("a,=?UTF-8?B?w4l0w6k=?=,b=?ISO-8859-1?Q?=E9?=c") == ["a", "Été", "béc"]
  expect names_in("=?UTF-8?Q?=22a=2C=C3?= =?UTF-8?Q?=A9=22?=") == ["a,é"]
}

test "a byte that isn't UTF-8 stays, and doesn't change the labels around it" {
  expect labels_in(concat(["é,a", [0x81], ",a", [0x8d], ",=?UTF-8?Q?b?="]))
    == [concat(["é"]), concat(["a", [0x81]]), concat(["a", [0x8d]]), concat(["b"])]
}

test "labels that differ only in an encoded word's damaged bytes are one label" {
  expect labels_in("=?UTF-8?Q?a=81?=,=?UTF-8?Q?a=8D?=")
    == [concat(["a\u{fffd}"]), concat(["a\u{fffd}"])]
}

table Piece | text: Str {
  letter    | "a"
  accented  | "é"
  space     | " "
  comma     | ","
  quote     | "\""
  tab       | "\t"
}

test "labels that are written as Gmail writes them read back" (
  drawn: List<List<Piece>>,
  is_encoded: Bool,
) {
  names = drawn.map(pieces => pieces.map(piece => piece.text).join(""))
  written = names.map(name => {
    if name.has(',') or name.has('"') { "\"{name.replace(`"`, `""`)}\"" } else { name }
  })

  value = written.join(",")
  expect names_in(if is_encoded { "=?UTF-8?B?{codec.base64(value)}?=" } else { value })
    == names.map(name => "{name.trim_chars(" ")}").filter(name => name != "")
}

fn flags_in(values: [Str]) -> Flags { flags_of(values.map(value => labels_in(value))) }

test "each state gives its own flag, and no keyword" {
  (value, labels, is_deleted) = each(
    ("", [Label.seen].list(), false),
    ("Opened", [Label.seen].list(), false),
    ("Opened,Unread", List<Label>(), false),
    ("Unread,Starred", [Label.flagged].list(), false),
    ("Unread,Draft", [Label.draft].list(), false),
    ("Drafts", [Label.seen, :draft].list(), false),
    ("Trash", [Label.seen].list(), true),
  )
  expect flags_in([value]) == Flags { labels: Set.of(labels), is_deleted }
}

test "any other label is a keyword, even a state in another case" {
  name: Keyword = each("Inbox", "Spam", "unread", "STARRED", "draft", "trash", "Trash/Old")
  expect flags_in([name]) == Flags { labels: Set.of([Label.seen, :keyword(name)]) }
}

test "only the first field gives flags, but all give keywords" {
  expect flags_in(["Unread,Old", "Starred,Trash,Draft,Old,Older"])
    == Flags { labels: Set.of([Label.keyword("Old"), :keyword("Older")]) }
  expect flags_in(["Trash", "Unread"]) == Flags { labels: Set.of([Label.seen]), is_deleted: true }
}

test "a keyword has _ for a space, and escapes what could be mistaken" {
  (name, keyword) = each(
    ("Tax 2024", "Tax_2024"),
    ("Tax_2024", "Tax%5F2024"),
    ("Tax%5F2024", "Tax%255F2024"),
    ("Smith, J", "Smith%2C_J"),
    ("\u{0}\t\n\u{1f}\u{7f}", "%00%09%0A%1F%7F"),
    ("!\"/\\~Été\u{85}\u{a0}", "!\"/\\~Été\u{85}\u{a0}"),
  )
  expect keyword_of(name.bytes) == keyword
}

expect keyword_of(concat(["caf", [0xe9], " é"])) == "caf%E9_%C3%A9"

test "any label can be got back from its keyword" (name: Name) {
  expect keyword_of(name).replace("_", " ").bytes.percent_decode() == name
}
