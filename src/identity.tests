fn with_id(value: [u8], body: Str = "body") -> Identity {
  of_message(concat(["Message-ID:", value, "\n\n", body]))
}

test "brackets, folding and comments aren't part of a Message-ID" {
  value = each(
    "<a@b>",
    " a@b ",
    " < a@b >\r",
    "\r\n\t<a@b>",
    " <a@\n b>",
    " <a@b> (added by <postmaster@c>)",
    " (one (two)) <a@b>",
  )
  expect with_id(value, each("one", "two")) == :message_id("a@b".bytes)
}

test "IDs that differ stay different, however odd they are" {
  values: List<Text> = [
    "<a@b>",
    "<A@b>",
    "<a@B>",
    "<a @b>",
    "<a(1)@b>",
    "<a(2)@b>",
    "<a@b>1",
    "<a@b>2",
    "<a@b> <c@d>",
    "<a@b> (unclosed",
    "<c<a@b>",
    "<a@b",
    "one",
    "two",
  ]
  expect Set.of(values.map(value => with_id(value))).size == values.size
  expect with_id(['<', 0xe8, '>']) != with_id(['<', 0xe9, '>'])
}

test "an empty Message-ID is no Message-ID" {
  expect with_id(each("", " ", " <>", " < >", " (none)")) == of_message("\nbody")
}

test "only the message's own header is searched, in any case" {
  expect of_message("Message-ID: <>\nmessage-id: <a>\nMessage-Id: <b>\n\n") == with_id("<a>")
  expect of_message("Resent-Message-ID: <a>\nReferences: <a>\n\nMessage-ID: <a>\n") is :body(_)
}

test "whatever is between the brackets is the ID" (id: List<u8>) {
  inside = id.filter(byte => byte != '>' and not byte.is_space())
  if inside.is_empty() { return }
  expect with_id(concat([" <", inside, ">"])) == :message_id(inside)
}
