fn summary(id: Str, labels: [Label] = [], is_deleted: Bool = false) -> Summary {
  flags = Flags { labels: Set.of(labels), is_deleted }
  Summary { identity: :message_id(id.bytes), fingerprint: [0; 32], flags }
}

expect collapse([]).is_empty()

test "each copy is merged into the first, which gathers the labels" {
  fates = collapse([
    summary("a", [:seen]),
    summary("b", [:draft]),
    summary("a", [:keyword("work")]),
    summary("a", [:seen, :flagged]),
  ])
  expect fates == [
    :survives(Flags { labels: Set.of([Label.seen, :flagged, :keyword("work")]) }),
    :survives(Flags { labels: Set.of([Label.draft]) }),
    :merged_into(0),
    :merged_into(0),
  ]
}

test "deleted has to be unanimous" {
  votes = [each(false, true), each(false, true), each(false, true)]
  fates = collapse(votes.map(is_deleted => summary("a", [], is_deleted)))
  expect fates[0] == :survives(Flags { is_deleted: votes == [true, true, true] })
}

test "a Message-ID never matches a fingerprint, even with the same bytes" {
  fingerprint = [u8('a'); 32]
  by_body = Summary { identity: :body(fingerprint), fingerprint, flags: Flags {} }
  expect collapse([by_body, summary("a".repeat(32))]).all(fate => fate is :survives(_))
}
