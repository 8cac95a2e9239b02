// Counts the survivors that have each keyword and flag.
import ./collapse { Fate }
import ./flags { Keyword, Label }

pub data Tally { keywords: List<(Keyword, Int)>, seen: Int, flagged: Int, draft: Int, deleted: Int }

spec fn survivors_with(fates: [Fate], label: Label) -> Int {
  fates.count(fate => fate is :survives(flags) and flags.labels.has(label))
}

pub fn of_survivors(fates: [Fate]) -> Tally {
  // Each keyword that a survivor has is listed once, in byte order, with the number that have it.
  claim every word: Keyword {
    if survivors_with(fates, :keyword(word)) > 0 {
      any entry in result.keywords { entry.0 == word }
    }
  }

  claim every at in 1..result.keywords.size { result.keywords[at - 1].0 < result.keywords[at].0 }
  claim every entry in result.keywords {
    entry.1 > 0 and entry.1 == survivors_with(fates, :keyword(entry.0))
  }

  claim result.seen == survivors_with(fates, :seen)
  claim result.flagged == survivors_with(fates, :flagged)
  claim result.draft == survivors_with(fates, :draft)
  claim result.deleted == fates.count(fate => fate is :survives(flags) and flags.is_deleted)

  counts = label_counts(fates)
  Tally {
    keywords: sorted_keywords(counts).map(word => (word, counts.get(:keyword(word)) else 0)),
    seen: counts.get(:seen) else 0,
    flagged: counts.get(:flagged) else 0,
    draft: counts.get(:draft) else 0,
    deleted: fates.count(fate => fate is :survives(flags) and flags.is_deleted),
  }
}

fn sorted_keywords(counts: Map<Label, Int>) -> List<Keyword> {
  claim every word: Keyword { result.has(word) == counts.has(:keyword(word)) }
  claim every at in 1..result.size { result[at - 1] < result[at] }

  var words = Set<Keyword>()
  for label, _ in counts {
    invariant every word: Keyword {
      words.has(word) == (counts.has(:keyword(word)) and not _rest.has(:keyword(word)))
    }

    if label is :keyword(word) { words.add(word) }
  }

  words.keys().sorted()
}

fn label_counts(fates: [Fate]) -> Map<Label, Int> {
  claim every label: Label { (result.get(label) else 0) == survivors_with(fates, label) }
  claim every _, count in result { count > 0 }

  var counts = Map<Label, Int>()
  for at, fate in fates {
    invariant every label: Label {
      (counts.get(label) else 0) == survivors_with(fates[..at], label)
    }

    if fate is :survives(flags) {
      for label in flags.labels {
        invariant every other: Label {
          (counts.get(other) else 0)
            == survivors_with(fates[..at], other)
              + if flags.labels.has(other) and not _rest.has(other) { 1 } else { 0 }
        }

        counts.increment(label)
      }
    }
  }

  counts
}
