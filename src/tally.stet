// Counts the survivors that have each keyword and flag.
import ./collapse { Fate }
import ./flags { Keyword, Label }

pub data Tally { keywords: List<(Keyword, Int)>, seen: Int, flagged: Int, draft: Int, deleted: Int }

// The keywords are in byte order.
pub fn of_survivors(fates: [Fate]) -> Tally {
  counts = label_counts(fates)
  keywords = counts.keys().filter_map(label => if label is :keyword(word) { word } else { none })
  Tally {
    keywords: keywords.sorted().map(word => (word, counts.get(:keyword(word)) else 0)),
    seen: counts.get(:seen) else 0,
    flagged: counts.get(:flagged) else 0,
    draft: counts.get(:draft) else 0,
    deleted: fates.count(fate => fate is :survives(flags) and flags.is_deleted),
  }
}

fn label_counts(fates: [Fate]) -> Map<Label, Int> {
  var counts = Map<Label, Int>()
  for fate in fates {
    if fate is :survives(flags) {
      for label in flags.labels { counts.increment(label) }
    }
  }

  counts
}
