// A message's flags and keywords, and the rule for combining those of two copies.

// Deleted is kept apart from the other standard flags, because it has a rule of its own.
pub type Label = seen | old | answered | flagged | draft | keyword(Text)

pub data Flags { labels: Set<Label> = Set(), is_deleted: Bool = false }

pub fn Flags.merge(edit self, other: Flags) {
  claim every label: Label {
    @labels.has(label) == ((old @labels).has(label) or other.labels.has(label))
  }

  claim @is_deleted == (old @is_deleted and other.is_deleted)

  @labels.add_all(other.labels)
  @is_deleted = @is_deleted and other.is_deleted
}
