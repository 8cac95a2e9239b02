// A message's flags and keywords, and the rule for combining those of two copies.

// A word that can be written in X-Keywords, and read back as itself.
pub type Keyword = Text
  where it.size > 0 and it.bytes.all(byte => byte > ' ' and byte != ',' and byte != 0x7f)

// Deleted is kept apart from the other standard flags, because it has a rule of its own.
pub type Label = seen | old | answered | flagged | draft | keyword(Keyword)

pub data Flags { labels: Set<Label> = Set(), is_deleted: Bool = false }

pub fn Flags.merge(edit self, other: Flags) {
  claim every label: Label {
    @labels.has(label) == ((old @labels).has(label) or other.labels.has(label))
  }

  claim @is_deleted == (old @is_deleted and other.is_deleted)

  @labels.add_all(other.labels)
  @is_deleted = @is_deleted and other.is_deleted
}
