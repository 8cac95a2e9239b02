// Reads a message's flags and keywords from the fields of its header.
import extra/mbox
import extra/mime
import ./flags { Flags, Keyword, Label }
import ./gmail
import ./header { cut_at_stray_line, gmail_name, holds_word, is_replaced, starts_field }

// The bits of X-Mozilla-Status with which Thunderbird marks a message as deleted or forwarded.
const mozilla_deleted = 0x0008
const mozilla_forwarded = 0x1000

const printable = ascii_set_where(byte => byte is '!'..='~')

// Returns none for deleted, which isn't a label.
table label_of(flag: mbox.Flag) -> Label? {
  :seen     => :seen
  :old      => :old
  :answered => :answered
  :flagged  => :flagged
  :draft    => :draft
  :deleted  => none
}

// With `merges_gmail`, Gmail's labels count too.
pub fn flags_in(fields: [mime.Field], merges_gmail: Bool) -> Flags {
  // No label is lost, and nor is anything that the other fields give, apart from deleted.
  claim if merges_gmail {
    every names in gmail_labels(fields) {
      every name in names {
        gmail.is_one_of_six(name) or gmail.has_keyword_for(result.labels, name)
      }
    }
  }

  claim result.labels.has_all(mailbox_flags(fields).labels)
  claim if not merges_gmail { identical(result, mailbox_flags(fields)) }

  // Gmail decides whether a copy that has its field is deleted, unless Thunderbird does.
  claim result.is_deleted
    == if merges_gmail
        and not gmail_labels(fields).is_empty()
        and not fields.any(is_readable_mozilla_status) {
          gmail.is_among(gmail_labels(fields)[0], "Trash")
        } else {
          mailbox_flags(fields).is_deleted
        }

  var flags = mailbox_flags(fields)
  if not merges_gmail { return flags }

  label_fields = gmail_labels(fields)
  if label_fields.is_empty() { return flags }

  from_gmail = gmail.flags_of(label_fields)
  flags.labels.add_all(from_gmail.labels)
  if not fields.any(is_readable_mozilla_status) { flags.is_deleted = from_gmail.is_deleted }
  flags
}

pub fn is_gmail_field(field: mime.Field) -> Bool { starts_field(field.raw, gmail_name) }

// Returns the labels in each of the X-Gmail-Labels fields.
fn gmail_labels(fields: [mime.Field]) -> List<List<gmail.Name>> {
  fields.filter(is_gmail_field).map(field => {
    (value, _) = cut_at_stray_line(field.value)
    gmail.labels_in(mime.Field { ..field, value }.unfolded_value())
  })
}

// Reads the fields of mutt, Dovecot and Thunderbird.
fn mailbox_flags(fields: [mime.Field]) -> Flags {
  var labels = Set<Label>(), flag_fields = mbox.Message { bytes: [] }, may_be_deleted = true
  for field in fields {
    if not is_replaced(field.raw) or holds_word(field) { continue }
    (own_lines, _) = cut_at_stray_line(field.raw)
    value = own_lines.cut(':').1 else panic("a field has a colon")
    name = field.name.lower_ascii()
    if name is "x-keywords" | "x-mozilla-keys" {
      // `take_flags` would read these too, but it gives one name to those that aren't UTF-8, and
      // takes minutes if a sender wrote a great many.
      spaced = value.replace(",", " ")
      for word in spaced.words() { labels.add(:keyword(writable_keyword(word))) }
      continue
    }

    if name == "x-mozilla-status" {
      marks = mozilla_marks(value)
      if marks.is_forwarded { labels.add(:keyword("$Forwarded")) }
      if marks.is_deleted == false { may_be_deleted = false }
    }

    flag_fields.bytes.extend(own_lines)
  }

  standard = flag_fields.take_flags().standard
  labels.extend(standard.filter_map(label_of))
  Flags { labels, is_deleted: may_be_deleted and standard.has(:deleted) }
}

// What one X-Mozilla-Status says. Unless it's readable, it has no say on deleted.
data MozillaMarks { is_forwarded: Bool = false, is_deleted: Bool? = none }

// A value is only readable if it fits in 16 bits, since `take_flags`, which sets deleted and the
// other standard flags, ignores a larger one. Forwarded doesn't come from `take_flags`, and so
// counts in a larger value too.
fn mozilla_marks(value: [u8]) -> MozillaMarks {
  bits = value.trim().parse_digits(16) else return MozillaMarks {}
  MozillaMarks {
    is_forwarded: (bits & mozilla_forwarded) != 0,
    is_deleted: if bits <= 0xffff { (bits & mozilla_deleted) != 0 } else { none },
  }
}

fn is_readable_mozilla_status(field: mime.Field) -> Bool {
  starts_field(field.raw, "X-Mozilla-Status")
    and mozilla_marks(cut_at_stray_line(field.value).0).is_deleted is not none
}

fn writable_keyword(word: [u8]) -> Keyword {
  if word.utf8() is some(text) and Keyword.of(text) is some(keyword) { return keyword }
  word.percent_encode(printable)
}
