// The report of which copies were dropped, and where each one went.
import printf
import ./collapse { Fate, Identity }
import ./mailboxes { Survey }

// Passes `add` a line for each dropped copy, in the order of the input, and then the totals.
pub fn write<E>(survey: Survey, fates: [Fate], add: fn([u8]) fails E) {
  // Each survivor's description, by its position in the input.
  var survivors = Map<Size, Text>()
  for mailbox in survey.mailboxes {
    name = printf.replace_control_chars(mailbox.input.name)
    for at in mailbox.start..mailbox.end {
      place = "{name} #{at - mailbox.start + 1}"
      match fates[at] {
        :survives(_) => survivors.put(at, "{place} (output #{survivors.size + 1})")
        :merged_into(first) => {
          add("{place} merged into {survivors[first]}: {reason(survey.messages[at].identity)}\n")
        }
      }
    }
  }

  add("{fates.size} read, {survivors.size} written, {fates.size - survivors.size} dropped\n")
}

fn reason(identity: Identity) -> Text {
  match identity {
    :message_id(id) => "same Message-ID <{printf.replace_control_chars(id.utf8_lossy())}>"
    :body(_) => "same body"
  }
}
