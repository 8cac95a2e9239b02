// Decides which messages survive, and with which flags.
import ./flags { Flags, Label }

// Two messages are the same exactly when their identities are equal.
pub type Identity = message_id(List<u8>) | body([u8; 32])

// What the decision and the report need to know about one input message.
pub data Summary {
  identity: Identity,
  fingerprint: [u8; 32],
  flags: Flags,
  has_gmail_field: Bool = false,
  may_hide_another: Bool = false,
}

// A survivor is named by its position among all the input messages.
pub type Fate = survives(Flags) | merged_into(Size)

pub spec fn survivor_count(fates: [Fate]) -> Int { fates.count(fate => fate is :survives(_)) }

// Returns the position of each message's first copy, which may be its own.
fn first_copies(messages: [Summary]) -> List<Size> {
  claim result.size == messages.size
  claim every at, first in result {
    first <= at and messages[first].identity == messages[at].identity and result[first] == first
  }

  claim every a in 0..messages.size {
    every b in 0..messages.size {
      if messages[a].identity == messages[b].identity { result[a] == result[b] }
    }
  }

  var first_by_identity = Map<Identity, Size>(), firsts = List<Size>()
  for at, message in messages {
    invariant firsts.size == at
    invariant every identity, first in first_by_identity {
      first < at and messages[first].identity == identity
    }

    invariant every done, first in firsts {
      first <= done and first_by_identity.get(messages[done].identity) == first
    }

    firsts.push(first_by_identity.get_or_insert(message.identity, at))
  }

  firsts
}

// Returns the fate of each message, in the same order.
pub fn collapse(messages: [Summary]) -> List<Fate> {
  // Each message survives, or is merged into an earlier one that's the same and that survives.
  claim result.size == messages.size
  claim every at, fate in result {
    if fate is :merged_into(first) {
      first < at
        and result[first] is :survives(_)
        and messages[first].identity == messages[at].identity
    }
  }

  // Only a first copy survives.
  claim every at, fate in result {
    if fate is :survives(_) {
      every earlier in 0..at { messages[earlier].identity != messages[at].identity }
    }
  }

  // A survivor has just the labels that its copies have, and is deleted just when they all are.
  claim every at, fate in result {
    if fate is :survives(flags) {
      every label: Label {
        flags.labels.has(label) == any other in messages {
          other.identity == messages[at].identity and other.flags.labels.has(label)
        }
      }
    }
  }

  claim every at, fate in result {
    if fate is :survives(flags) {
      flags.is_deleted == every other in messages {
        if other.identity == messages[at].identity { other.flags.is_deleted }
      }
    }
  }

  var fates = List<Fate>()
  for at, first in first_copies(messages) {
    if first == at {
      fates.push(:survives(messages[at].flags))
    } else {
      :survives(flags) = edit fates[first] else panic("a first copy survives")
      flags.merge(messages[at].flags)
      fates.push(:merged_into(first))
    }
  }

  fates
}
