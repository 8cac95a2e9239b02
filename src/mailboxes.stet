// Reads the input mailboxes and writes the merged one. A later copy can change a survivor's flags,
// and the mail may not fit in memory, so each input is read twice: to summarize it, and to copy it.
import io
import zone
import extra/mbox
import extra/mime
import ./checks { Plan }
import ./collapse { Fate, Summary, survivor_count }
import ./fingerprint
import ./flag_reader
import ./flag_writer
import ./flags { Flags }
import ./identity
import ./separators { Message }
import ./source { Input, Source, changed }

// An input that has been read once. Its messages are at `start..end` among those of all the inputs.
pub data Mailbox { input: Input, start: Size, end: Size, digest: [u8; 32] }

pub type Survey {
  pub readonly mailboxes: List<Mailbox>,
  pub readonly messages: List<Summary>,
  pub readonly merges_gmail: Bool,  // whether the messages' flags include Gmail's labels
}
  claim covers(@mailboxes, @messages.size)

// Whether the mailboxes share out this many messages in order, with no gap or overlap.
pub spec fn covers(mailboxes: [Mailbox], count: Int) -> Bool {
  count == start_of(mailboxes, mailboxes.size) and every index, mailbox in mailboxes {
    mailbox.start == start_of(mailboxes, index) and mailbox.start <= mailbox.end <= count
  }
}

pub spec fn start_of(mailboxes: [Mailbox], index: Int) -> Int {
  if 0 < index <= mailboxes.size { mailboxes[index - 1].end } else { 0 }
}

// All the messages that have been read, in order.
spec fn messages_read() -> [Message] { Source.next.calls.filter_map(call => call.result else none) }

// How many files have been read to their ends.
spec fn files_finished() -> Int { Source.next.calls.count(call => call.result is some(none)) }

pub fn survey(inputs: [Input], merges_gmail: Bool) -> Survey {
  // Each input is read to its end, in order.
  claim before Source.next(file) { inputs.get(files_finished()) == file.input }
  claim if succeeds { files_finished() == inputs.size and Source.next never failed }
  claim if succeeds { result.mailboxes.map(mailbox => mailbox.input) == inputs }

  // Each message that's read has its own summary, at its own position.
  claim if succeeds { summarizes(result.messages, messages_read(), merges_gmail) }
  claim if succeeds { result.merges_gmail == merges_gmail }

  // A mailbox's messages end where its file did.
  claim if succeeds { ends_with_files(result.mailboxes) }

  var mailboxes = List<Mailbox>(), messages = List<Summary>()
  for done, input in inputs {
    invariant files_finished() == done and Source.next never failed
    invariant mailboxes.map(mailbox => mailbox.input) == inputs[..done]
    invariant covers(mailboxes, messages.size)
    invariant Source.next.calls.size == messages.size + done and ends_with_files(mailboxes)
    invariant summarizes(messages, messages_read(), merges_gmail)

    start = messages.size
    var file = source.open(input)
    while file.next() is some(message) {
      invariant files_finished() == done and Source.next never failed
      invariant file.input == input and start <= messages.size
      invariant Source.next.calls.size == messages.size + done and ends_with_files(mailboxes)
      invariant summarizes(messages, messages_read(), merges_gmail)

      messages.push(summary_of(message, merges_gmail))
    }

    mailboxes.push(Mailbox { input, start, end: messages.size, digest: file.digest() })
  }

  Survey { mailboxes, messages, merges_gmail }
}

fn summary_of(message: Message, merges_gmail: Bool) -> Summary {
  known_by = identity.of_message(message.bytes)
  headers = mime.Headers.parse(message.bytes)
  fields = headers.fields()
  Summary {
    identity: known_by,
    fingerprint: if known_by is :body(own) { own } else { fingerprint.of_body(message.bytes) },
    flags: flag_reader.flags_in(fields, merges_gmail),
    has_gmail_field: fields.any(flag_reader.is_gmail_field),
    may_hide_another: message.may_hide_another,
  }
}

spec fn summarizes(summaries: [Summary], messages: [Message], merges_gmail: Bool) -> Bool {
  summaries.size == messages.size and every at, summary in summaries {
    spec fields = mime.Headers.parse(messages[at].bytes).fields()
    summary.identity == identity.of_message(messages[at].bytes)
      and summary.fingerprint == fingerprint.of_body(messages[at].bytes)
      and identical(summary.flags, flag_reader.flags_in(fields, merges_gmail))
      and summary.has_gmail_field == fields.any(flag_reader.is_gmail_field)
      and summary.may_hide_another == messages[at].may_hide_another
  }
}

// There's a read for each message, and one more that finds the end of each file.
spec fn ends_with_files(mailboxes: [Mailbox]) -> Bool {
  every index, mailbox in mailboxes {
    Source.next.calls.get(mailbox.end + index) is some(call) and call.result is some(none)
  }
}

// Saves the whole merged mailbox, or else leaves its file as it was.
pub fn save_survivors(plan: Plan, survey: Survey, fates: [Fate]) {
  require fates.size == survey.messages.size

  claim before io.save_with(path, _, _) {
    path == plan.merged.path and checks.check_leftovers(plan.merged, plan.inputs) returned _
  }

  // The survivors are written once, and the save doesn't succeed unless that did.
  claim before write_survivors(surveyed, decided, _) {
    identical(surveyed, survey) and identical(decided, fates) and not write_survivors called
  }

  claim if succeeds { write_survivors returned _ and io.save_with returned _ }

  checks.before_writing_merged(plan)
  io.save_with(plan.merged.path, add => {
    write_survivors(survey, fates, add)
    checks.before_keeping_merged(plan)
  })
}

fn write_survivors(survey: Survey, fates: [Fate], add: fn([u8]) fails io.Error) {
  require fates.size == survey.messages.size

  // The same files are read again, in the same order, and they have as many messages as before.
  claim before Source.next(file) { survey.mailboxes.get(files_finished())?.input == file.input }
  claim if succeeds {
    files_finished() == survey.mailboxes.size
      and messages_read().size == fates.size
      and Source.next never failed
  }

  // All that's written is the message that was just read, if it survives, with its fate's flags. By
  // then each earlier survivor has been written once.
  claim before write_entry(entry, _) {
    spec at = messages_read().size - 1
    last Source.next returned some(message)
      and fates.get(at) is some(:survives(flags))
      and entry == stored(message, flags, survey.merges_gmail)
      and write_entry.calls.size == survivor_count(fates[..at])
  }

  // No survivor is left out.
  claim if succeeds {
    write_entry.calls.size == survivor_count(fates) and write_entry never failed
  }

  for done, mailbox in survey.mailboxes {
    invariant files_finished() == done
    invariant messages_read().size == start_of(survey.mailboxes, done)
    invariant write_entry.calls.size == survivor_count(fates[..start_of(survey.mailboxes, done)])
    invariant Source.next never failed and write_entry never failed

    var file = source.open(mailbox.input), at = mailbox.start
    while file.next() is some(message) {
      invariant files_finished() == done and file.input == mailbox.input
      invariant messages_read().size == at and at <= mailbox.end
      invariant write_entry.calls.size == survivor_count(fates[..at])
      invariant Source.next never failed and write_entry never failed

      if at == mailbox.end { fail changed(mailbox.input) }
      if fates[at] is :survives(flags) {
        write_entry(stored(message, flags, survey.merges_gmail), add)
      }

      at += 1
    }

    // The fates go by position, so they only fit the very file that was surveyed.
    if at != mailbox.end or file.digest() != mailbox.digest { fail changed(mailbox.input) }
  }
}

// Every write has to go through here, since a claim can't name the calls of `add`.
fn write_entry(entry: [u8], add: fn([u8]) fails io.Error) { add(entry) }

// Returns a survivor as it's stored in the merged file.
fn stored(message: Message, flags: Flags, merges_gmail: Bool) -> List<u8> {
  // It has these flags, and its own body and sender.
  claim before mbox.write(survivor, out) {
    out.is_empty()
      and survivor.bytes == flag_writer.with_flags(message.bytes, flags, merges_gmail)
      and survivor.sender == message.sender
  }

  // The Date field only counts if its separator had no date.
  claim before mbox.write(survivor, _) {
    if message.received_at is some(date) {
      survivor.received_at == date
    } else {
      survivor.received_at == sent_at(message.bytes)
    }
  }

  claim any mbox.write(_, out) returned _ { out == result }

  survivor = mbox.Message {
    bytes: flag_writer.with_flags(message.bytes, flags, merges_gmail),
    sender: message.sender,
    received_at: message.received_at else sent_at(message.bytes),
  }

  var out = List<u8>()
  mbox.write(survivor, edit out)
  out
}

fn sent_at(message: [u8]) -> Moment? {
  date = try mime.Headers.parse(message).get_text("date")
  (try zone.parse_email_date(date)).moment()
}
