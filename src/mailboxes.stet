// Reads the input mailboxes and writes the merged one. A later copy can change a survivor's flags,
// and the mail may not fit in memory, so each input is read twice: to summarize it, and to copy it.
import io
import sha256 { Sha256 }
import system
import zone
import extra/mbox
import extra/mime
import ./collapse { Fate, Summary }
import ./flags { Flags }
import ./header
import ./identity

pub data Input { name: Text, path: Path }

// An input that has been read once. Its messages are at `start..end` among those of all the inputs.
pub data Mailbox { input: Input, start: Size, end: Size, digest: [u8; 32] }

pub data Survey { mailboxes: List<Mailbox> = [], messages: List<Summary> = [] }

pub data Output { path: Path, may_replace: Bool }

pub data BadInput { name: Text, reason: Text }

pub table BadOutput | message: Str {
  is_input          | "is one of the inputs"
  exists            | "already exists (--force replaces it)"
}

// Returns a digest of the whole file.
fn each_message<E>(input: Input, handle: fn(mbox.Message) fails E | BadInput) -> [u8; 32] {
  var file = open(input), reader = mbox.Reader.new(), hash = Sha256.new()
  reader.max_message_bytes = system.no_limit
  loop {
    next = reader.next(() => {
      chunk = try file.next()
      hash.add(chunk)
      chunk
    }) catch e {
      fail match e {
        io.Error { reason: :busy, .. } => changed(input)  // It got shorter while it was open.
        io.Error(error) => unreadable(input, error)
        mbox.FormatError(_) => BadInput { name: input.name, reason: "not an mbox file" }
        mbox.TooLargeError(_) => panic("messages have no size limit")
      }
    }

    handle(next else return hash.digest())
  }
}

fn open(input: Input) -> io.Reader {
  stat = io.stat(input.path) catch e { fail unreadable(input, e) }
  if stat is some(found) and found.kind != :file {
    // A pipe can't be read twice.
    fail BadInput { name: input.name, reason: "not a regular file" }
  }

  io.reader(input.path) catch e { fail unreadable(input, e) }
}

fn changed(input: Input) -> BadInput {
  BadInput { name: input.name, reason: "changed during the merge" }
}

fn unreadable(input: Input, error: io.Error) -> BadInput {
  BadInput { name: input.name, reason: "{error.reason}" }
}

pub fn survey(inputs: [Input]) -> Survey {
  var found = Survey {}
  for input in inputs {
    start = found.messages.size
    digest = each_message(input, message => {
      found.messages.push(Summary {
        identity: identity.of_message(message.bytes),
        flags: header.read_flags(message.bytes),
      })
    })

    found.mailboxes.push(Mailbox { input, start, end: found.messages.size, digest })
  }

  found
}

// An output that exists may be someone's mailbox, as in `mboxmerge -o *.mbox`.
pub fn check_output(output: Output, inputs: [Input]) {
  if not io.exists(output.path) { return }
  for input in inputs {
    is_input = io.is_same_file(input.path, output.path) catch e { fail unreadable(input, e) }
    if is_input { fail BadOutput.is_input }
  }

  if not output.may_replace { fail BadOutput.exists }
}

// Saves the whole merged mailbox, or else leaves `output` as it was.
pub fn save_survivors(output: Output, mailboxes: [Mailbox], fates: [Fate]) {
  io.save_with(output.path, add => {
    for mailbox in mailboxes {
      var at = mailbox.start
      digest = each_message(mailbox.input, message => {
        if at == mailbox.end { fail changed(mailbox.input) }
        if fates[at] is :survives(flags) { add(stored(message, flags)) }
        at += 1
      })

      // The fates go by position, so they only fit the very file that was surveyed.
      if digest != mailbox.digest { fail changed(mailbox.input) }
    }

    // A large merge takes minutes, and the name may have been taken meanwhile.
    check_output(output, mailboxes.map(mailbox => mailbox.input))
  })
}

fn stored(message: mbox.Message, flags: Flags) -> List<u8> {
  survivor = mbox.Message {
    bytes: header.with_flags(message.bytes, flags),
    sender: message.sender,
    received_at: message.received_at else sent_at(message.bytes),
  }

  var out = List<u8>()
  mbox.write(survivor, edit out)
  out
}

fn sent_at(message: [u8]) -> Moment? {
  date = try mime.Headers.parse(message).get_text("date")
  (try zone.parse_email_date(date)).moment()
}
