// Reads one input mailbox, a message at a time.
import io
import sha256 { Sha256 }
import system
import extra/mbox
import ./header_repair { with_header_in_lines, with_whole_header }
import ./sentences { Hider }
import ./separators { Message }

pub data Input { name: Text, path: Path }

pub data BadInput { name: Text, reason: Text }

pub type Source {
  pub readonly input: Input,
  file: io.Reader,
  hider: Hider,
  reader: mbox.Reader,
  hash: Sha256,
  stored: List<u8> = [],  // what's been read of the file, from the offset `stored_from` on
  stored_from: Size = 0,
  waiting: Deque<Message> = Deque(),  // those that were found with an earlier message
}

pub fn open(input: Input) -> Source {
  claim before io.reader(path) { path == input.path }
  claim if succeeds { result.input == input }

  stat = io.stat(input.path) catch e { fail unreadable(input, e) }
  if stat is some(found) and found.kind != :file {
    // A pipe can't be read twice.
    fail BadInput { name: input.name, reason: "not a regular file" }
  }

  file = io.reader(input.path) catch e { fail unreadable(input, e) }
  var reader = mbox.Reader.new()
  reader.max_message_bytes = system.no_limit
  Source { input, file, hider: Hider.new(), reader, hash: Sha256.new() }
}

// Returns none at the end of the file.
pub fn Source.next(edit self) -> Message? {
  // Nothing more is read until each message that was found has been passed on, in order.
  claim if not (old @waiting).is_empty() { Source.find_next never called }
  claim if succeeds and (old @waiting).is_empty() {
    Source.find_next.calls.size == 1 and last Source.find_next returned found and match found {
      some(whole) =>
        last separators.split(_, whole) returned parts and passes_on(parts, result, @waiting)
      none => result is none and @waiting.is_empty()
    }
  }

  claim if succeeds and not (old @waiting).is_empty() {
    passes_on((old @waiting).map(it => it), result, @waiting)
  }

  claim @input == old @input

  if @waiting.is_empty() {
    start = @reader.offset()
    found = try @find_next()
    stored = @stored[start - @stored_from..@reader.offset() - @stored_from]
    @waiting = Deque.of(separators.split(stored, found) catch e { fail refused(@input, e) })
  }

  mended(try @waiting.pop_front())
}

fn mended(take message: Message) -> Message {
  claim result.sender == message.sender and result.received_at == message.received_at
  claim result.may_hide_another == message.may_hide_another
  claim result.bytes
    == sentences.kept_in_body(with_whole_header(with_header_in_lines(message.bytes)))

  bytes = sentences.kept_in_body(with_whole_header(with_header_in_lines(message.bytes)))
  Message { ..message, bytes }
}

// Whether `first` is the first of the messages, mended, and the rest are `waiting`.
spec fn passes_on(messages: [Message], first: Message?, waiting: Deque<Message>) -> Bool {
  messages.size == waiting.size + 1
    and first == mended(messages[0])
    and every at in 0..waiting.size { waiting[at] == messages[at + 1] }
}

fn Source.find_next(edit self) -> mbox.Message? {
  // Whatever extra/mbox finds is passed on, so no message is skipped or changed here.
  claim if succeeds {
    mbox.Reader.next.calls.size == 1 and last mbox.Reader.next returned found and found == result
  }

  claim @input == old @input and @waiting == old @waiting

  start = @reader.offset()
  @reader.next(() => {
    // So is all that's read from the file, by way of the hider.
    claim if succeeds {
      io.Reader.next.calls.size == 1
        and Hider.pass.calls.size == 1
        and last io.Reader.next returned got
        and last Hider.pass(_, given) returned passed
        and given == got
        and passed == result
    }

    chunk = @file.next() else return @hider.pass(none)
    @hash.add(chunk)

    // The reader may be far ahead, so the bytes still needed aren't moved for every chunk.
    if start - @stored_from > @stored.size / 2 {
      @stored.remove_range(0, start - @stored_from)
      @stored_from = start
    }

    @stored.extend(chunk)
    @hider.pass(chunk)
  }) catch e {
    fail match e {
      io.Error { reason: :busy, .. } => changed(@input)  // It got shorter while it was open.
      io.Error(error) => unreadable(@input, error)
      mbox.FormatError(_) => refused(@input, separators.refusal_of_start(@stored))
      mbox.TooLargeError(_) => panic("messages have no size limit")
    }
  }
}

// The digest of all that has been read.
pub fn Source.digest(self) -> [u8; 32] { @hash.digest() }

pub fn changed(input: Input) -> BadInput {
  BadInput { name: input.name, reason: "changed during the merge" }
}

fn refused(input: Input, refusal: separators.Refusal) -> BadInput {
  BadInput { name: input.name, reason: refusal.reason }
}

pub fn unreadable(input: Input, error: io.Error) -> BadInput {
  BadInput { name: input.name, reason: "{error.reason}" }
}
