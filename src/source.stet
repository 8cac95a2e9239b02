// Reads one input mailbox, a message at a time.
import io
import sha256 { Sha256 }
import system
import extra/mbox

pub data Input { name: Text, path: Path }

pub data BadInput { name: Text, reason: Text }

pub type Source { pub readonly input: Input, file: io.Reader, reader: mbox.Reader, hash: Sha256 }

pub fn open(input: Input) -> Source {
  claim before io.reader(path) { path == input.path }
  claim if succeeds { result.input == input }

  stat = io.stat(input.path) catch e { fail unreadable(input, e) }
  if stat is some(found) and found.kind != :file {
    // A pipe can't be read twice.
    fail BadInput { name: input.name, reason: "not a regular file" }
  }

  file = io.reader(input.path) catch e { fail unreadable(input, e) }
  var reader = mbox.Reader.new()
  reader.max_message_bytes = system.no_limit
  Source { input, file, reader, hash: Sha256.new() }
}

// Returns none at the end of the file.
pub fn Source.next(edit self) -> mbox.Message? {
  // Whatever extra/mbox finds is passed on, so no message is skipped or changed here.
  claim if succeeds {
    mbox.Reader.next.calls.size == 1 and last mbox.Reader.next returned found and found == result
  }

  claim @input == old @input

  @reader.next(() => {
    // So is all that's read from the file.
    claim if succeeds {
      io.Reader.next.calls.size == 1 and last io.Reader.next returned got and got == result
    }

    chunk = try @file.next()
    @hash.add(chunk)
    chunk
  }) catch e {
    fail match e {
      io.Error { reason: :busy, .. } => changed(@input)  // It got shorter while it was open.
      io.Error(error) => unreadable(@input, error)
      mbox.FormatError(_) => BadInput { name: @input.name, reason: "not an mbox file" }
      mbox.TooLargeError(_) => panic("messages have no size limit")
    }
  }
}

// The digest of all that has been read.
pub fn Source.digest(self) -> [u8; 32] { @hash.digest() }

pub fn changed(input: Input) -> BadInput {
  BadInput { name: input.name, reason: "changed during the merge" }
}

pub fn unreadable(input: Input, error: io.Error) -> BadInput {
  BadInput { name: input.name, reason: "{error.reason}" }
}
