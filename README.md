# mboxmerge

Merges mbox files into one, and collapses the messages that are the same: those that share a
Message-ID, or that have none and whose bodies match apart from line endings, trailing spaces and
transfer encoding. The first copy survives, with the flags and keywords of all the copies. It's marked
deleted only if they all were.

    stet build -o tmp/mboxmerge
    tmp/mboxmerge -o merged.mbox examples/laptop.mbox examples/backup.mbox

It prints each dropped copy and its survivor. `#2` is the second message of that file.

    examples/backup.mbox #1 merged into examples/laptop.mbox #2 (output #2): same body
    examples/backup.mbox #3 merged into examples/laptop.mbox #1 (output #1): same Message-ID <lunch@example.com>
    5 read, 3 written, 2 dropped

Name your most trusted file first. Before you delete the originals, look over the "same body" lines,
since senders, dates and subjects aren't compared. An existing output is only replaced with `--force`,
and never if it's an input. Memory holds one message at a time, and a few hundred bytes for each of
the others. NOTES.md has the finer rules.

| Exit code | Meaning |
|-|-|
| 0 | The merge is saved, and its report is printed. |
| 2 | A wrong command line, an input that can't be read or that changed, or a refused output. Nothing is saved. |
| 3 | The output couldn't be saved. |
| 101 | The report couldn't be printed, though the merge is saved. A crash has this code too. |
| 141 | The merge is saved, but the report's reader stopped early, as `head` does. |

## What's proved
Given each message's Message-ID or fingerprint, and its flags:
- Each message is chosen to survive, or is merged into exactly one earlier survivor that's the same.
- Just the first copy survives. Different Message-IDs are never collapsed, and nor is a message that
  has one with a message that has none.
- A survivor is given exactly the flags and keywords that its copies have, and is deleted exactly
  when they all are.

It's also proved that replacing a message's flags keeps its body's bytes at the end of it.

## What's only tested
- Splitting files into messages, reading Message-IDs and flags, and fingerprinting with SHA-256.
- That the file and the report follow those choices, with the survivors in order, and that each body
  and its flags read back. Both are compared with a plain model on generated mailboxes.
- That a kill, a power loss or a failing disk leaves the old output or the whole new one.

Each run checks that no input changed while it was being merged, and that the output isn't an input.
The runtime lets the program write only its output.
