# mboxmerge

Merges mbox files into one, and collapses the messages that are the same: those that share a
Message-ID, or that have none and whose bodies match apart from line endings, trailing spaces and
transfer encoding. The first copy survives, with the flags and keywords of all the copies. It's marked
deleted only if they all were.

    stet build -o tmp/mboxmerge
    tmp/mboxmerge -o merged.mbox examples/laptop.mbox examples/backup.mbox

It prints each dropped copy and its survivor. `#2` is the second message of that file.

    examples/backup.mbox #1 merged into examples/laptop.mbox #2 (output #2): same body
    examples/backup.mbox #3 merged into examples/laptop.mbox #1 (output #1): same Message-ID <lunch@example.com>
    5 read, 3 written, 2 dropped

If a dropped copy's body doesn't match its survivor's, its line says so, and the totals count it.

    b #1 merged into a #1 (output #1): same Message-ID <1@x>, different body
    2 read, 1 written, 1 dropped (1 with a different body)

**Before you delete the originals, check the "different body" lines.** The difference may be just a
mailing list's footer. But the survivor may have been cut off, or another message may have run into
the dropped copy, and that text isn't in the merged file. Look over the "same body" lines too, since
senders, dates and subjects aren't compared.

Name your most trusted file first. An existing output is only replaced with `--force`, and never if
it's an input. Name each file by itself, and don't join them with `cat`, which can hide one message
inside another.

A Status or X-Status field holds a sender's word, and no flags, if its value has more than four ASCII
letters, or more than one in lower case. A survivor keeps its first copy's words where they were, as
in `X-Original-X-Status: Delivered`. But a short word in capitals is still read as flags, so
`X-Status: DONE` marks a message as deleted.

A copy with a readable X-Mozilla-Status, which is Thunderbird's, is deleted only if that field says
so. Its other flags come from all its fields.

Some mailboxes neither quote a body's "From " lines nor give its length. So after a file's first line,
a "From " line is taken for a sentence, and stays in its message, if all of these are true:
- It has two or more words after "From".
- None of them is `Mon`, `Tue`, `Wed`, `Thu`, `Fri`, `Sat` or `Sun`.
- No line after it starts a header field, up to the next blank line, "From " line or end of the file.

In such a mailbox, any other line that looks like a separator still cuts its message in two, and most
of that line is lost. `From Fri 3 May 2024 at 10:30 we are shut.` does, and so does a line with a time
and a year if a later line of its paragraph starts with `Note:` or `https:`.

Memory holds one message at a time, and a few hundred bytes for each of the others, or about a
kilobyte for one with five keywords. But a Content-Length that's far too large makes it hold twice
that much of the file, and a run of messages with separators such as "From root" is held all at once.
NOTES.md has the finer rules.

| Exit code | Meaning |
|-|-|
| 0 | The merge is saved, and its report is printed, and saved if you asked. |
| 2 | A wrong command line, an input that can't be read or that changed, or a refused output or report file. Nothing is saved. |
| 3 | The output couldn't be saved. |
| 101 | The report couldn't be printed or saved, though the merge is saved. A crash has this code too. |
| 141 | The merge is saved, but the report's reader stopped early, as `head` does. |

## Saving the report
`--report FILE` saves the whole report once the merged file is saved. FILE holds exactly what the merge
would print without the option. The screen then shows only the "different body" lines, any counts of
keywords and flags, and the totals. The "same body" lines are just in FILE, so look them over there.

    tmp/mboxmerge --report merged.txt -o merged.mbox examples/laptop.mbox examples/backup.mbox

Like the merged file, a new FILE can be read only by its owner, and is never left half written. An
existing one is only replaced with `--force`, and never if it's an input or the merged file. A merge
that fails leaves it as it was. If FILE can't be saved, the merged file stays, nothing is printed on
standard output, and the exit code is 101. Warnings stay on standard error, and aren't saved.

## Gmail's labels
A Gmail Takeout keeps each message's folders and state in an X-Gmail-Labels field. `--gmail` turns
these into flags and keywords, which combine across copies as others do, and removes the field from
the survivors. Labels match exactly, in their own case. A copy with the field, even an empty one, is:
- seen unless it has `Unread`;
- flagged if it has `Starred`;
- a draft if it has `Draft` or `Drafts`;
- deleted exactly when it has `Trash`, whatever its X-Status says, unless a readable X-Mozilla-Status
  decides.

Its other fields still add their other flags and keywords. Every label but those five and `Opened`
becomes a keyword, even `Inbox` and `Spam`. A space becomes `_`, and an underscore, percent sign, comma
or ASCII control character becomes `%` and two hexadecimal digits. So `Tax 2024` gives `Tax_2024`, and
`Tax_2024` gives `Tax%5F2024`.

**Only Gmail's English names are known.** An export in another language comes out all seen, with its
own words as keywords.

Labels are compared after they're decoded. So two that differ only in the damaged bytes of an encoded
word, such as `=?UTF-8?Q?a=81?=` and `=?UTF-8?Q?a=8D?=`, are one label.

So that you can compare the result with Gmail, the report then counts the survivors that have each
keyword, whatever its source, and each of four flags.

    b #1 merged into a #1 (output #1): same Message-ID <1@x>
    keyword Inbox: 2
    keyword Tax_2024: 1
    flags: 2 seen, 1 flagged, 0 draft, 0 deleted
    3 read, 2 written, 1 dropped

Without `--gmail`, a survivor keeps its first copy's field, and the other copies' labels are lost. A
warning on standard error says how many copies had the field. If you see it, merge the original files
again with the option.

## What's proved
These hold for every merge that succeeds. That a merge does succeed is only tested.

**Reading.** Every file that's named is read, in order, until extra/mbox finds no more messages in it.
Each message that's found is given a fate. Finding where a message starts and ends, keeping its
sentences whole and undoing its quoting are only tested.

**Deciding.** Given each message's Message-ID or fingerprint, and its flags, whose reading is only
tested:
- Each message is chosen to survive, or is merged into exactly one earlier survivor that's the same.
- Just the first copy survives. Different Message-IDs are never collapsed, and nor is a message that
  has one with a message that has none.
- A survivor is given exactly the flags and keywords that its copies have, and is deleted exactly
  when they all are.

**Gmail's labels,** with `--gmail`. Given the labels in each of a copy's fields, whose finding,
decoding and splitting are only tested:
- Each label but the six gives the copy, and so its survivor, a keyword from which that label can be
  got back. So two labels that differ once they're decoded never become one keyword. The exact
  spelling is only tested.
- A copy that has the field and no readable X-Mozilla-Status is deleted exactly when its first field
  has `Trash`. Which X-Mozilla-Status is readable is only tested.

**Writing.** The files are read again, and each survivor is passed on to be saved once, in order, with
the flags that it was given. No dropped copy is.
- Its Status, X-Status and X-Keywords fields show exactly those flags, and none of Thunderbird's
  fields of flags is left. With `--gmail`, nor is any X-Gmail-Labels field.
- What follows its first blank line is its old body, byte for byte. Finding where the old body began
  is only tested.
- It keeps its separator's sender, and its separator's date if that could be read.

This proof stops at the message that extra/mbox is given, and at the call that adds the result to the
file. So the separator line, the quoting and the saving are only tested.

**Reporting.** After the save, the whole report has a line for each dropped copy, in order, then any
counts of keywords and flags, then the totals, and nothing else. Each line is made from that copy's
place, its survivor's place and the survivor's number in the output. A copy is noted as different
exactly when its body's fingerprint isn't its survivor's. The totals are made from the true number
read and the list of dropped copies. The counts are those of the flags that the survivors are written
with, and have each of their keywords once, in byte order. Putting all these into words, printing the
counts just with `--gmail`, and counting the different ones, are only tested.

Without `--report`, just that is printed. With it, the same lines are passed on to be saved, once each
and in order. As for the merged file, this proof stops at the call that adds them to the file. Nothing
is printed until that save has succeeded. Then the report is printed without the lines of the copies
that aren't different, and no copy whose fingerprint differs from its survivor's is left out.

**Your files.** The only changes that the program makes to any file are to save the output and the
report that you named. The output's save doesn't begin until the system has said that there's no such
file or, with `--force`, that it's none of the inputs. The report's doesn't begin until the output's
has succeeded. It isn't allowed to finish until the system has said the same of its file, and that it
isn't the merged file. A merge that failed never exits with 0.

## What's only tested
Besides the parts that are named above:
- That a fingerprint, which is a SHA-256, ignores what it should and nothing else.
- That a word gives no flags, and that Thunderbird decides whether its copy is deleted.
- That a copy is seen, flagged or a draft as its labels say, and the warning about unmerged labels.
- That a survivor keeps its words and the rest of its header, and that a malformed one is repaired.
- The whole file and report, against a plain model on up to six generated mailboxes, and that
  generated bodies come back from the file unchanged.
- That a kill, a power loss or a failing disk leaves the old output or the whole new one, and the same
  for a saved report.
- That a refused report file stops the merge before anything is saved, and that new files are private.

## What's checked on each run
- That the second reading of each input has the same SHA-256 as the first. The fates go by position,
  so it's this check that ties them to the messages that are written.
- That the output and the report's file are still free to be written, just before each is saved.
- That the program writes only those two files, which the runtime enforces.
