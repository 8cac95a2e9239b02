# mboxmerge

Merges mbox files into one, and collapses the messages that are the same: those that share a
Message-ID, or that have none and whose bodies match apart from line endings, trailing spaces and
transfer encoding. The first copy survives, with the flags and keywords of all the copies. It's marked
deleted only if they all were.

    stet build -o tmp/mboxmerge
    tmp/mboxmerge -o merged.mbox examples/laptop.mbox examples/backup.mbox

It prints each dropped copy and its survivor. `#2` is the second message of that file.

    examples/backup.mbox #1 merged into examples/laptop.mbox #2 (output #2): same body
    examples/backup.mbox #3 merged into examples/laptop.mbox #1 (output #1): same Message-ID <lunch@example.com>
    5 read, 3 written, 2 dropped

If a dropped copy's body doesn't match its survivor's, its line says so, and the totals count it.

    b #1 merged into a #1 (output #1): same Message-ID <1@x>, different body
    2 read, 1 written, 1 dropped (1 with a different body)

**Before you delete the originals, check the "different body" lines.** The difference may be just a
mailing list's footer. But the survivor may have been cut off, or another message may have run into
the dropped copy, and that text isn't in the merged file. Look over the "same body" lines too, since
senders, dates and subjects aren't compared.

Name your most trusted file first. An existing output is only replaced with `--force`, and never if
it's an input. Name each file by itself, and don't join them with `cat`, which can hide one message
inside another.

A merge that's killed may leave a hidden `.saving~` file, which the next save to the same name removes.
If that file is an input, under any name or link, the merge is refused. Rename the hidden file first, or
merge it into another output.

A file is refused if it has a message whose separator line ends in CR alone, as an old Mac's do. Convert
that mailbox's line endings to LF first.

A Status or X-Status field holds a sender's word, and no flags, if its value has more than four ASCII
letters, or more than one in lower case. A survivor keeps its first copy's words where they were, as
in `X-Original-X-Status: Delivered`. But a short word in capitals is still read as flags, so
`X-Status: DONE` marks a message as deleted.

A copy with a readable X-Mozilla-Status, which is Thunderbird's, is deleted only if that field says
so. Its other flags come from all its fields.

Some mailboxes neither quote a body's "From " lines nor give its length. So after a file's first line,
a "From " line is taken for a sentence, and stays in its message, if all of these are true:
- It has two or more words after "From".
- None of them is `Mon`, `Tue`, `Wed`, `Thu`, `Fri`, `Sat` or `Sun`.
- No line after it starts a header field, up to the next blank line, "From " line or end of the file.

In such a mailbox, any other line that looks like a separator still cuts its message in two, and most
of that line is lost. `From Fri 3 May 2024 at 10:30 we are shut.` does, and so does a line with a time
and a year if a later line of its paragraph starts with `Note:` or `https:`.

A Content-Length that ends exactly at a separator, or at the end of the file, is believed. A wrong one
can do that by chance, and then the messages that it takes in become quoted text in its own. So if it
takes in a "From " line that has a blank line before it, and after it a header with a Message-ID, From
or Subject, a warning follows the report on standard error. The exit code is still 0.

    mboxmerge: a #1: its Content-Length may hide another message

**Check each such message in its original file.** If the "From " line is part of its text, as in a
forwarded mailbox, all is well. If it starts another message, remove that Content-Length in a copy of
the file, and merge again. Until then it isn't a message of its own in the merged file, and isn't there
at all if this copy was dropped. There's no warning for a hidden message that has no blank line before
its separator, or none of those three fields.

Memory holds one message at a time, and a few hundred bytes for each of the others, or about a
kilobyte for one with five keywords. But a Content-Length that's far too large makes it hold twice
that much of the file, and a run of messages with separators such as "From root" is held all at once.
NOTES.md has the finer rules.

| Exit code | Meaning |
|-|-|
| 0 | The merge is saved, and its report is printed, and saved if you asked. |
| 2 | A wrong command line, an input that can't be read or that changed, or a refused input, output or report file. Nothing is saved. |
| 3 | The output couldn't be saved. |
| 101 | The report couldn't be printed or saved, though the merge is saved. A crash has this code too. |
| 141 | The merge is saved, but the report's reader stopped early, as `head` does. |

## Saving the report
`--report FILE` saves the whole report once the merged file is saved. FILE holds exactly what the merge
would print without the option. The screen then shows only the "different body" lines, any counts of
keywords and flags, and the totals. The "same body" lines are just in FILE, so look them over there.

    tmp/mboxmerge --report merged.txt -o merged.mbox examples/laptop.mbox examples/backup.mbox

Like the merged file, a new FILE can be read only by its owner, and is never left half written. An
existing one is only replaced with `--force`, and never if it's an input or the merged file. A merge
that fails leaves it as it was. If FILE can't be saved, the merged file stays, nothing is printed on
standard output, and the exit code is 101. Warnings stay on standard error, and aren't saved.

In case you forgot FILE, even `--force` doesn't replace a file that looks like a mailbox, which is one
whose first line that isn't blank starts with "From ". So an old report that starts with "From " is
refused as well. So is a file that can't be read to find out.

## Gmail's labels
A Gmail Takeout keeps each message's folders and state in an X-Gmail-Labels field. `--gmail` turns
these into flags and keywords, which combine across copies as others do, and removes the field from
the survivors. Labels match exactly, in their own case. A copy with the field, even an empty one, is:
- seen unless it has `Unread`;
- flagged if it has `Starred`;
- a draft if it has `Draft` or `Drafts`;
- deleted exactly when it has `Trash`, whatever its X-Status says, unless a readable X-Mozilla-Status
  decides.

Its other fields still add their other flags and keywords. Every label but those five and `Opened`
becomes a keyword, even `Inbox` and `Spam`. A space becomes `_`, and an underscore, percent sign, comma
or ASCII control character becomes `%` and two hexadecimal digits. So `Tax 2024` gives `Tax_2024`, and
`Tax_2024` gives `Tax%5F2024`.

**Only Gmail's English names are known.** An export in another language comes out all seen, with its
own words as keywords.

Labels are compared after they're decoded. So two that differ only in the damaged bytes of an encoded
word, such as `=?UTF-8?Q?a=81?=` and `=?UTF-8?Q?a=8D?=`, are one label.

So that you can compare the result with Gmail, the report then counts the survivors that have each
keyword, whatever its source, and each of four flags.

    b #1 merged into a #1 (output #1): same Message-ID <1@x>
    keyword Inbox: 2
    keyword Tax_2024: 1
    flags: 2 seen, 1 flagged, 0 draft, 0 deleted
    3 read, 2 written, 1 dropped

Without `--gmail`, a survivor keeps its first copy's field, and the other copies' labels are lost. A
warning on standard error says how many copies had the field. If you see it, merge the original files
again with the option.

## What's proved
The rules under "Your files" hold for every run, and the others for every merge that succeeds. That a
merge does succeed is only tested.

**Reading.** Every file that's named is read to its end, in order, and no message that's found in it is
skipped. Finding the messages is only tested: where each starts and ends, its sender and date, its
sentences and its quoting. So it isn't proved that all of a file's text ends up in some message.

**Deciding.** These rules go by each message's flags and its Message-ID or, if it has none, its body's
fingerprint. Reading those from the message is only tested.
- Each message either survives, or is merged into exactly one earlier survivor that's the same.
- Just the first copy survives. Different Message-IDs are never collapsed, and nor is a message that
  has one with a message that has none.
- A survivor has exactly the flags and keywords that its copies have, apart from deleted. It's
  deleted exactly when they all are.

**Gmail's labels,** with `--gmail`. Finding, decoding and splitting a copy's labels are only tested.
- Each label apart from `Opened`, `Unread`, `Starred`, `Draft`, `Drafts` and `Trash` becomes a keyword
  on the copy's survivor. Two labels that differ once they're decoded never become one keyword. The
  keyword's exact spelling is only tested.
- A copy that has X-Gmail-Labels and no readable X-Mozilla-Status is deleted exactly when its first
  X-Gmail-Labels has `Trash`. Which X-Mozilla-Status is readable is only tested.

**Writing.** Each survivor is passed on to be saved once, in order, and no dropped copy is.
- Its Status, X-Status and X-Keywords fields show exactly its flags and keywords. Thunderbird's fields
  of flags are gone and, with `--gmail`, so is X-Gmail-Labels.
- Its body is its first copy's, byte for byte. Finding where that body began is only tested.
- It keeps the sender that was read from its separator, and the date if one could be read.

Writing its separator line, and quoting its "From " lines, are only tested.

**Reporting.** The report comes after the merged file is saved. It has a line for each dropped copy, in
order, then any counts of keywords and flags, then the totals, and nothing else.
- Each line is made from the right places for that copy and its survivor, and the survivor's right
  number in the output.
- A copy counts as different exactly when its body's fingerprint isn't its survivor's.
- The totals are made from the true number read and the whole list of dropped copies.
- The survivors' keywords and flags are counted correctly, with each keyword once, in byte order.
- Without `--report`, the whole report is printed. With it, the same lines are passed on to be saved,
  once each and in order, and nothing goes to standard output until they're saved. Then all of it is
  printed except the lines of copies that aren't different.

Putting all this into words is only tested, and that includes the words "different body". So are adding
up the totals, and giving the counts just with `--gmail`.

**Your files.** The program changes files only by saving the output and the report that you named.
- Before the output's save begins, it has checked that there's no such file or, with `--force`, that
  it's none of the inputs.
- The report's save begins only after the output's has succeeded. It can't finish without the same
  check of its own file, and checks that it isn't the merged file and doesn't look like a mailbox.
  Telling what looks like one is only tested.
- Before either save begins, it has looked for the hidden `.saving~` files that the save may remove,
  and checked that none it found is an input. Finding those files is only tested.
- A merge that failed never exits with 0.

For both files, the saving itself is only tested.

## What's only tested
Besides the parts that are named above:
- That a fingerprint, which is a SHA-256, ignores what it should and nothing else, and that texts match
  in the same way whether a mailbox is stored with LF or CR LF.
- That a file is refused if a separator in it ends in CR alone.
- The warning that a Content-Length may hide another message.
- That a word gives no flags, and that Thunderbird decides whether its copy is deleted.
- That a copy is seen, flagged or a draft as its labels say, and the warning about unmerged labels.
- That a survivor keeps its words and the rest of its header, and that a malformed one is repaired.
- The whole file and report, against a plain model on up to six generated mailboxes, and that
  generated bodies come back from the file unchanged.
- That a kill, a power loss or a failing disk leaves the old output or the whole new one, and the same
  for a saved report.
- That a refused report file stops the merge before anything is saved, and that new files are private.

## What's checked on each run
- That the second reading of each input has the same SHA-256 as the first. The fates go by position,
  so it's this check that ties them to the messages that are written.
- That the output and the report's file are still free to be written, just before each is saved.
- That the program writes only those two files, which the runtime enforces.
