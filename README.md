# mboxmerge

Mail from old laptops, exports and backups often ends up as several mbox files that overlap. mboxmerge
merges them into one file that has each message once, and tells you which copies it dropped. It never
changes the mailboxes that it merges.

Two messages are the same if they share a Message-ID. If neither has one, they're the same if their
bodies match apart from line endings, trailing spaces and transfer encoding. The first copy survives,
and gets the flags and keywords of all the copies. It's marked deleted only if they all were.

## Running a merge
Run these commands in order, from the project's top folder. The first builds the program, and the second
merges two sample mailboxes.

    stet build -o tmp/mboxmerge
    tmp/mboxmerge -o tmp/merged.mbox examples/laptop.mbox examples/backup.mbox

The report lists each dropped copy and its survivor. `#2` means the second message of that file.

    examples/backup.mbox #1 merged into examples/laptop.mbox #2 (output #2): same body
    examples/backup.mbox #3 merged into examples/laptop.mbox #1 (output #1): same Message-ID <lunch@example.com>
    5 read, 3 written, 2 dropped

Name your most trusted file first, since its copies are the ones that survive. Name each file by
itself, because joining them with `cat` can hide one message inside another. The program won't replace
an existing file unless you add `--force`, so you'll need that to run an example again. A file that it
creates can be read only by you.

### Before you delete the originals
- **Check each line that ends in "different body".** That copy had its survivor's Message-ID, but other
  text, which isn't in the merged file. It may be just a mailing list's footer. But the survivor may
  have been cut short, or another message may have run into the dropped copy.
- **Look over the "same body" lines too.** Senders, dates and subjects aren't compared, so even two
  empty notes with different subjects become one.
- **Check each message whose "Content-Length may hide another message".** That warning means that its
  length takes in a "From " line with a header after it. If that's part of its text, as in a forwarded
  mailbox, all is well. If it's another message, remove the Content-Length in a copy of the file, and
  merge again. Until then that message is just quoted text, and is lost if this copy was dropped.

### Saving the report
A large merge has a long report, which `--report FILE` saves for you.

    tmp/mboxmerge --report tmp/report.txt -o tmp/reported.mbox examples/laptop.mbox examples/backup.mbox

The screen then shows only the "different body" lines, any counts of keywords and flags, and the
totals. The "same body" lines are only in FILE, so look them over there.

    5 read, 3 written, 2 dropped

Even with `--force`, the report never replaces an input, the merged file or anything that looks like a
mailbox.

### Merging a Gmail Takeout
A Takeout keeps each message's folders and state as labels, in an X-Gmail-Labels field. `--gmail` turns
`Unread`, `Starred`, `Draft`, `Drafts` and `Trash` into flags, ignores `Opened`, and makes a keyword of
every other label. These then combine across copies as other flags do.

    tmp/mboxmerge --gmail -o tmp/gmail.mbox examples/laptop.mbox examples/takeout.mbox

So that you can compare the result with Gmail, the report also counts the survivors that have each
keyword and each of four flags.

    examples/takeout.mbox #1 merged into examples/laptop.mbox #1 (output #1): same Message-ID <lunch@example.com>
    keyword Inbox: 2
    keyword Tax_2024: 1
    flags: 2 seen, 1 flagged, 0 draft, 0 deleted
    4 read, 3 written, 1 dropped

Without `--gmail`, a survivor keeps its first copy's field, and the other copies' labels are lost. A
warning then says how many copies had labels. If you see it, merge the originals again with the option.

### Exit codes
| Exit code | Meaning |
|-|-|
| 0 | The merge is saved, and its report is printed, and saved if you asked. There may be warnings. |
| 2 | The command line is wrong, an input can't be read or has changed, or a file is refused. Nothing is saved. |
| 3 | The merged file couldn't be saved. If only the last sync failed, it's there all the same. |
| 101 | The merge is saved, but the report couldn't be printed or saved. A crash has this code too. |
| 141 | The merge is saved, but the report's reader stopped early, as `head` does. |

## What's proved
`stet prove` shows that these rules hold for any input, where a test only tries some inputs. Those under
"Your files" hold for every run, and the others for every merge that succeeds. That a merge does succeed
is only tested.

**Reading.** Every file that's named is read to its end, in order, and no message that's found in it is
skipped. Finding the messages is only tested: where each starts and ends, its sender and date, and its
quoting. So it isn't proved that all of a file's text ends up in some message.

**Deciding.** These rules go by each message's flags and its Message-ID or, if it has none, its body's
fingerprint, which is a SHA-256 hash. Reading those from the message is only tested, and has known bugs
(see below).
- Each message either survives, or is merged into exactly one earlier survivor that's the same.
- Just the first copy survives. Different Message-IDs are never collapsed, and nor is a message that
  has one with a message that has none.
- A survivor has exactly the flags and keywords that its copies have, apart from deleted. It's
  deleted exactly when they all are.

**Gmail's labels.** These rules hold with `--gmail`. Finding, decoding and splitting a copy's labels are
only tested.
- Each label apart from `Opened`, `Unread`, `Starred`, `Draft`, `Drafts` and `Trash` becomes a keyword
  on the copy's survivor. Two labels that differ once they're decoded never become one keyword. The
  keyword's exact spelling is only tested.
- A copy that has X-Gmail-Labels and no readable X-Mozilla-Status is deleted exactly when its first
  X-Gmail-Labels has `Trash`. Which X-Mozilla-Status is readable is only tested.

**Writing.** Each survivor is passed on to be saved once, in order, and no dropped copy is.
- Its Status, X-Status and X-Keywords fields show exactly its flags and keywords. Thunderbird's fields
  of flags are gone and, with `--gmail`, so is X-Gmail-Labels.
- Its body is its first copy's, byte for byte. Finding where that body began is only tested.
- It keeps the sender that was read from its separator, and the date if one could be read.

Writing its separator line, and quoting its "From " lines, are only tested.

**Reporting.** The report comes after the merged file is saved. It has a line for each dropped copy, in
order, then any counts of keywords and flags, then the totals, and nothing else.
- Each line is made from the right places for that copy and its survivor, and the survivor's right
  number in the output.
- A copy counts as different exactly when its body's fingerprint isn't its survivor's.
- The totals are made from the true number read and the whole list of dropped copies.
- The survivors' keywords and flags are counted correctly, with each keyword once, in byte order.
- Without `--report`, the whole report is printed. With it, the same lines are passed on to be saved,
  once each and in order, and nothing goes to standard output until they're saved. Then all of it is
  printed except the lines of copies that aren't different.

Putting all this into words is only tested, and that includes the words "different body". So are adding
up the totals, and giving the counts just with `--gmail`.

**Your files.** The program changes files only by saving the output and the report that you named.
- Before the output's save begins, it has checked that there's no such file or, with `--force`, that
  it's none of the inputs.
- The report's save begins only after the output's has succeeded. It can't finish without the same
  check of its own file, and checks that it isn't the merged file and doesn't look like a mailbox.
  Telling what looks like one is only tested.
- Before either save begins, it has looked for the hidden `.saving~` files that the save may remove,
  and checked that none it found is an input or, for the report's save, the merged file. Finding those
  files is only tested.
- A merge that failed never exits with 0.

For both files, the saving itself is only tested.

## What's only tested
`stet test --scripts` tests the parts that are named above, and these rules too.
- A fingerprint ignores what it should and nothing else, and texts match in the same way whether a
  mailbox is stored with LF or CR LF.
- A sentence that starts with "From " stays in its message, and a file is refused if a separator in it
  ends in CR alone.
- The warnings about a Content-Length and about unmerged labels are given when they should be.
- A sender's word, as in `X-Status: Delivered`, gives no flags. Thunderbird decides whether its own copy
  is deleted, and a copy from Gmail is seen, flagged or a draft as its labels say.
- A survivor keeps the rest of its header, and a malformed one is repaired.
- The whole file and report match a plain model's on up to six generated mailboxes, and generated
  bodies come back from the file unchanged.
- A kill, a power loss or a failing disk leaves the old file or the whole new one, for both the output
  and a saved report.
- A refused report file stops the merge before anything is saved, and new files are private.

## What's checked on each run
- The second reading of each input has to have the same SHA-256 as the first. Messages are told apart by
  their positions, so it's this check that ties what was decided to what's written.
- The output and the report's file have to be still free to be written, just before each is saved.
- The runtime lets the program write only those two files.

## Known bugs
- A space on the blank line after a part's header makes a body different. Such a copy stays as a
  duplicate or, if it shares a Message-ID, is marked "different body".
- A Message-ID that's folded at a space matches the ID without the space, and not the one with it, so
  two different messages can be collapsed. A comment with `\)` in it keeps an ID from matching.
- Text after a lone CR in a field that's removed, as in `Content-Length: 20<CR>word`, is removed with it.

## Limits
NOTES.md has the finer rules. These are the ones that could surprise you.
- A mailbox from an old Mac, whose lines end in CR alone, is refused. Convert its line endings to LF.
- If a mailbox doesn't quote its bodies, a line that looks like a separator can cut a message in two,
  and most of that line is lost with no warning. `From Fri 3 May 2024 at 10:30 we are shut.` does this.
- A message joins the one before it, with no warning, if its separator is `From` with no space or comes
  straight after NUL bytes, which a crash can leave.
- A body with a Content-Length is taken as unquoted. If its mailbox quotes too, `>From here on` is
  written as `>>From here on`, and doesn't match the same line in a copy without the field.
- A line of spaces doesn't end a message's header, so the text from there to a blank line isn't compared.
- One NUL byte makes a part binary, and then it doesn't match its own copy with other line endings.
- A short word in capitals is read as flags, so `X-Status: DONE` marks a message as deleted. A status
  with no ASCII letters, such as `Status: 5.1.1`, is removed.
- Only Gmail's English labels are known. An export in another language comes out all seen and none
  deleted, with its own words as keywords.
- If a malformed header ends before its X-Gmail-Labels, those labels stay in the body, with no warning.
- A message whose header is garbled, or starts with a "From " line, may change a little if it's merged
  again.
- Memory holds one message at a time, at about five times its size, and from a few hundred bytes to a
  kilobyte for each of the others. But a Content-Length that's far too large makes it hold twice that
  much of the file, and a run of messages with separators such as "From root" is held all at once.
