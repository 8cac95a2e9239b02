# Reviews

## 2027-01-07, at 4221ef5
Three bugs, all on unusual input. None was found in `--report`.

### Tried on the built program
- Twelve merges of 16,000 messages against a separate model, with quoted, unquoted and Content-Length
  mailboxes, both line endings, `--gmail` and `--report`. Bodies, flags and reports were right.
- 70,000 malformed mailboxes, each merged again with its own output. Nothing crashed or was refused.
  About 900 changed a little the second time. The dozen or so that were read had garbled headers, and
  aren't counted as bugs.
- 24,000 pairs of nested multiparts in different encodings, line endings and trailing spaces (bug 3).
- Thirty hostile shapes of 200,000 pieces, each in about a second or less, and 3 million messages
  in 17 s.
- Links, pipes, devices and odd names as the input, output or report. An input that grows or is
  replaced, a report's name taken during the merge, two merges at once, a kill, and a report too
  large to save.

### Bugs
The commands use `S='From a@x Thu Jan  1 00:00:00 2015'`.

**1. Messages whose lines end in CR alone vanish, if they lie between ordinary ones.**

    printf "$S\nMessage-ID: <1@x>\n\none\n\n" > a
    printf "$S\rMessage-ID: <2@x>\r\ronly here\r\r" >> a
    printf "$S\nMessage-ID: <3@x>\n\nthree\n\n" >> a
    tmp/main -o out a

- Right answer: `only here` is in `out`, or the file is refused, as one that starts with such a
  message is. SPEC.md says that every input message is written or listed as a duplicate.
- What it did: `2 read, 2 written, 0 dropped`, exit code 0 and no warning. `<2@x>` is nowhere in `out`,
  and `<3@x>` is dated 1970. A run of 1,000 such messages vanished in the same way.
- A user gets this file by joining an old Mac's mailbox between two others. README.md warns that
  `cat` can hide one message inside another, but these are gone, with no "different body" line.

**2. An input is deleted, if it's what a stopped merge left behind.** Kill a large
`tmp/main -o out big` while it's saving. Then try to recover its messages:

    tmp/main -o out .out.*.saving~ examples/laptop.mbox

- Right answer: the file is merged or refused, and is still there. NOTES.md says that the next save
  removes a leftover, but this one is named as an input, and rule 7 says that those are never changed.
- What it did: deleted the input, saved nothing, and exited with 2 and "changed during the merge".
  That loses mail only if the originals are gone too.

**3. A trailing space after a part's header makes a body different.**

    printf "$S\nContent-Type: multipart/mixed; boundary=b\n\n" > p
    printf -- "--b\nContent-Transfer-Encoding: 7bit\n\nTotal: 5\n--b--\n\n" >> p
    sed '6s/$/ /' p > q
    tmp/main -o out p q

- Right answer: `2 read, 1 written, 1 dropped`. The bodies differ only by a trailing space, on the
  blank line after the part's header, and SPEC.md says that those are normalized.
- What it did: `2 read, 2 written, 0 dropped`. With a shared Message-ID, the copy is wrongly marked
  "different body". The same happens if the part's text starts with an indented or a blank line.

### Gaps for the owner to decide
Each was tried, and could hurt a user.
- **Should `--force --report` replace a mailbox?** With FILE forgotten, as in
  `--force -o out --report *.mbox`, the first mailbox is replaced by the report and isn't merged. The
  exit code is 0. The ticket does say that any file is replaced.
- **Should `--report` hide the "same body" lines?** Two notes with no Message-ID, different subjects
  and empty bodies become one, and the screen shows only `2 read, 1 written, 1 dropped`. The ticket
  asks for this, but README.md says that those lines need a look too.
- **Should a line of spaces end a message's own header?** It doesn't, so in `Subject: s\n \nTotal: 1\n`
  the total is header. A copy with `Total: 2` is dropped, and isn't marked "different body".
- **Should a tab after a fold be part of a Gmail label?** `Inbox,\n\tUnread` comes out seen, with the
  keyword `%09Unread`.
- **Should a message after damage be warned of?** If NUL bytes come just before its separator, as a
  crash can leave them, it becomes part of the message before it. The report says nothing, unless
  that one is a dropped copy.

These limits are as README.md or NOTES.md gives them, and earlier tickets accepted them:
- `X-Status: DONE` or `PAID` marks a lone message as deleted, so a mail program may expunge it.
- An unquoted `From Fri 3 May 2024 at 10:30 we are shut.` cuts its message in two and loses those
  words, with no warning.
- A first copy that was cut short survives, and the whole one is dropped as "different body".
- A German Takeout's unread and trashed mail comes out seen and not deleted.
