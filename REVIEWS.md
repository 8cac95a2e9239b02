# Reviews

## 2027-01-07, at 4221ef5
Three bugs, all on unusual input. None was found in `--report`.

### Tried on the built program
- Twelve merges of 16,000 messages against a separate model, with quoted, unquoted and Content-Length
  mailboxes, both line endings, `--gmail` and `--report`. Bodies, flags and reports were right.
- 70,000 malformed mailboxes, each merged again with its own output. Nothing crashed or was refused.
  About 900 changed a little the second time. The dozen or so that were read had garbled headers, and
  aren't counted as bugs.
- 24,000 pairs of nested multiparts in different encodings, line endings and trailing spaces (bug 3).
- Thirty hostile shapes of 200,000 pieces, each in about a second or less, and 3 million messages
  in 17 s.
- Links, pipes, devices and odd names as the input, output or report. An input that grows or is
  replaced, a report's name taken during the merge, two merges at once, a kill, and a report too
  large to save.

### Bugs
The commands use `S='From a@x Thu Jan  1 00:00:00 2015'`.

**1. Messages whose lines end in CR alone vanish, if they lie between ordinary ones.**

    printf "$S\nMessage-ID: <1@x>\n\none\n\n" > a
    printf "$S\rMessage-ID: <2@x>\r\ronly here\r\r" >> a
    printf "$S\nMessage-ID: <3@x>\n\nthree\n\n" >> a
    tmp/main -o out a

- Right answer: `only here` is in `out`, or the file is refused, as one that starts with such a
  message is. SPEC.md says that every input message is written or listed as a duplicate.
- What it did: `2 read, 2 written, 0 dropped`, exit code 0 and no warning. `<2@x>` is nowhere in `out`,
  and `<3@x>` is dated 1970. A run of 1,000 such messages vanished in the same way.
- A user gets this file by joining an old Mac's mailbox between two others. README.md warns that
  `cat` can hide one message inside another, but these are gone, with no "different body" line.

**2. An input is deleted, if it's what a stopped merge left behind.** Kill a large
`tmp/main -o out big` while it's saving. Then try to recover its messages:

    tmp/main -o out .out.*.saving~ examples/laptop.mbox

- Right answer: the file is merged or refused, and is still there. NOTES.md says that the next save
  removes a leftover, but this one is named as an input, and rule 7 says that those are never changed.
- What it did: deleted the input, saved nothing, and exited with 2 and "changed during the merge".
  That loses mail only if the originals are gone too.

**3. A trailing space after a part's header makes a body different.**

    printf "$S\nContent-Type: multipart/mixed; boundary=b\n\n" > p
    printf -- "--b\nContent-Transfer-Encoding: 7bit\n\nTotal: 5\n--b--\n\n" >> p
    sed '6s/$/ /' p > q
    tmp/main -o out p q

- Right answer: `2 read, 1 written, 1 dropped`. The bodies differ only by a trailing space, on the
  blank line after the part's header, and SPEC.md says that those are normalized.
- What it did: `2 read, 2 written, 0 dropped`. With a shared Message-ID, the copy is wrongly marked
  "different body". The same happens if the part's text starts with an indented or a blank line.

### Gaps for the owner to decide
Each was tried, and could hurt a user.
- **Should `--force --report` replace a mailbox?** With FILE forgotten, as in
  `--force -o out --report *.mbox`, the first mailbox is replaced by the report and isn't merged. The
  exit code is 0. The ticket does say that any file is replaced.
- **Should `--report` hide the "same body" lines?** Two notes with no Message-ID, different subjects
  and empty bodies become one, and the screen shows only `2 read, 1 written, 1 dropped`. The ticket
  asks for this, but README.md says that those lines need a look too.
- **Should a line of spaces end a message's own header?** It doesn't, so in `Subject: s\n \nTotal: 1\n`
  the total is header. A copy with `Total: 2` is dropped, and isn't marked "different body".
- **Should a tab after a fold be part of a Gmail label?** `Inbox,\n\tUnread` comes out seen, with the
  keyword `%09Unread`.
- **Should a message after damage be warned of?** If NUL bytes come just before its separator, as a
  crash can leave them, it becomes part of the message before it. The report says nothing, unless
  that one is a dropped copy.

These limits are as README.md or NOTES.md gives them, and earlier tickets accepted them:
- `X-Status: DONE` or `PAID` marks a lone message as deleted, so a mail program may expunge it.
- An unquoted `From Fri 3 May 2024 at 10:30 we are shut.` cuts its message in two and loses those
  words, with no warning.
- A first copy that was cut short survives, and the whole one is dropped as "different body".
- A German Takeout's unread and trashed mail comes out seen and not deleted.

## 2027-01-07, at a425e7c
Two more bugs, both in deciding which messages are the same. The code hasn't changed since the review
above, so its three bugs still stand.

### Tried on the built program
- The 48 sample messages in Python's email tests, each against copies with other line endings,
  trailing spaces or a Content-Length. Also quoted-printable as Perl and Python write it (bug 1),
  uuencode without its trailing spaces, and odd ways of naming an encoding.
- 16 pairs of Message-IDs, and some that Python had folded (bug 2). 23 forms of separator, 29 headers
  of flags and 15 of Gmail's labels.
- 60,000 malformed mailboxes with numbered words. Nothing crashed. Where no copy was dropped, every
  word came out, apart from those in "From " lines and replaced fields. 255 changed in a second merge,
  but none in its number of messages. The 25 that were read, from a shorter run, each had a message
  whose first line starts with "From " or ">From ".
- 903 runs with one file call made to fail, by `strace`, as denied, a disk error or a full disk. No
  input changed, no file was left half written, and the exit code was 0 only if both files were saved.
  If the last sync fails, the code is 3 though the output has been replaced.
- 80,000 input files in 4 s, and one of 4.6 GB in 31 s and 9 MB, with the right bytes. A million
  messages with Gmail's labels took 11 s and 885 MB. One message of 200 MB took 1 GB.

### Bugs
The commands use `S` as above. Remove `out` between merges.

**1. Copies that differ only in line endings aren't the same, if quoted-printable lines end in `=0D`.**

    printf "$S\nContent-Transfer-Encoding: quoted-printable\n\nDear Ann,=0D\nTotal: 5=0D\n\n" > lf
    sed 's/$/\r/' lf > crlf
    tmp/main -o out lf crlf

- Right answer: `2 read, 1 written, 1 dropped`. The files differ only in their line endings, and
  SPEC.md says that those are normalized.
- What it did: `2 read, 2 written, 0 dropped`. With a shared Message-ID, the copy is wrongly marked
  "different body", against rule 8. And `crlf` is dropped as "same body" after a plain message that has
  a blank line between `Dear Ann,` and `Total: 5`.
- This is ordinary mail: Perl's `encode_qp` writes it for any text with CR LF endings, such as a web
  form's. A user meets it by merging a mailbox stored with LF and one stored with CR LF.

**2. A Message-ID that's folded at a space is taken for a different ID.**

    printf "$S\nMessage-ID: <order 1 23@x>\n\none\n\n" > a
    printf "$S\nMessage-ID: <order 1\n 23@x>\n\none\n\n" > b
    printf "$S\nMessage-ID: <order 123@x>\n\nanother\n\n" > c
    tmp/main -o out a b
    tmp/main -o out b c

- Right answer: `a` and `b` collapse, and `b` and `c` don't. NOTES.md says that IDs are compared
  without folding, and unfolding a field leaves its space (RFC 5322, 2.2.3).
- What it did: the opposite. `a` and `b` are both written. `c` is dropped as "same Message-ID
  <order 123@x>, different body", so `another` isn't in `out`.
- It's rare, since an ID shouldn't have a space. But Python's `as_bytes` does fold a long one like
  this, and that copy then stays as a duplicate. The loss of `c` takes a coincidence as well. A
  sender's ID may also be folded where it had no space, and those copies do collapse today.
- A comment with an escaped bracket also hides an ID: `<1@x> (added by relay :-\))` doesn't collapse
  with `<1@x>`, though NOTES.md says that comments don't count.

### Gaps for the owner to decide
Each was tried, and could hurt a user.
- **Should a Content-Length be believed if it takes in a whole message?** It is, as NOTES.md says. In
  three mailboxes of 20,000 messages, stored with LF but with lengths counted for CR LF, one length
  ended at a later separator by chance. The message in between became quoted text in the one before
  it. The only sign was `19999 read`, and README.md doesn't warn of this.
- **Should a Content-Length mean that a body isn't quoted?** Some mailboxes both quote and give
  lengths. Two copies stored with the same `>From here on`, one with the field and one without, count as
  different bodies. The one with the field is written with `>>From here on`.
- **Should one NUL make text binary?** A quoted-printable text that ends in `=00` doesn't collapse
  with its own copy in CR LF.
- **Should `From` alone start a message?** `From ` does, but not once an editor has trimmed its space.
  That message then joins the one before it, with no warning.
- **Should a status in another script be kept as a word?** `Status: 处理中` and `Status: 5.1.1` give no
  flags and are removed, since only ASCII letters make a word.
- **Should labels after a stray line be warned of?** If the header ends before its X-Gmail-Labels, as
  NOTES.md allows, `--gmail` leaves that copy's labels in its body and says nothing.
