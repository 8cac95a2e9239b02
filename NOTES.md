# Notes

## Open questions
None.

## Rules that must always hold
1. No message goes missing: each one is written, or is listed as a duplicate of exactly one written
   message. A file is refused if messages would be left out because their lines end in CR.
2. Messages with different Message-IDs are never collapsed, and nor is a message that has one with a
   message that has none. A known bug breaks this: an ID that's folded at a space matches the ID
   without the space. Another misses a match: a comment with `\)` keeps an ID from matching.
3. Each message is written once, where it first appeared.
4. A survivor has every flag and keyword of every copy, and no others, apart from deleted. With
   `--gmail`, that includes a keyword for each label but Opened, Unread, Starred, Draft, Drafts and
   Trash, and two labels that differ once they're decoded never become one keyword.
5. A survivor is marked deleted only if every copy was, even if one is in Gmail's Trash. Neither a
   sender's word nor a mark that Thunderbird contradicts makes a copy deleted.
6. A survivor's body is the bytes of its first copy.
7. No run changes or deletes an input, and no report replaces a mailbox. Neither the merged file nor a
   saved report is ever half written, and a merge that fails leaves the report's file as it was, or
   absent.
8. A dropped copy is marked "different body" exactly when its body differs from its survivor's, and
   each such copy is shown on standard output, even with `--report`.
9. A sentence that starts with "From ", as defined below, stays whole in its own message.
10. The report's counts are those of the merged file.
11. The saved report is, byte for byte, what the same merge prints without `--report`.
12. Gmail's labels never affect which messages collapse, and storing a mailbox with LF or with CR LF
    never changes which of its texts match.

## Other rules
### Finding messages
- Inputs are read as mboxrd, and the output is written that way. A body's bytes are those that an
  mboxrd reader gets back, except that a last line without a line ending gets one.
- A "From " line is a sentence if it has two or more words after "From", none of them is `Mon`, `Tue`,
  `Wed`, `Thu`, `Fri`, `Sat` or `Sun`, and no line after it starts a header field, up to the next blank
  line, "From " line or end of the file. So a later `Note:` or `https:` in its paragraph rules it out.
  A file's first line is never a sentence, and blank lines before it don't count. If a message has no
  fields and starts with a sentence, quoted or not, that starts its body.
- A "From " line that isn't a sentence starts a message if the rest of it has a time and a year, is
  just an address, starts with a lone dash or is empty. Any other, such as "From root", does so only
  between a blank line and a header that has a Message-ID, From or Subject, and can't start a file.
- A Content-Length is believed if it ends exactly at a separator or at the end of the file, but not at
  a sentence. Just before or after a line such as "From root", it doesn't keep a separator of the usual
  kind inside a body.
- A believed length is warned of just if it takes in a "From " line that has a blank line before it, and
  after it a header with a Message-ID, From or Subject. That goes for a message whose lines end in CR
  alone too, and then its file isn't refused.
- A file is refused for its CRs if a separator has more than white space between a CR and the next
  LF. That includes a "From " line, at the file's start or after an LF, that would start a message if
  the lone CRs up to its LF were LFs.
- The "folder internal data" message of Dovecot and Alpine is merged like any other.

### Comparing messages
- Message-IDs are compared byte for byte, in their own case, without folding, angle brackets or the
  comments around those, apart from the bugs beside rule 2. A malformed one is compared whole. An empty
  one, such as `<>`, is no Message-ID, and of several the first counts.
- A fingerprint takes CR LF, LF and a lone CR for line endings, and tabs for spaces. It ignores blank
  lines at the end of a body or a part, since mailboxes disagree about those.
- In quoted-printable text, `=0D` just before the end of a line is part of that one line ending, in
  every part and attached message. Padding or a soft line break in between makes no difference.
- Each part of a multipart is decoded by itself. Its boundaries, and its parts' headers apart from
  Content-Transfer-Encoding, count as body, and so does any line there that isn't a field. Charsets
  aren't converted. An attached message is decoded and then read in the same way, up to eight deep.
- A binary part is compared exactly once it's decoded. One with no NUL is text, whatever its type.
- Damaged Base64 or uuencode, and an unknown encoding, are compared undecoded. Base64 without its
  padding is damaged. The file name on uuencode's `begin` line isn't compared.

### Flags and keywords
- The flags are seen, old, answered, flagged, draft and deleted. They and the keywords are read from
  Status, X-Status, X-Keywords and Thunderbird's X-Mozilla fields, and written to the first three.
- A Status or X-Status holds a sender's word, and no flags, if its value has more than four ASCII
  letters, or more than one in lower case. Its folded lines count, but not a stray line after those. A
  survivor keeps its first copy's words where they were, as in `X-Original-X-Status: Delivered`.
- An X-Mozilla-Status is readable if it's a hexadecimal number up to FFFF. A copy that has readable ones
  is deleted only if they all say so, and its other flags come from all its fields. The forwarded mark
  becomes the keyword `$Forwarded`, even in a number above FFFF.
- Keywords keep their case. One that has an ASCII control character or isn't UTF-8 is
  percent-encoded.

### Gmail's labels, with `--gmail`
- A copy with an X-Gmail-Labels field, even an empty one, is seen unless it has `Unread`, flagged if it
  has `Starred`, and a draft if it has `Draft` or `Drafts`. It's deleted exactly when it has `Trash`,
  unless a readable X-Mozilla-Status decides. Its other fields add their other flags and keywords.
  Labels match in their own case. Of several fields, the first gives flags and all give keywords.
- Each such field in a copy's own header, with its name in any case, is unfolded, decoded and then split
  at commas. A label that's wholly in double quotes, apart from spaces outside them, may hold commas,
  and `""` in it is one quote. Any other quote is an ordinary character. Labels are then trimmed of
  spaces, and empty ones are ignored. A stray line after the field is no part of it.
- A tab is part of its label, even after a fold, unless it's at either end of the field. So `Unread`
  after a fold and a tab is the keyword `%09Unread`, and its copy is seen.
- A damaged encoded word is decoded as far as it can be, with U+FFFD for a byte that its charset
  doesn't have. So two labels that differ only in such bytes are one label.
- In a label's keyword, a space becomes `_`. An underscore, percent sign, comma or ASCII control
  character is percent-encoded, so `Tax_2024` gives `Tax%5F2024`. So is each byte beyond ASCII, if the
  label isn't UTF-8 outside its encoded words.

### A survivor's header
- A survivor has its first copy's header, without what belonged to the old file: X-UID, X-IMAPbase,
  Content-Length, X-Mozilla-Status, X-Mozilla-Status2 and X-Mozilla-Keys. So Thunderbird's "deleted on
  the IMAP server" mark is removed.
- A malformed header is repaired so that its body stays the same. It gets its blank line, and a line
  that isn't a field is indented, or is named X-Stray-Line if there's no field for it to continue. A
  byte-order mark at its start is removed. If a message's lines end in CR alone, after a separator
  that ends in LF, its header's get LF.
- A line that isn't a field may be the start of a body that has no blank line before it. But the
  header goes on to the first blank line if it would otherwise miss its Message-ID, From, Subject,
  X-Status or flags.
- A survivor's separator has its first copy's sender, with _ for a space, and its date in UTC. If that
  date can't be read, as when it has a zone's name or no seconds, the Date field's is used, or else
  the start of 1970.

### The report and the warnings
- The totals say how many dropped copies had a different body, if any did.
- The report shows U+FFFD for a character that a terminal would act on, such as a direction mark, in
  a keyword as in a Message-ID. The merged file has the keyword itself.
- Warnings follow the report, on standard error, so they only come with exit code 0 and aren't saved.
  First there's one for each copy, written or dropped, whose length may hide a message, in order. The
  one about labels is last. It counts dropped copies too, and those whose field is empty.

### Files
- Each input is read twice, so it has to be a regular file. Inputs aren't locked, so another merge
  into the same output can remove a hidden `.saving~` file that this one is reading.
- The output's name is checked at the start and just before it's saved, so without `--force` only a
  file that appears in that last moment can be replaced.
- The report's name is checked at those two times too, and again just before the report is saved. By
  then the merge is saved, so a refusal has exit code 101. That's also when a report is found to be
  the output, if that only shows once the output exists, as with a link to it.
- A file looks like a mailbox if its first line that isn't blank starts with "From ", even if it's an old
  report. A lone CR ends a line, and an indented first line counts too if it's a separator of the usual
  kind, since such a file can be merged. Nor does a report replace a file that can't be read to tell.
- A merge that's stopped by Ctrl-C or a kill may leave a hidden `.saving~` file beside the output or
  the report, and the next save to that name removes it. If it's stopped between the two saves, the
  merged file is new and the report's file is as it was.
- A save whose hidden name is in use takes the next, with `-2` and so on. An input is refused if it has
  any of those names up to the first that's free, or is linked to one, at the start or just before that
  save. Rename it, or merge it into another output. If the merged file has one of the report's hidden
  names, it's kept, and the report isn't saved.
