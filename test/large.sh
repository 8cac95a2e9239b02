#!/bin/sh
# Runs the built program, $PROGRAM, on many messages, on many files and on one very large message.
set -eu

# Prints the messages numbered from $1 up to $2. Every other one has a Message-ID. Those from $3 up
# to $4 are seen.
messages() {
  awk -v from="$1" -v to="$2" -v seen_from="$3" -v seen_to="$4" 'BEGIN {
    for (n = from; n < to; n++) {
      print "From ann@example.com Thu Jan  1 00:00:01 2015"
      print "Subject: number " n
      if (n % 2) print "Message-ID: <" n "@example.com>"
      if (seen_from <= n && n < seen_to) print "Status: R"
      print "\nThis is message " n ".\n>From Ann\n"
    }
  }'
}

messages 0 200000 0 0 > a.mbox
messages 100000 300000 100000 300000 > b.mbox
"$PROGRAM" -o many.mbox a.mbox b.mbox > report
messages 0 300000 100000 300000 | cmp - many.mbox
[ "$(grep -c 'merged into' report)" = 100000 ]
[ "$(tail -n 1 report)" = '400000 read, 300000 written, 100000 dropped' ]

"$PROGRAM" --report saved -o reported.mbox a.mbox b.mbox > shown
cmp report saved
tail -n 1 report | cmp - shown
cmp many.mbox reported.mbox

# A report that's cut short by its reader doesn't cut the merge short.
{ "$PROGRAM" -o unread.mbox a.mbox b.mbox || echo "$?" > code; } | head -n 1 > /dev/null
[ "$(cat code)" = 141 ]
cmp many.mbox unread.mbox

# There are more mailboxes than the program may have open at once. Each overlaps the one before.
mkdir folders
for n in $(seq 100 399); do messages "$n" $((n + 2)) 0 0 > "folders/$n"; done
(ulimit -n 128 && "$PROGRAM" -o folders.mbox folders/* > report)
messages 100 401 0 0 | cmp - folders.mbox
[ "$(tail -n 1 report)" = '600 read, 301 written, 299 dropped' ]

# This message is over the 256 MiB to which the mbox reader is limited by default.
{
  printf 'From ann@example.com Thu Jan  1 00:00:01 2015\nSubject: large\n\n'
  yes 'One line of a very large message, with no Message-ID to know it by.' | head -n 4000000
  echo
} > large.mbox
"$PROGRAM" -o one.mbox large.mbox large.mbox > report
cmp large.mbox one.mbox
[ "$(tail -n 1 report)" = '2 read, 1 written, 1 dropped' ]

# A sender can write X-Keywords, so a great many keywords mustn't stall the merge.
awk 'BEGIN {
  printf "From ann@example.com Thu Jan  1 00:00:01 2015\nX-Keywords:"
  for (n = 0; n < 300000; n++) printf " k%d", n
  print "\n\nbody\n"
}' > keywords.mbox
"$PROGRAM" -o labeled.mbox keywords.mbox keywords.mbox > report
cmp keywords.mbox labeled.mbox

# Nor may a malformed header that has a great many fields.
awk 'BEGIN {
  print "From ann@example.com Thu Jan  1 00:00:01 2015"
  for (n = 0; n < 400000; n++) print (n < 200000 ? "A: b" : "Subject: c")
  print "stray\n\nbody\n"
}' > fields.mbox
"$PROGRAM" -o repaired.mbox fields.mbox fields.mbox > report
[ "$(tail -n 1 report)" = '2 read, 1 written, 1 dropped' ]

# Sentences stay in their messages wherever the file's chunks end, even before a long paragraph.
letters() {
  awk -v quote="$1" 'BEGIN {
    for (n = 0; n < 20000; n++) {
      print "From ann@example.com Thu Jan  1 00:00:01 2015\nMessage-ID: <" n ">\n"
      print quote "From 10:30 on 3 May 2024 we are shut."
      for (line = 0; line < (n == 0 ? 3000000 : n % 7); line++) print "Regards"
      print ""
    }
  }'
}

letters '' > sentences.mbox
"$PROGRAM" -o whole.mbox sentences.mbox > report
letters '>' | cmp - whole.mbox

# Each of many lengths takes in the next message, and one takes in 200,000 of them.
awk 'BEGIN {
  from = "From ann@example.com Thu Jan  1 00:00:01 2015"
  hidden = from "\nSubject: hidden\n\nFrom here\ron\n"
  for (n = 0; n < 100000; n++) {
    count = n == 0 ? 200000 : 1
    print from "\nMessage-ID: <" n ">\nContent-Length: " count * (length(hidden) + 1) "\n"
    while (count--) print hidden
  }
}' > lengths.mbox
"$PROGRAM" -o hiding.mbox lengths.mbox > report 2> warnings
[ "$(cat report)" = '100000 read, 100000 written, 0 dropped' ]
seq 100000 | sed 's/.*/mboxmerge: lengths.mbox #&: its Content-Length may hide another message/' |
  cmp - warnings

# A large mailbox whose lines end in CR alone is refused, wherever it's joined to another.
tr '\n' '\r' < b.mbox > mac.mbox
for parts in 'mac.mbox a.mbox' 'a.mbox mac.mbox a.mbox' 'a.mbox mac.mbox'; do
  cat $parts > joined.mbox
  if "$PROGRAM" -o refused.mbox joined.mbox 2> refusal; then exit 1; fi
  grep -q 'joined.mbox: has messages whose lines end in CR alone' refusal
done

# A large Takeout gives its labels to the mailbox that it overlaps.
messages 100000 300000 0 0 |
  awk '{ print } /^From / { print "X-Gmail-Labels: Inbox,Starred,Tax " n++ % 2 }' > takeout.mbox
"$PROGRAM" --gmail -o gmail.mbox a.mbox takeout.mbox > report
tail -n 5 report > counts
cmp counts - <<'END'
keyword Inbox: 200000
keyword Tax_0: 100000
keyword Tax_1: 100000
flags: 200000 seen, 200000 flagged, 0 draft, 0 deleted
400000 read, 300000 written, 100000 dropped
END
[ "$(grep -c '^X-Keywords: Inbox Tax_1$' gmail.mbox)" = 100000 ]
[ "$(grep -c '^X-Gmail-Labels' gmail.mbox)" = 0 ]

"$PROGRAM" -o unmerged.mbox a.mbox takeout.mbox > report 2> warning
grep -q 'Gmail labels on 200000 of the messages were not merged' warning

# Neither a great many labels, nor quotes and encoded words that never close, may stall the merge.
for format in 'k%d,' '"k%d,' '""k%d,' '=?UTF-8?Q?k%d,' '=?UTF-8?Q?k%d?=,' '\377k%d,'; do
  LC_ALL=C awk -v format="$format" 'BEGIN {
    printf "From ann@example.com Thu Jan  1 00:00:01 2015\nX-Gmail-Labels: "
    for (n = 0; n < 300000; n++) printf format, n
    print "\n\nbody\n"
  }' > labels.mbox
  "$PROGRAM" --gmail --force -o labeled.mbox labels.mbox labels.mbox > report
  [ "$(grep -c '^keyword .*: 1$' report)" = 300000 ]
done
