#!/bin/sh
# Tests the output and exit codes of the built program, $PROGRAM. It runs in an empty folder.
set -eu

# Runs a command, saves what it prints in the files out and err, and checks its exit code.
expect_exit() {
  expected_code=$1
  shift
  code=0
  "$@" > out 2> err || code=$?
  if [ "$code" != "$expected_code" ]; then
    echo "$*: expected exit code $expected_code, but got $code: $(cat err)"
    exit 1
  fi
}

expect_text() {
  grep -qF -- "$2" "$1" || { echo "expected '$2' in $1, but got: $(cat "$1")"; exit 1; }
}

printf 'From ann Thu Jan  1 00:00:01 2015\nMessage-ID: <1>\n\nhello\n\n' > a.mbox
cp a.mbox b.mbox
expect_exit 0 "$PROGRAM" -o merged.mbox a.mbox b.mbox
cmp a.mbox merged.mbox
expect_text out 'b.mbox #1 merged into a.mbox #1 (output #1): same Message-ID <1>'

if [ -w /dev/full ]; then
  expect_exit 101 sh -c '"$PROGRAM" -o unreported.mbox a.mbox > /dev/full'
  expect_text err 'the merge is saved'
  cmp a.mbox unreported.mbox

  expect_exit 101 sh -c '"$PROGRAM" --report unprinted -o unprinted.mbox a.mbox > /dev/full'
  expect_text unprinted '1 read, 1 written, 0 dropped'
fi

expect_exit 2 "$PROGRAM" -o other.mbox missing
expect_text err 'no such file or folder'

mkdir reports
expect_exit 0 "$PROGRAM" --report reports/r -o reported.mbox a.mbox b.mbox
"$PROGRAM" --force -o reported.mbox a.mbox b.mbox | cmp - reports/r

for file in merged.mbox reports/r; do
  ls -l "$file" > mode
  expect_text mode '-rw-------'
done

ln -s a.mbox symbolic
ln a.mbox hard
for link in symbolic hard; do
  expect_exit 2 "$PROGRAM" --force -o "$link" a.mbox
  expect_text err 'is one of the inputs'
  expect_exit 2 "$PROGRAM" --force --report "$link" -o other.mbox a.mbox
  expect_text err "$link: is one of the inputs"
done

ln -s . here
ln -s merged.mbox alias
for report in here/merged.mbox alias; do
  expect_exit 2 "$PROGRAM" --force --report "$report" -o merged.mbox a.mbox
  expect_text err "$report: is also the merged file"
done

for report in merged.mbox alias; do
  expect_exit 2 "$PROGRAM" --force --report "$report" -o other.mbox a.mbox
  expect_text err "$report: looks like a mailbox"
done

# None of these can be saved, and the merge stays. The first leads to it, but only once it's saved.
ln -s kept.mbox dangling
ln -s loop loop
for report in dangling loop nowhere/r a.mbox/r reports /dev/stdout; do
  expect_exit 101 "$PROGRAM" --force --report "$report" -o kept.mbox a.mbox
  expect_text err 'the merge is saved, but not all its report'
  cmp /dev/null out
  cmp a.mbox kept.mbox
  rm kept.mbox
done

for report in dangling loop reports; do
  expect_exit 2 "$PROGRAM" --report "$report" -o other.mbox a.mbox
  expect_text err "$report: already exists"
done

# The runtime lets the program look at a save's hidden file, even if that isn't named.
leftover=.out.19f79b1921bbcfff.saving~
cp a.mbox "reports/$leftover"
ln "reports/$leftover" recovered
ln -s reports/out linked
for outputs in '-o reports/out' '-o linked' '-o other.mbox --report linked'; do
  expect_exit 2 "$PROGRAM" --force $outputs recovered
  expect_text err "would remove $leftover (rename it first)"
  cmp a.mbox "reports/$leftover"
done

mkfifo pipe
expect_exit 2 "$PROGRAM" -o other.mbox pipe
expect_text err 'pipe: not a regular file'

expect_exit 0 "$PROGRAM" --help
expect_text out usage
