#!/bin/sh
# Tests the output and exit codes of the built program, $PROGRAM. It runs in an empty folder.
set -eu

# Runs a command, saves what it prints in the files out and err, and checks its exit code.
expect_exit() {
  expected_code=$1
  shift
  code=0
  "$@" > out 2> err || code=$?
  if [ "$code" != "$expected_code" ]; then
    echo "$*: expected exit code $expected_code, but got $code: $(cat err)"
    exit 1
  fi
}

expect_text() {
  grep -qF -- "$2" "$1" || { echo "expected '$2' in $1, but got: $(cat "$1")"; exit 1; }
}

printf 'accession,marker,call\np,m,A\nq,m,T\nr,m,\ns,m,T\n' > batch.csv
expect_exit 0 "$PROGRAM" init db
expect_exit 0 "$PROGRAM" load db batch.csv
expect_text out 'saved: 4 results for 4 accessions'

expect_exit 0 "$PROGRAM" search db 'not m=A'
printf 'q\ns\n' | diff - out

# Neither command holds the lock while it waits for the other.
"$PROGRAM" search db m=T | sed -e '1i\
accession,marker,call' -e 's/$/,n,G/' | "$PROGRAM" load db - > out
expect_exit 0 "$PROGRAM" delete db q
expect_exit 0 "$PROGRAM" search db n=G
echo s | diff - out

# The sender dies in the middle of A/T.
printf 'accession,marker,call\np,m,T\nr,m,A' | expect_exit 1 "$PROGRAM" load db -
expect_text err "line 3: there's no line break"
printf 'accession,marker,call\np,m,T\nr,m,A' | expect_exit 1 "$PROGRAM" load db /dev/stdin
expect_text err "line 3: there's no line break"

# The longest argument that Linux allows is 128 KiB.
deep=$(awk 'BEGIN { for (i = 0; i < 25001; i++) { l = l "not("; r = r ")" }; print l "m=A" r }')
expect_exit 0 "$PROGRAM" search db "$deep"
echo s | diff - out

expect_exit 1 "$PROGRAM" search db 'm='
expect_exit 3 "$PROGRAM" search missing m=A
expect_text err 'no such file or folder'

# Output that can't be written is trouble with a file, and the message says if a change was saved.
to_full_disk() { "$PROGRAM" "$@" > /dev/full; }
printf 'accession,marker,call\nt,k,A\nu,k,A\n' > more.csv
expect_exit 3 to_full_disk load db more.csv
expect_text err 'seedbits: the change was saved, but: "standard output": the disk is full'
expect_exit 3 to_full_disk delete db t
expect_text err 'the change was saved'
expect_exit 0 "$PROGRAM" search db k=A
echo u | diff - out
printf 'accession,marker,call\nu,k,T\n' > retest.csv
for command in 'search db k=A' 'check db' 'preview db retest.csv' 'preview db retest.csv --list'; do
  expect_exit 3 to_full_disk $command
  expect_text err 'seedbits: "standard output": the disk is full'
done
expect_exit 3 to_full_disk --help

# With its output closed, the store mustn't take that descriptor and have the report written into it.
expect_exit 3 sh -c '"$0" delete db u >&- 2>&-' "$PROGRAM"
expect_exit 0 "$PROGRAM" check db
expect_text out 'ok: 3 accessions, 3 deleted, 3 markers'

# A store with a damaged copy of its header is neither used nor mended unless the warning gets out.
errors_to_full_disk() { "$PROGRAM" "$@" 2> /dev/full; }
errors_closed() { "$PROGRAM" "$@" 2>&-; }
printf 'accession,marker,call\nv,k,A\n' > last.csv
printf X | dd of=db conv=notrunc 2> /dev/null
cp db damaged
for command in 'search db m=A' 'check db' 'preview db last.csv' 'load db last.csv' 'delete db p'; do
  for way in errors_to_full_disk errors_closed; do
    expect_exit 3 $way $command
    diff /dev/null out
    cmp db damaged
  done
done
expect_exit 0 "$PROGRAM" load db last.csv
expect_text err 'seedbits: warning: one copy of the header is damaged'
expect_exit 0 errors_to_full_disk check db

expect_exit 0 "$PROGRAM" --help
expect_text out usage
