#!/bin/sh
# Tests the output and exit codes of the built program, $PROGRAM. It runs in an empty folder.
set -eu

# Runs a command, saves what it prints in the files out and err, and checks its exit code.
expect_exit() {
  expected_code=$1
  shift
  code=0
  "$@" > out 2> err || code=$?
  if [ "$code" != "$expected_code" ]; then
    echo "$*: expected exit code $expected_code, but got $code: $(cat err)"
    exit 1
  fi
}

expect_text() {
  grep -qF -- "$2" "$1" || { echo "expected '$2' in $1, but got: $(cat "$1")"; exit 1; }
}

printf 'at\tAE T\nread\tR IY D\nread\tR EH D\n' > list
expect_exit 0 "$PROGRAM" pack list -o packed
expect_exit 0 "$PROGRAM" unpack packed
diff list out

expect_exit 2 "$PROGRAM" pack - -o list < list
expect_text err "isn't a packed dictionary"

# The list only reaches its file once the pack has begun, since a pipe can't hold this much.
{ yes 'at AE T' | head -n 300000; cp list late; } | expect_exit 2 "$PROGRAM" pack - -o late
diff list late

head -c 20 packed > cut
expect_exit 1 "$PROGRAM" unpack cut
expect_text err damaged

expect_exit 2 "$PROGRAM" unpack missing
expect_text err 'no such file or folder'

to_full_disk() { "$PROGRAM" "$@" > /dev/full; }

for command in 'pack list -o packed' 'unpack packed' 'lookup packed' 'lookup packed at' \
    'explain packed' 'explain packed at' 'read packed' 'read packed at'; do
  expect_exit 2 to_full_disk $command < list
  expect_text err 'the disk is full'
  yes at | expect_exit 2 to_full_disk $command
  expect_text err 'the disk is full'
done

expect_exit 0 "$PROGRAM" --help
expect_text out usage
expect_text out 'read DICTIONARY [TEXT...]'
