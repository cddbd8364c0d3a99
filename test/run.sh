#!/bin/sh
# Tests the built program, $PROGRAM, whose vector code is real here. It runs in an empty folder.
set -eu

# Random rows don't repeat, so apart from its last line the listing is what hexdump prints.
head -c 1000003 /dev/urandom > random
"$PROGRAM" dump random > listing
if command -v hexdump > /dev/null; then
  LC_ALL=C hexdump -C random | sed '$d' > expected
  sed '$d' listing | cmp - expected
fi

# A pipe gives the same listing, though its reads end in the middle of rows.
dd if=random bs=1001 2> /dev/null | "$PROGRAM" dump - | cmp - listing

# Runs the program, saves its messages in the file err, and checks its exit code.
expect_exit() {
  expected_code=$1
  shift
  code=0
  "$PROGRAM" "$@" 2> err || code=$?
  if [ "$code" != "$expected_code" ]; then
    echo "$*: expected exit code $expected_code, but got $code: $(cat err)"
    exit 1
  fi
}

# An input isn't overwritten, even if the shell opened it.
cp random input
expect_exit 2 dump - -o input < input
cmp input random
cp listing input
expect_exit 2 rebuild - random -o input < input
cmp input listing

# Redirected files and named pipes can be read.
"$PROGRAM" dump - < random | cmp - listing
mkfifo pipe
cat listing > pipe &
expect_exit 0 rebuild pipe random -o rebuilt
cmp rebuilt random
