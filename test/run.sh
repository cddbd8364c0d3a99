#!/bin/sh
# Tests the built program, $PROGRAM, whose vector code is real here. It runs in an empty folder.
set -eu

# Random rows don't repeat, so apart from its last line the listing is what hexdump prints.
head -c 1000003 /dev/urandom > random
"$PROGRAM" dump random > listing
if command -v hexdump > /dev/null; then
  LC_ALL=C hexdump -C random | sed '$d' > expected
  sed '$d' listing | cmp - expected
fi

# A pipe gives the same listing, though its reads end in the middle of rows.
dd if=random bs=1001 2> /dev/null | "$PROGRAM" dump - | cmp - listing
