#!/bin/sh
# Tests the built program, $PROGRAM, whose vector code is real here. It runs in an empty folder.
set -eu
. "$(dirname "$0")/helpers.sh"

# Random rows don't repeat, so apart from its last line the listing is what hexdump prints.
head -c 1000003 /dev/urandom > random
"$PROGRAM" dump random > listing
if command -v hexdump > /dev/null; then
  LC_ALL=C hexdump -C random | sed '$d' > expected
  sed '$d' listing | cmp - expected
fi

# A pipe gives the same listing, though its reads end in the middle of rows.
dd if=random bs=1001 2> /dev/null | "$PROGRAM" dump - | cmp - listing

# So does a save, which takes two cores.
"$PROGRAM" dump random -o saved
cmp saved listing

# An input isn't overwritten, even if the shell opened it.
cp random input
expect_exit 2 "$PROGRAM" dump - -o input < input
{ read -r _header; expect_exit 2 "$PROGRAM" dump - -o input; } < input
cmp input random
cp listing input
expect_exit 2 "$PROGRAM" rebuild - random -o input < input
cmp input listing

# An output keeps its permissions, a link stays a link, and a missing folder is reported.
chmod 751 input
ln -s input link
for out in input link; do
  echo old > input
  expect_exit 0 "$PROGRAM" dump random -o $out
  cmp input listing
  expect_exit 0 "$PROGRAM" rebuild listing random -o $out
  cmp input random
done
[ -L link ]
[ -n "$(find input -perm 751)" ]
expect_exit 2 "$PROGRAM" dump random -o missing/listing
expect_exit 2 "$PROGRAM" rebuild listing random -o missing/file

# Redirected files and named pipes can be read.
"$PROGRAM" dump - < random | cmp - listing
mkfifo pipe
cat listing > pipe &
expect_exit 0 "$PROGRAM" rebuild pipe random -o rebuilt
cmp rebuilt random

# A run that's stopped halfway leaves nothing behind, not even its temporary file.
mkdir stopped
"$PROGRAM" dump /dev/zero -o stopped/listing 2> /dev/null &
dumping=$!
"$PROGRAM" rebuild pipe random -o stopped/file 2> /dev/null &
rebuilding=$!
trap 'kill $dumping $rebuilding 2> /dev/null' EXIT
exec 3> pipe
head -n 50000 listing >&3
until [ "$(ls -A stopped | wc -l)" -eq 2 ]; do
  kill -0 $dumping $rebuilding
  sleep 0.1
done
kill $dumping $rebuilding
trap - EXIT
for process in $dumping $rebuilding; do
  expect_exit 143 wait "$process"
done
[ -z "$(ls -A stopped)" ]

# So does one that's on two cores, with a sync under way.
"$PROGRAM" dump /dev/urandom -o stopped/listing 2> /dev/null &
dumping=$!
until [ -n "$(find stopped -type f -size +20000)" ]; do kill -0 $dumping; done
kill $dumping
expect_exit 143 wait $dumping
[ -z "$(ls -A stopped)" ]

# So does one that's in the middle of a fold, here of a terabyte.
: > empty
printf '0 00 |.| * 1099511627776\n10000000000 end, original checksum 00000000\n' > fold
"$PROGRAM" rebuild fold empty -o stopped/file 2> /dev/null &
rebuilding=$!
until [ -n "$(find stopped -type f -size +1)" ]; do kill -0 $rebuilding; done
kill $rebuilding
expect_exit 143 wait $rebuilding
[ -z "$(ls -A stopped)" ]

# A text is matched by its bytes, even if they aren't UTF-8.
printf 'The first row...a\377\376b' > latin
"$PROGRAM" dump latin --find "$(printf '\377\376')" > found
"$PROGRAM" dump latin --range 17+2 | cmp - found
