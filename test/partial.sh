#!/bin/sh
# Runs partial listings of large files through the built program, $PROGRAM.
set -eu
. "$(dirname "$0")/helpers.sh"

# Past 4 GiB, offsets have a ninth digit. The file is sparse, and the result is thrown away.
make_sparse_file
"$PROGRAM" dump sparse --range 0x1000+1 --find 'row of ' > listing
cat > expected <<'END'
00000000  keep until 00001000
00001000  00 00 00 00 00 00 00 00  00 00 00 00 00 00 00 00  |................|
00001010  keep until fffffff0
fffffff0  54 68 65 20 6c 61 73 74  20 72 6f 77 20 6f 66 20  |The last row of |
100000000  keep until 100000010
100000010  end, original size 4294967312, checksum 3128b2ec
END
cmp expected listing
"$PROGRAM" rebuild listing sparse -o /dev/null

# A string that crosses a row's end is found in a long file, and edited in place.
long_text > text
sed 's/^123456\([89]\)$/edited\1/' text > expected
"$PROGRAM" dump text --find "$(printf '1234568\n1234569')" -o listing
[ "$(wc -l < listing)" = 5 ]
sed 's/123456\([89]\)/edited\1/' listing > edited
cp text other
"$PROGRAM" rebuild edited other -o other
cmp expected other

# Here the listing is long enough for all cores, and keep lines are all through it.
edit_file < text > expected
cat text | "$PROGRAM" dump - --find 7 > listing
[ "$(wc -c < listing)" -gt 33554432 ]
edit_digits < listing > edited
"$PROGRAM" rebuild edited text -o rebuilt
cmp expected rebuilt

# The longest pattern matches at every byte of a fold of 16 MiB, and at no others.
{ head -c 1000003 text; head -c 16777216 /dev/zero; head -c 1000003 text; } > mixed
"$PROGRAM" dump mixed --find-hex "$(printf '%0512d' 0)" > listing
"$PROGRAM" dump mixed --range 1000003+16777216 | cmp - listing
"$PROGRAM" rebuild listing mixed -o rebuilt
cmp mixed rebuilt
