#!/bin/sh
# Runs large files through the built program, $PROGRAM. Listings are piped, to spare the disk.
set -eu
. "$(dirname "$0")/helpers.sh"

# A round trip of 256 MiB, with long folds between rows that don't repeat.
for _ in 1 2 3 4; do
  head -c 50331649 /dev/urandom
  head -c 16777216 /dev/zero
done > mixed
"$PROGRAM" dump mixed | "$PROGRAM" rebuild - mixed -o rebuilt
cmp mixed rebuilt

# Every row of a text is edited, first in its characters and then in its digits.
seq 1000000 > text
edit_file < text > expected
"$PROGRAM" dump text > listing
awk -F '|' -v OFS='|' 'NF > 1 { gsub(/7/, "x", $2) } 1' listing | "$PROGRAM" rebuild - text -o rebuilt
cmp expected rebuilt
edit_digits < listing | "$PROGRAM" rebuild - text -o rebuilt
cmp expected rebuilt

# A listing in a file is rebuilt on all cores, and a mistake far into it has the same report.
long_text > text
edit_file < text > expected
"$PROGRAM" dump text -o listing
edit_digits < listing > edited
"$PROGRAM" rebuild edited text -o rebuilt
cmp expected rebuilt
sed 1000000d edited > gap
expect_refused 'gap:1000000: offset 00f42400 leaves a gap, so expected 00f423f0' gap text -o rebuilt
cmp expected rebuilt

# An original is refused if one byte differs, in the first stretch, a middle one or the last pass.
for at in 0 11000000 22888894; do
  cp text other
  printf x | dd of=other bs=1 seek=$at conv=notrunc 2> /dev/null
  expect_refused "listing:1430557: this listing wasn't made from other" listing other -o rebuilt
  cmp expected rebuilt
done

# Past 4 GiB, offsets have a ninth digit. The file is sparse, and the result is thrown away.
make_sparse_file
"$PROGRAM" dump sparse > listing
cat > expected <<'END'
00000000  00 00 00 00 00 00 00 00  00 00 00 00 00 00 00 00  |................| * 268435455
fffffff0  54 68 65 20 6c 61 73 74  20 72 6f 77 20 6f 66 20  |The last row of |
100000000  38 20 64 69 67 69 74 73  2c 20 61 6e 64 20 39 2e  |8 digits, and 9.|
100000010  end, original size 4294967312, checksum 3128b2ec
END
cmp expected listing
sed 's/and 9/and X/' listing | "$PROGRAM" rebuild - sparse -o /dev/null
sed 's/and 9/and X/; s/39 2e/30 2e/' listing |
  expect_refused 'in row 100000000, byte 10000000e has the digits 30' - sparse -o /dev/null
