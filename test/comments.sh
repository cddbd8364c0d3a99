#!/bin/sh
# Runs a large listing with comments through the built program, $PROGRAM.
set -eu
. "$(dirname "$0")/helpers.sh"

# The listing is long enough for all cores, and its characters are full of bars and #.
long_text | tr 12 '|#' > text
edit_file < text > expected
"$PROGRAM" dump text | edit_digits > listing

# It starts with more than one read of comments, and one row in a thousand has a copy of itself.
{
  seq 2000 | sed 's/^/# /'
  awk 'NR % 1000 == 0 { print "\t# " $0; $0 = $0 "# was " $0 " * 2" } 1' listing
  printf '# Révision 2'
} > edited
"$PROGRAM" rebuild edited text -o rebuilt
cmp expected rebuilt
cat edited | "$PROGRAM" rebuild - text -o piped
cmp expected piped

# A row that's commented out leaves a gap, and the report counts the 3,000 comments above it.
sed '/^00f423f0/s/^/#/' edited > gap
expect_refused 'gap:1003001: offset 00f42400 leaves a gap, so expected 00f423f0' gap text -o rebuilt
cmp expected rebuilt

# Every row is folded, one has a comment, and some cross the end of a read or a block.
for copies in 'p' 'p;p'; do
  seq 100000000000001 100000001000000 | sed "$copies" > folded
  "$PROGRAM" dump folded | sed '5s/$/  # note/' | "$PROGRAM" rebuild - folded -o rebuilt
  cmp folded rebuilt
done
