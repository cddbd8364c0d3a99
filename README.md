# hexed

Edit a binary file in a text editor. `hexed dump` turns a file of any size into a hexadecimal
listing, and `hexed rebuild` turns the edited listing back into bytes.

Build it with `stet build -o tmp/hexed`, and put that on your PATH.

    $ { printf 'Hello, world!\n'; head -c 50 /dev/zero; printf 'bye'; } > greeting.bin
    $ hexed dump greeting.bin -o greeting.hex
    $ cat greeting.hex
    00000000  48 65 6c 6c 6f 2c 20 77  6f 72 6c 64 21 0a 00 00  |Hello, world!...|
    00000010  00 00 00 00 00 00 00 00  00 00 00 00 00 00 00 00  |................| * 3
    00000040  62 79 65                                          |bye|
    00000043  end, original crc32 3abcc592

Type over a byte's digits or its character, whichever is easier:

    $ sed 's/world/there/; s/62 79/42 79/' greeting.hex > edited.hex
    $ hexed rebuild edited.hex greeting.bin -o new.bin
    $ tr -d '\0' < new.bin; echo
    Hello, there!
    Bye

If you change both, they have to agree:

    $ sed 's/Hello/Jello/; s/48 65/43 65/' greeting.hex > edited.hex
    $ hexed rebuild edited.hex greeting.bin -o new.bin
    hexed: edited.hex:1: in row 00000000, byte 00000000 has the digits 43, but the character 'J', which is 4a
    hexed: nothing was written

`dump` prints the listing if there's no `-o`. Its file, or `rebuild`'s listing, can be `-` for
standard input. `rebuild -o` may name the original. The exit code is 1 for a listing that's refused,
and 2 for a wrong command line or a file that can't be read or written.

## The listing
- Offsets are hexadecimal, and each line has to start just where the one above stops.
- `* 3` means that the row appears three times in all, and an edit changes all three. To change just
  one, split the line into several, each with its own offset and count. Counts are decimal.
- A byte that isn't printable ASCII is shown as a dot, and stays as it is if you leave it alone.
- The end line has the file's size. To make the file longer or shorter, add or remove bytes at the
  end, in both columns, and correct that size.
- Leave the checksum alone. It's how `rebuild` knows that it has the file that was listed, so after
  you replace the original, dump it again.

## Speed
Rows are drawn and read with vector shuffles, and both commands stream, in about 5 MB of memory or
less. On four cores of a Xeon, with the inputs in the page cache and a disk that writes about 2 GB/s,
a 2 GiB disk image takes 3 s to dump to its 6 GB listing. It takes 0.9 s to rebuild, whether a few
rows were edited or one in five. Nearly all of that is the time that the disk takes.

- A save is synced as it's written, and a rebuilt file's long runs of zeros are reserved on the disk
  instead of written.
- `dump -o` takes two cores, and `rebuild` up to eight. Both take one if the output is a link or a
  device, and so does a rebuild that reads a pipe.
- A line whose spacing was changed is parsed, which takes about twenty times as long.

## What's proved, and what's tested
Proved, for every input:
- A byte is refused exactly when its digits and its character were both edited, and disagree.
  Otherwise it gets what was typed in either column, or stays as it was if neither was touched.
  The vector code's rule for one byte is proved to be the same.
- The offset check accepts a line only if it starts where the earlier ones stop, so the lines that
  it accepts never overlap or leave a gap. The stretch of lines that one core has rebuilt is likewise
  joined on only if it starts where the earlier ones stop, in the listing and in the file.
- Once either of those checks has failed on a parsed line, neither a stretch nor the pass on one core
  that finishes a rebuild can succeed.
- No line of a listing can crash the parser.

Only tested:
- That an unedited listing rebuilds the file, and that the vector code and the folding give the same
  listing as a plain version and the same rows as `hexdump -C`.
- That the parser reads a line correctly, that each line reaches the two checks with the right bytes
  of the original, and that their results are what's written. Generated edits are compared with a
  model.
- That the vector code, which reads most lines in place of the parser and checks their offsets
  itself, accepts only what the parser and the checks would, with the same result.
- That several cores give the same file and the same reports as one, and that the last pass takes up
  just where the accepted stretches stop.
- That a refusal, a signal, a failing disk or a power cut never leaves part of an output file.

Checked at run time: that the original is the file that was listed, by a CRC-32. That catches a
mistake, but not a forgery.
