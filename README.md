# hexed

`hexed` lets you change a binary file in an ordinary text editor. `hexed dump` turns a file of any size
into text, which is called its *listing*. You edit that, and `hexed rebuild` turns it back into bytes.
If the listing has a mistake, you're told which line it's on, and nothing is written.

## Editing a file
Build the program in this folder, put it on your PATH, and go somewhere to try it:

    $ stet build -o tmp/hexed
    $ PATH="$PWD/tmp:$PATH"
    $ cd "$(mktemp -d)"

Make a small file, and list it:

    $ { printf 'Hello, world!\n'; head -c 50 /dev/zero; printf 'bye'; } > greeting.bin
    $ hexed dump greeting.bin -o greeting.hex
    $ cat greeting.hex
    00000000  48 65 6c 6c 6f 2c 20 77  6f 72 6c 64 21 0a 00 00  |Hello, world!...|
    00000010  00 00 00 00 00 00 00 00  00 00 00 00 00 00 00 00  |................| * 3
    00000040  62 79 65                                          |bye|
    00000043  end, original size 67, checksum c3a2e510

Each *row* has an offset, up to 16 bytes as hexadecimal digits, and the same bytes as characters. Rows
that repeat are written once, with a count. That's called a *fold*, and the one that ends in `* 3`
stands for three rows of zeros. The last line is the *end line*, which identifies the file that was
listed, the *original*.

Type over a byte's digits or its character, whichever is easier. Here `sed` stands in for your editor.
Then give `rebuild` the edited listing and the original, so that it can tell which column you changed:

    $ sed 's/world/there/; s/62 79/42 79/' greeting.hex > edited.hex
    $ hexed rebuild edited.hex greeting.bin -o new.bin
    $ tr -d '\0' < new.bin; echo
    Hello, there!
    Bye

If you change both, they have to agree:

    $ sed 's/Hello/Jello/; s/48 65/43 65/' greeting.hex > edited.hex
    $ hexed rebuild edited.hex greeting.bin -o new.bin
    hexed: edited.hex:1: in row 00000000, byte 00000000 has the digits 43, but the character 'J', which is 4a
    hexed: nothing was written

`dump` prints the listing if there's no `-o`. Its file, or `rebuild`'s listing, can be `-` for
standard input. `rebuild -o` may name the original. The exit code is 1 for a listing that's refused,
and 2 for a wrong command line or a file that can't be read or written. It's 2 as well if the
original that would be replaced has changed during the run.

If others can't read the file that's named for a dump, or a rebuild's original, then a new file that
`-o` makes has mode 600, less the umask, and so does its temporary file. An output that already exists
keeps its mode, with its sticky bit. It loses set-user-ID, and keeps set-group-ID only if it keeps
its group.

## Listing only some parts
A large file's listing is too long for an editor, so name the places that you want. A *keep line*
stands for each stretch between them, and `rebuild` copies those bytes from the original.

    $ hexed dump greeting.bin --find bye --range 0x20+1
    00000000  keep until 00000020
    00000020  00 00 00 00 00 00 00 00  00 00 00 00 00 00 00 00  |................|
    00000030  keep until 00000040
    00000040  62 79 65                                          |bye|
    00000043  end, original size 67, checksum c3a2e510

A row is listed if it holds a byte that any of these options selects. They may be repeated and mixed.
- `--range START..END` selects the bytes from START up to, but not including, END. You can also write
  `--range START+LENGTH`, or `--range START..` for the rest of the file. Numbers are decimal, or
  hexadecimal after `0x`. A decimal with a leading zero is refused, since it's probably an offset that
  was copied from a listing. A range stops at the file's end.
- `--find TEXT` selects every occurrence of those bytes, even if they overlap or cross rows.
- `--find-hex 'de ad BEEF'` does the same for pairs of digits. Either pattern has 1 to 256 bytes.

An option that selects nothing is named on standard error, and the exit code is still 0.

## The listing
- Offsets are hexadecimal, and each line has to start just where the one above stops.
- A fold's count, such as `* 3`, is decimal, and says how many times the row appears in all. An edit
  changes every copy. To change just one, split the line into several, each with its own offset and
  count.
- A byte that isn't printable ASCII is shown as a dot, and stays as it is if you leave it alone.
  Typing a dot over it changes nothing, so to put a real dot there, set its digits to `2e`.
- A row is refused if it has an *unclear dot*, which is such a dot that may have been typed, as in
  `|host=ab.c.io....|` over zeros. That's when:
  - a character is typed over an unprintable byte, whose digits are unchanged,
  - just before it is the dot of another unprintable byte, whose digits are unchanged too, and
  - that dot is first on the row, or follows a character other than a dot.

  Either set the dot's digits to `2e`, or keep its byte by typing the next one's digits too.
- A keep line stands for the original's bytes from its first offset up to, but not including, its
  second. You can type one in any listing, at any offsets within the original. So to leave out rows
  that you don't need, put a keep line in their place.
- The end line starts with the new file's size. To make the file longer or shorter, add or remove
  bytes at the end, in both columns, and correct that first number. A new byte's digits and character
  have to agree. Rows may follow a last keep line, and its second offset may be lowered.
- Leave the original's size, which is decimal, and its checksum alone. They're how `rebuild` knows
  that it has the file that was listed, so after you replace the original, dump it again.

## Comments
A `#` starts a comment, which runs to the end of its line, and which `rebuild` ignores. So a listing
can say why a byte was changed:

    # Make the last word a sentence.
    00000000  keep until 00000040  # the greeting and its padding
    00000040  62 79 65                                          |Bye|  # was |bye|
    00000043  end, original size 67, checksum c3a2e510

- A comment may have a line to itself, anywhere, or follow a row, a count, a keep line or the end line.
- It may hold any text, as long as its whole line has at most 4,096 bytes.
- A row has a character for each pair of digits, and a `#` among those is just a character.
- `dump` writes no comments.

## Limits
- **Typed dots that are missed.** A dot over an unprintable byte is lost without a report if:
  - it ends the text that you typed, as in `v1.`, or is last on its row, even if the text goes on below
  - it's next to another dot, as in `a..b` or `../x`
  - the next byte was printable, has new digits, or is past the original's end.

  So set the digits of every dot that you type over a dot to `2e`.
- **Moved rows.** You can renumber rows to insert or remove bytes, but a row is compared with the
  original at the offset that it has now. An edit to just one column of a moved row may be refused,
  or silently dropped, so make it in both. A keep line never moves bytes: if you renumber one, it
  stands for the original's bytes at its new offsets. So list all that has to move.
- **Stretched folds.** A fold is only compared with the original at its first copy, so raising its
  count overwrites other bytes without a report. `0 61 |X| * 4` over `ab` gives `XXXX`.
- **A `#` on a row with too few or too many characters.** The row is refused, unless another bar is
  just where its last bar belongs. `61 62 63 64 |a| #|` can't be told from typing `a| #` over four
  bytes, so that's how it's read. Likewise, `61 62 |ab|#c|` is read as `ab` and a comment.
- **Listings from earlier versions.** Those that end with `original checksum` or `original crc32` still
  rebuild, but don't give the original's size. So they can't tell apart files that start with
  `ff ff ff ff` and differ only in how many zeros follow. Nor can `crc32` tell apart two versions of a
  file that holds its own CRC-32, as firmware often does. The wrong file is then accepted, and its data
  may be lost, or an edit silently undone. To be safe, dump the file again.
- **A private listing.** A rebuild's new output goes by the original's mode, and not the listing's. A
  whole listing holds all of a file's bytes, so rebuilding a private one against an original that
  others can read makes those bytes readable too.
- **Sparse files.** A rebuilt file takes its full size on the disk, even where the original had holes.
- **Replacing a file.** An output that already exists is replaced by a new file, so:
  - A `chmod` during the run is undone.
  - Its file capabilities are cleared, as set-user-ID is, even if no byte changed. Run `setcap` again.
  - Unless you're root, a colleague's file becomes yours. If you aren't in its group, it loses that too.
- **A run that's killed.** `kill -9` or Ctrl-\ leaves a hidden `.NAME.….saving~` beside the output,
  which may be gigabytes. The next save to that name removes it.

## Speed
Rows are drawn and read with vector shuffles, and both commands stream, in about 5 MB of memory or
less. On four cores of a Xeon, with the inputs in the page cache and a disk that writes about 2 GB/s,
a 2 GiB disk image takes 3 s to dump to its 6 GB listing. It takes 0.9 s to rebuild, whether a few
rows were edited or one in five. Nearly all of that is the time that the disk takes.

- A save is synced as it's written, and a rebuilt file's long runs of zeros are reserved on the disk
  instead of written.
- `dump -o` takes two cores, and `rebuild` up to eight. Both take one if the output is a device, and
  so does a rebuild that reads a pipe.
- A line whose spacing was changed goes to a slower parser, which takes about twenty times as long. A
  row with a comment takes about thirty times as long, and doesn't slow the rows around it.
- A partial dump of 1 GiB takes about a second, and so does its rebuild. A pattern that matches
  nearly every row adds about 2 s. The slowest one found adds 8 s: it's a run of zeros, in a file
  whose own runs are all one byte shorter.

## What's proved, and what's tested
`hexed` is written in Stet, whose compiler can prove that a statement holds for every input. The rules
of a listing are written out as a short model, in src/model/. The code is proved to follow that model,
and the promises below are proved from it. `stet prove` checks the proofs, and `stet test --scripts`
runs the tests.

### Proved
**An unedited listing gives your file back.** It's always accepted, whether it's whole or partial, and
the result is exact, folds included.

**A dump lists what you asked for.** Every byte that you select is on a listed row, and every listed
row is whole, starts at a multiple of 16 and holds a selected byte. That goes for each copy in a fold,
and for a file or a pipe. With no range or pattern, every row is listed.

**Your edits end up in the file, and nothing else changes.** If a listing is accepted, then what you
changed in either column is in the result, in every copy of a fold. A byte that you left alone is the
original's, and so are a keep line's bytes, at the same offsets. A rebuild works out the same bytes on
one core or several, and refuses a listing only if the model's rules do.

**A row that's in doubt is refused.** No listing is accepted if a byte's digits and character were
edited to disagree, or if a row has an unclear dot. At least one report follows such a row. The byte
that's picked from it is the first that disagrees, or if none does, the first unclear dot. A dot is
never picked if the next byte's two columns agree.

**Overlaps and gaps are refused.** In a listing that's accepted, no two rows or keep lines overlap,
every byte of the result is on one of them, and the end line starts with the result's size.

**The original has to match the end line.** It has to have that checksum, and that size if the line
gives one, as every dump's does. Changing any one byte of a file changes the checksum that it gets.

**Comments change nothing.** You can add any comments to a good listing and get the same file, as long
as no line gets too long and a byte-order mark stays first. A line that's accepted reads the same
without its comment. On a row with the wrong number of characters, the comment may not start where you
meant it to, as Limits explains.

**A rebuild waits for the whole listing.** The temporary file that it makes only gets the output's name
once every line has been accepted.

### Where the proofs stop
To a proof, an edit is a difference from what the original shows at the offset that the row has now.
So the typed dots under Limits are lost without a report, and a change to a moved row can be too. A
fold is only compared with the original at its first copy.

The proofs cover working out the right bytes from those that were read, and not getting them onto the
disk. They're about runs that finish, on inputs that don't change meanwhile, so they don't show that a
run ends or never crashes. The parser for respaced and commented lines is proved not to crash, but the
vector code that reads the others isn't. They also assume that Stet's standard library keeps its own
claims, and that its loop on several cores gives the same result as on one.

### Checked on every run
A rebuild checks that the original is the file that was listed, by its size and a 32-bit CRC. Of wrong
files that have the right size, that misses about one in four billion, and any forgery. The CRC's
polynomial is our own, so another CRC inside the file doesn't blind it. Limits says what listings from
earlier versions miss.

A save checks that no byte of its temporary file is written twice, so that no core can spoil another's
bytes. It's proved that each of `hexed`'s own writes to that file makes this check first.

### Only tested
**Saving is tested,** on a simulated disk and a real one. The tests check that the right files are
opened, and that the bytes reach the disk at the right offsets, even from the two cores of `dump -o`,
through a link or to a device. They check that a refusal, a signal, a failing disk or a power cut never
leaves part of an output, that an input isn't overwritten, and that a rebuild in place keeps what
others save meanwhile. They also cover the modes of outputs and temporary files, including that a
private file's stay private.

**Options and reports are tested.** That covers reading your ranges and patterns, and naming just those
that select nothing. It covers the words and line numbers of reports, that they're the same on several
cores, and that each row in doubt gets its own, with the rows after it still compared with the right
bytes. That valid edits are accepted is proved of each row, but only tested of a listing as a whole.

**The layout is tested.** Rows look like those of `hexdump -C`, and folds and keep lines are as long as
they can be. Dumps and generated edits are compared with slow, plain versions, which are separate from
both the code and the model.

**What makes a rebuild fast is tested.** Ordinary lines are read by the vector code, and most of a long
listing on several cores, even after comments and folds. If they weren't, a rebuild would still be
right, but slow.
