# Notes

## Rules that must always hold
1. A listing that I haven't edited gives me my file back exactly, whether it's whole or partial, and
   folded rows included.
2. What I change in the digits or in the characters ends up in the file, and no other byte changes, so
   kept bytes are the original's, at the same offsets. The exception is a row with a dot that I may or
   may not have typed, which is refused, as README.md says. A byte that I type in both columns, in
   agreement, is never refused for a dot before it.
3. If I edit a byte's digits and its character to disagree, I'm told which row it is. Every such row is
   reported, with its first such byte, and so is every other row that has an unclear dot, with its
   first one. Any other mistake ends the run at its line.
4. Offsets that overlap are always refused, and so is a listing with a part missing. That goes for
   keep lines as it does for rows. A line that starts before the end of the one above is an overlap,
   and a row that's deleted or commented out leaves a gap.
5. If my listing is refused, or the run is cut short, nothing is written.
6. My edits are never worked out against a file other than the one that I listed, even if it differs
   only in kept bytes. A listing that gives its original's size is never accepted with an original of
   another size. README.md's limits say what a listing from an earlier version can miss.
7. Every byte that I select is on a listed row, and every listed row holds one.
8. Adding comments to a good listing, within the limit for a line, never changes the file that I get,
   and nothing in a comment is taken for a byte, a count or an offset. The exception is a row that's
   short of characters, whose comment has a bar just where the row's last bar belongs.
   `61 62 63 64 |a| #|` is four characters, since a dump writes such rows.
9. Others can never read a new file that `-o` makes from a named private one, even unfinished, or
   through a link. That's the file that's dumped, or a rebuild's original.

## Other rules
Reading a listing:
- Any row may have from 1 to 16 bytes, at any offset.
- Only printable ASCII can be typed as a character. A dot that's typed over another character is the
  byte 2e, unless the digits were changed to an unprintable byte.
- Blank lines, extra blanks outside the bars, capital digits and CR LF are accepted. So is a
  byte-order mark, if it comes before everything else, even a comment.
- A comment runs to the next LF, and may hold any other bytes, even a CR or ones that aren't UTF-8. A
  line with just a comment counts as a blank one, and line numbers count it.
- A keep line's words are in lower case, with any blanks between them, and it takes no count. One
  that's both out of place and past the end is reported as out of place.
- Any line of over 4,096 bytes, counting its ending, is refused, so that a binary file that's given as
  the listing can't fill memory.

Selecting rows:
- A number in a range is too large for any file if it's above 2^56. A start and a length may add up
  to more. `0X` isn't accepted for `0x`.
- `--find` takes the next argument as its text, even if that starts with a dash or isn't UTF-8.
- `--find-hex` allows any number of spaces before, between and after its pairs, but no tabs.
- "selects nothing" is reported once the listing is complete, in the order of the command line. An
  empty file's listing is just its end line, whatever is selected.
- With a pattern, a dump of a pipe waits for the 256 bytes after a row before it decides on that row.

Saving:
- `rebuild` needs `-o`, which can't be a pipe, since bytes that were sent there couldn't be taken back.
- `-o` is refused if it names the file that's being dumped, or the listing that's being rebuilt.
  A shell's `>>` isn't checked.
- A rebuild in place writes nothing if the original's size, time or identity changed during the run,
  or if another `hexed` is saving it. Another program's change just before the rename is still lost.
- The other hard links of an output that already exists keep the old bytes.
- If an output's set-group-ID or sticky bit can't be set again, the run fails and nothing is written.
- A named pipe is judged private or not by its own mode, so `dump <(…) -o` usually gives a private
  listing. `dump - -o` never does.
- A signal or a failing disk just after the rename is reported, though the whole output is in place.
