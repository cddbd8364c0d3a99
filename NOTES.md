# Notes

## Open questions about the spec
- **What does a deleted row mean?** It could mean "remove these bytes" or "leave them alone". A wrong
  guess would spoil the file, so a gap between offsets is refused, as an overlap is.
- **Does an edit to a folded row change one row or all of them?** All of them. The count is on the
  row's own line, so that whoever edits the row sees it.
- **May the file's size change?** Yes, at its end. New bytes have no original to be compared with,
  so their digits and characters have to agree.
- **May bytes be inserted in the middle, by renumbering the rows below?** That can't be told from
  typing over those rows, so it's accepted. But an edit to just one column of a moved row is compared
  with the byte at its new offset, and may be refused or silently dropped. The alternative is a way
  for a line to say where it came from.
- **May a fold be stretched over other bytes?** Yes, it fills them. Only its first copy is compared
  with the original, so `61 |X| * 4` over `ab` gives `XXXX`. The alternative is to refuse such a line
  unless its columns agree.
- **Should listings from earlier versions still be accepted?** They are, so that no edits are stranded.
  Their end line says `crc32`, and that can't tell apart two versions of a file that holds its own
  CRC-32, so rule 6 is weaker for them. The alternative is to refuse them.

## Rules that must always hold
1. A listing that I haven't edited gives me my file back exactly, folded rows included.
2. What I change in the digits or in the characters ends up in the file, and no other byte changes.
3. If I edit a byte's digits and its character to disagree, I'm told which row it is.
4. Offsets that overlap are always refused, and so is a listing with a part missing.
5. If my listing is refused, or the run is cut short, nothing is written.
6. My edits are never worked out against a file other than the one that I listed.

## Other rules
- Every row whose columns disagree is reported, with its first such byte. Any other mistake ends the
  run at its line.
- Lines have to be in order. One that starts before the end of the line above counts as an overlap.
- Any row may have from 1 to 16 bytes, at any offset, but needs as many characters as pairs of digits.
- Only printable ASCII can be typed as a character. A dot that's typed over another character is the
  byte 2e, unless the digits were changed to an unprintable byte.
- A folded row is compared with the original at its own offset only, and the result is repeated.
- Blank lines, extra blanks outside the bars, capital digits, CR LF and a byte-order mark are
  accepted.
- A line of over 4,096 bytes is refused, so that a binary file that's given as the listing can't fill
  memory.
- `rebuild` needs `-o`, which can't be a pipe, since bytes that were sent there couldn't be taken back.
- `-o` is refused if it names the file that's being dumped, or the listing that's being rebuilt.
  A shell's `>>` isn't checked.
- A rebuild in place writes nothing if the original's size, time or identity changed during the run,
  or if another `hexed` is saving it. Another program's change just before the rename is still lost.
- An output that already exists keeps its permissions, apart from set-user-ID, and its other hard
  links keep the old bytes. A new one doesn't get the original's permissions.
- A signal or a failing disk just after the rename is reported, though the whole output is in place.
