# Notes

## Open questions about the spec
- **What does a deleted row mean?** It could mean "remove these bytes" or "leave them alone". A wrong
  guess would spoil the file, so a gap between offsets is refused, as an overlap is.
- **Does an edit to a folded row change one row or all of them?** All of them. The count is on the
  row's own line, so that whoever edits the row sees it.
- **May the file's size change?** Yes, at its end. New bytes have no original to be compared with,
  so their digits and characters have to agree.

## Rules that must always hold
1. A listing that I haven't edited gives me my file back exactly, folded rows included.
2. What I change in the digits or in the characters ends up in the file, and no other byte changes.
3. If I edit a byte's digits and its character to disagree, I'm told which row it is.
4. Offsets that overlap are always refused, and so is a listing with a part missing.
5. If my listing is refused, or the run is cut short, nothing is written.
6. My edits are never worked out against a file other than the one that I listed.
