# Reviews

## 2027-01-07, at 945e3d1
One small bug, about permissions. Apart from the cases for the owner below, no run gave a wrong byte,
lost data, panicked or was slow.

### What was tried
All of it went through the built program.
- About 7,300 generated files against a separate model: whole and partial dumps, ranges, patterns,
  edits in either column or both, folds, comments full of `#` and `|`, CR LF and byte-order marks,
  from files and pipes. Each listing was then damaged at random, to look for a panic.
- 24 listings of 60 MB or more, on all cores and on one: moved rows, typed keep lines, 36 MB of
  comments in a row, repeated rows, and a wrong count at a stretch's edge.
- A 5 GiB file, 20,000 ranges, 100 patterns, 2 million rows that disagree, a listing of a listing, a
  listing that's cut short or given twice, and the wrong original.
- Links, long and non-UTF-8 names, /proc files, slow pipes, the program piped into itself, a full
  device, a limit on file size, signals, `nohup`, two saves at once, and an original that's changed,
  replaced or removed during the run.

### Bugs
1. **A rebuild silently clears the output's set-group-ID bit.**
   - Input: `printf abc > f; hexed dump f > l; chmod 2755 f; hexed rebuild l f -o f`, run as root,
     who owns `f`.
   - Right answer: mode 2755. NOTES.md says that an existing output "keeps its permissions, apart from
     set-user-ID".
   - What it did: exit code 0, no message, and mode 755. So a patched set-group-ID program no longer
     runs with its group. 2644 becomes 644 too, and the sticky bit of 1755 is lost as well.

### For the owner to decide
Each of these was seen, with exit code 0 and no message. They look deliberate or unavoidable, but
could hurt a user. The likeliest come first.
1. **A dot that's typed over an unprintable byte is dropped.** `host=a` is followed by ten zeros, and
   its characters are changed to `|host=ab.c.io....|`. The file gets `ab`, 00, `c`, 00, `io`, and a new
   dump's characters look just as they were typed. That happens whenever a host name or a version
   grows into its padding. Should a dot between two edited characters get a warning?
2. **An edit to a moved row can be dropped.** Over `abc`, the lines `0 78 |x|` and `1 61 62 63 |bbc|`
   give `xabc`, without the typed `b`. With `5a` for `61` the columns disagree, yet it gives `xZbc`,
   where SPEC.md would report the row. Should a listing that moves rows need columns that agree?
3. **A renumbered keep line doesn't move its bytes.** Over `abcdef`, `0 78 |x|` and `1 keep until 6`
   give `xbcdef`. Someone who meant to insert `x` loses `a`.
4. **A row with the wrong number of characters can be accepted,** if a `#` is on its line.
   - Too few: `|port=8080;x=1234|` is changed to `|port=80| # |8080|`. The file gets
     `port=80| # |8080`, with the comment in it. This is the open question in NOTES.md.
   - Too many, which NOTES.md doesn't name: `|port=8080;x=a|#b|` is changed to
     `|port=8080000;x=a|#b|`. The file gets `port=8080000;x=a`, since `#b|` is now a comment.
5. **A private file's bytes become readable by others.** With umask 022, a file of mode 600 gives a
   listing and a new output of mode 644.
6. **A `crc32` listing accepts another version of a file that ends with its own CRC-32.** A listing
   that changes `version=1` to `version=2`, given a file that already has `version=2`, wrote
   `version=1`. Should such listings get a warning?
7. **A sparse file is rebuilt at its full size.** A 5 GiB image that took 32 MiB of disk took 5 GiB.
8. **A stretched fold overwrites other bytes.** `0 61 |X| * 4` over `ab` gives `XXXX`.
