# Reviews

## 2027-01-07, at 945e3d1
One small bug, about permissions. Apart from the cases for the owner below, no run gave a wrong byte,
lost data, panicked or was slow.

### What was tried
All of it went through the built program.
- About 7,300 generated files against a separate model: whole and partial dumps, ranges, patterns,
  edits in either column or both, folds, comments full of `#` and `|`, CR LF and byte-order marks,
  from files and pipes. Each listing was then damaged at random, to look for a panic.
- 24 listings of 60 MB or more, on all cores and on one: moved rows, typed keep lines, 36 MB of
  comments in a row, repeated rows, and a wrong count at a stretch's edge.
- A 5 GiB file, 20,000 ranges, 100 patterns, 2 million rows that disagree, a listing of a listing, a
  listing that's cut short or given twice, and the wrong original.
- Links, long and non-UTF-8 names, /proc files, slow pipes, the program piped into itself, a full
  device, a limit on file size, signals, `nohup`, two saves at once, and an original that's changed,
  replaced or removed during the run.

### Bugs
1. **A rebuild silently clears the output's set-group-ID bit.**
   - Input: `printf abc > f; hexed dump f > l; chmod 2755 f; hexed rebuild l f -o f`, run as root,
     who owns `f`.
   - Right answer: mode 2755. NOTES.md says that an existing output "keeps its permissions, apart from
     set-user-ID".
   - What it did: exit code 0, no message, and mode 755. So a patched set-group-ID program no longer
     runs with its group. 2644 becomes 644 too, and the sticky bit of 1755 is lost as well.

### For the owner to decide
Each of these was seen, with exit code 0 and no message. They look deliberate or unavoidable, but
could hurt a user. The likeliest come first.
1. **A dot that's typed over an unprintable byte is dropped.** `host=a` is followed by ten zeros, and
   its characters are changed to `|host=ab.c.io....|`. The file gets `ab`, 00, `c`, 00, `io`, and a new
   dump's characters look just as they were typed. That happens whenever a host name or a version
   grows into its padding. Should a dot between two edited characters get a warning?
2. **An edit to a moved row can be dropped.** Over `abc`, the lines `0 78 |x|` and `1 61 62 63 |bbc|`
   give `xabc`, without the typed `b`. With `5a` for `61` the columns disagree, yet it gives `xZbc`,
   where SPEC.md would report the row. Should a listing that moves rows need columns that agree?
3. **A renumbered keep line doesn't move its bytes.** Over `abcdef`, `0 78 |x|` and `1 keep until 6`
   give `xbcdef`. Someone who meant to insert `x` loses `a`.
4. **A row with the wrong number of characters can be accepted,** if a `#` is on its line.
   - Too few: `|port=8080;x=1234|` is changed to `|port=80| # |8080|`. The file gets
     `port=80| # |8080`, with the comment in it. This is the open question in NOTES.md.
   - Too many, which NOTES.md doesn't name: `|port=8080;x=a|#b|` is changed to
     `|port=8080000;x=a|#b|`. The file gets `port=8080000;x=a`, since `#b|` is now a comment.
5. **A private file's bytes become readable by others.** With umask 022, a file of mode 600 gives a
   listing and a new output of mode 644.
6. **A `crc32` listing accepts another version of a file that ends with its own CRC-32.** A listing
   that changes `version=1` to `version=2`, given a file that already has `version=2`, wrote
   `version=1`. Should such listings get a warning?
7. **A sparse file is rebuilt at its full size.** A 5 GiB image that took 32 MiB of disk took 5 GiB.
8. **A stretched fold overwrites other bytes.** `0 61 |X| * 4` over `ab` gives `XXXX`.

## 2027-01-07, at 73c97ec
A second look, where the review above didn't go. Two bugs, both on unusual files. The first loses
data, and the second only costs time.

### What was tried
All of it went through the built program.
- About 1,400 runs with a failing system call: reads, writes, syncs, reserving space, renames, opens
  and starting threads. The output was always wholly old or wholly new, and no failed sync of the file
  was passed over. Also files that were only partly in the page cache.
- Permission refusals, as root without its capabilities: read-only files and folders, a folder that
  can't be listed, and another user's file. Owners, access lists and extended attributes.
- A terminal, a socket and non-blocking pipes as input, closed standard streams, `-o` naming a
  descriptor, links that dangle or loop, and `..` after a link.
- Ctrl-C in the long stretches that write nothing, and a new run after `kill -9`.
- Offsets across 4 GiB and 64 GiB, 75,000 ranges, every Unicode character in `--find`, texts that look
  like options, and listings that vim or `unexpand` had rewritten.
- The checksum's blind spots, and the speed of listings that are all folds or all respaced.

### Bugs
1. **The wrong original is accepted, and its data lost, if both files start with `ff ff ff ff` and
   differ only in how many zeros follow.** That's a header of -1 and then padding.
   - Input:

         make() { printf '\377\377\377\377'; head -c $1 /dev/zero; printf 'mode=old;port=80'; }
         make 12 > v1; make 28 > v2
         hexed dump v1 --range 0+1 | sed '1s/ff 00/ff 01/' > l
         hexed rebuild l v2 -o v2

   - Right answer: exit code 1, "this listing wasn't made from v2", and `v2` left alone, by rule 6 in
     NOTES.md. README.md allows a miss for one wrong file in four billion, or a forgery, but this
     happens every time. With 0, 1, 12, 28, 4,092 or 1,000,000 zeros, the checksum is `f30b8876`.
     With three `ff` bytes instead of four, the wrong file is refused.
   - What it did: exit code 0 and no message. `v2` went from 48 bytes to 32, and `mode=old;port=80`
     is gone from it. An unedited whole listing of `v1` is accepted too.
2. **One comment on a folded row slows all the folded rows that follow it without a break.**
   - Input: a 256 MiB file in which each row appears twice, as in a bitmap that's scaled up.

         python3 -c 'import os, sys
         for _ in range(8 << 20): sys.stdout.buffer.write(os.urandom(16) * 2)' > f
         hexed dump f > l; sed '5s/$/  # note/' l > c
         cat c | hexed rebuild - f -o out

   - Right answer: about 0.6 s, as for `l`. The ticket says that a large listing with a few comments
     rebuilds as fast as without them, and README.md that a row with a comment "doesn't slow the rows
     around it".
   - What it did: the right bytes, in 2.5 s. It's as slow if the output is a link. From a file to a
     file, one comment costs little, and 42 took 0.33 s instead of 0.24 s.
   - A file in which each row appears three times is that slow with no comment at all: 2.6 s to a
     link, for a listing of the same size.

### For the owner to decide
Each of these was seen, with no message about it. None is in README.md or NOTES.md.
1. **A `chmod` during a rebuild is undone.** A file of mode 644 was set to 600 while a rebuild in place
   waited for its listing. It ended as 644, readable by all, with exit code 0.
2. **A patched program loses its file capabilities.** After `setcap cap_net_raw+ep p`, even an unedited
   rebuild in place clears them, so a program like `ping` would stop working. Its owner, access list
   and `user.` attributes are kept. Should NOTES.md name this beside set-user-ID?
3. **A colleague's file becomes yours.** Without root's capabilities, a rebuild of a file of mode 660
   in a shared group changed its owner. One of mode 666 lost its group too.
4. **A run that's killed leaves a hidden file, which may be gigabytes.** Ctrl-\ after 0.3 s left 940 MB
   in `.NAME.….saving~`, and `kill -9` leaves one too. The next save to that name removes it.
