# Reviews

## 2027-01-09, at 8d5c21b
Two bugs, both on unusual input. Neither comes from the list of markers.

Tried on the built program, with nothing else found:
- 4,000 simulated loggers with cuts and zeros, on 13 time formats and lists drawn from 20 markers,
  against what each meant to write, its gaps, a second repair and `original`.
- 400 mixes of appends, repairs with three lists of markers, restores and dismissals.
- A kill, an I/O error and a full disk at each file call of a repair, a restore and a dismissal.
- Bad lists, a byte-order mark, ACLs, links, closed streams, and `original` piped into `restore`.
- A million records on one line, 500,000 lines restored at once, 1 GB of zeros and 300 sensors. The
  slowest took 10 s.

Below, `forest.json` is README.md's first example, unless a change to it is given.

### Bug 1: a description that fits no reading empties the log, if zeros come before each record
Some firmware writes a string's closing zero after each line. With the right description, such a log
is mended well. Add `"header": ["# boot"]`, and get the time wrong, as `YYYY-MM-DDThh:mm`:
```sh
printf '# boot\n\0%s\n\0%s\n\0' '2027-01-15 08:00,1.25,0' '2027-01-15 08:10,1.35,1' > log
logmend repair forest.json log
```
**Right:** exit with 1 and change nothing, as it does without the zeros. README.md says that a
description which fits no reading is refused, and there's no checkpoint and no `--force`.

**Seen:** it exits with 0, removes every record as `headless`, and leaves just `# boot`. Once the
description is corrected, `pending` says `nothing waits`, `restore --fitting` says `nothing fits`, and
`gaps` says `no gaps`. Only `original` gives the readings back. NOTES.md counts only `unreadable`
lines toward a refusal, so it allows this, and disagrees with README.md.

The same two records in UTF-16LE, with no byte-order mark and the plain `forest.json`, leave an empty
log, also with exit 0.

### Bug 2: rotating after a crash makes `original` wrong, and lets a line be restored twice
This needs a crash between the log's rename and the side file's, and then a rotation before the next
run, as at startup. The user does as README.md says: rotates both files, and leaves `.mend-` files.
```sh
printf '2027-01-15 08:00,1.25,0\n2027-01-15 08:10,nan,1\n' > log
logmend repair forest.json log
echo '2027-01-15 08:10,NA,1' |
  strace -f -o /dev/null -e inject=renameat:signal=KILL:when=3 logmend restore forest.json log 1
mv log old; mv log.removed old.removed
logmend original old
echo '2027-01-15 08:10,NA,1' | logmend restore forest.json old 1
```
**Right:** `original` prints the two lines that the logger wrote, or refuses, and the second restore
is refused (NOTES.md, rules 2 and 9). Or else README.md says what to do before rotating.

**Seen:** `original` exits with 0 and prints a third line, `2027-01-15 08:10,NA,1`. The second restore
succeeds, so `old` has that record twice. The next repair of `log` takes over the old log's entries,
and `original log` then refuses, though that log was never rotated or edited.

If it's a repair that's killed there, the lines that it set aside are missing from `original old`,
with no warning. If it's killed a step earlier, the next repair exits with 1 ("the log is gone, and
its .mend-draft file may be the only copy"), so the logger doesn't start.

### For the owner to decide
Each of these follows a written rule, or can't be seen in the files. Each was tried.
1. **A miss can be hidden if `time` has no seconds.** With `interval_seconds` 90, let the 08:01:30
   record be 35 s late, and lose the one at 08:03:00. The log has 08:00, 08:02, 08:04 and 08:06, and
   `gaps` says `no gaps`. Should such an interval be refused?
2. **A rotation isn't noticed if the new log begins with all that the last repair left.** Force a
   repair of `# boot` and one `nan` line, and then start a new log with `# boot`, keeping the side
   file. The line isn't `(place lost)`, it can be restored into the new log, and `original` prints it
   there. Nor is an edit noticed in what was appended since the last change.
3. **A side file that's gone, or has lost its last repairs, isn't noticed.** `original` exits with 0
   and leaves out what those removed. That includes rotating to `log.1` and `log.removed.1`, since it
   looks for `log.1.removed`.
4. **A record just after zeros never waits for a person if its time doesn't fit.** When firmware
   changes its time format, other records are set aside, but that one is `headless`. A log with a
   checkpoint that's saved again as UTF-16 is emptied that way, with exit 0.
5. **A typed value may be a piece of something else.** `9.9` and `37` are accepted for `9.9E+37`, as
   NOTES.md asks about. So is the time `2027-01-15 08:20` for `2027-01-15 08:2027-01-15 08:40,x,4`.
6. **A marker that isn't listed may be cut into a reading.** In a one-place column, a stump that ends
   in the `9.9` of an unlisted `9.9E+37` keeps 9.9. Listing the marker later doesn't mend that line.
7. **A cut integer stays if a header or the logger's own newline ends it,** as README.md and NOTES.md
   say. With the header `1,2`, `1800000000,51,2` is kept without a warning.

## 2027-01-09, again, at e2ab574
One more bug. The code is as it was for the review above, so its two bugs are still open.

Tried on the built program, with nothing else found:
- 3,000 simulated loggers with odd descriptions: digits, quotes or Japanese in `time`, the year last,
  separators such as `T` and `:`, markers that begin like a timestamp, and headers that end in each
  other. Zeros overwrote their logs at any byte. No value was made up, and no whole line was lost.
- 4,000 lines of up to 60,000 repeated stumps and scraps, for slow cases. None took 4 s.
- SIGTERM, SIGINT, EINTR, EACCES, and a disk that fails or turns read-only for good, at the file calls
  of all six commands (about 2,000 runs). Also a kernel without `openat2` or `statx`.
- Restores, dismissals and repairs racing over 600 lines, beside 5,700 runs of the reading commands.
- Names with `..` after a link, a newline, Latin-1 or a trailing slash, and extended attributes.
- A log of 4.4 GB. A repair took 24 s and 24 MB, and a restore took 28 s and 8.5 GB.
- Typed restores of 1,700 lines, one by one, in a year's log. They slow from 0.01 s to about 0.3 s each.

Below, `unix.json` is `forest.json` with `"time": "unix"`.

### Bug 3: a wrong `time` can rewrite every timestamp, and isn't refused
The logger writes Unix times in milliseconds, here on 2027-02-01, and its owner says `unix`:
```sh
printf '%s\n' 1801500000000,1.25,0 1801500600000,1.35,1 1801501200000,1.45,2 > log
logmend repair unix.json log
```
**Right:** exit with 1 and change nothing. No line fits the description, and there's no checkpoint
and no `--force`. README.md says that such a description is refused, and NOTES.md says that a line is
unreadable unless its Unix time has ten digits. A log from `1800500000000` on is refused.

**Seen:** it exits with 0, removes the `180` of every line as a `scrap`, and saves a checkpoint. The
log now begins `1500000000,1.25,0`, so the readings are dated July 2017, a week apart, with `999
missing` between them. Nothing waits, so correcting the description (`unix000` fits this log) puts
nothing back. Only `original` has the true times. `gaps` on the untouched log gives the same false
gaps, with exit 0 and no warning.

That happens whenever the time's fourth digit is 1 or 2: for 23 days in every 116, next from
2027-01-26 to 2027-02-19. Unlike bug 1, it needs no zeros or other damage. These two logs also have no
line that fits, and are rewritten with exit 0:
- An hourly log with lines like `08:00:00 15.01.2027,1.25,0`, described as `hh:mm DD.MM.YYYY` with
  `interval_seconds` 3600. Every record's time becomes `00:00`, and `gaps` says `no gaps`.
- A log with a start and an end time, `2027-01-15 08:00,2027-01-15 08:10,1.25,0`, and `forest.json`.
  Each line becomes two records, of which the first is all `NA` and is listed as a gap.

### For the owner to decide
These go on from the list above. Each was tried.

8. **A clock that a power cut resets can borrow a digit from the stump.** The stump
   `1800000600,1.35,1` and then `946684842,1.45,2` (nine digits, in 2000) leave the record
   `1946684842,1.45,2`, in 2031, with 244,473 missing before it. Later nine-digit lines are set aside,
   but that one isn't. Only the order of the times could tell, and that never decides a division.
9. **A typed restore may leave out good records, without a word.** For the glued line
   `2027-01-15 08:10,nan,12027-01-15 08:20,1.35,1`, type just `2027-01-15 08:10,NA,NA`. The wait ends
   for good, and the whole 08:20 record can't be restored. Should that warn?
10. **Adding a column moves the verified records out of the log.** Add a sensor to the description,
    and once the new records are as many as the old, a repair sets all the old ones aside. With the
    old description, `pending` says `(fits now)`, but `restore --fitting` refuses, and advises a forced
    repair, which would set aside the new ones. What's left is to type each old line.
11. **Editing the description, or deleting `LOG.verified`, can keep the logger from starting.** After
    one verified record and two `ERR` lines, a repair goes ahead. Add a blank line to the description,
    or delete that file, and it's refused. README.md calls the file safe to delete.
12. **Gaps can count readings that weren't missed.** If the logger writes 08:10 again in full after a
    stump of 08:10, there's `1 missing between` 08:00 and 08:10, though NOTES.md says that two records
    with the same time leave no gap. One record dated 2000 between two of 2027 gives `1422193 missing`.
13. **A second name for the log misleads, as NOTES.md says, and with no warning.** Through a symbolic
    link, `gaps` says `no gaps` and leaves out the lines that wait. A hard link keeps the stump after
    a repair that exits with 0, so a logger that uses that name would append to it.
14. **Any lock on the log's folder holds up the logger's start,** with no time limit, as in
    `flock -s . logmend repair forest.json log`. After 10 s it says what it's waiting for.
15. **A restore or a dismissal can be done and still exit with 1,** on a disk error after its rename.
    NOTES.md says that one that's done exits with 0. The files stayed consistent each time.
