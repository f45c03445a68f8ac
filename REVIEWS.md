# Reviews

## 2027-01-09, at 8d5c21b
Two bugs, both on unusual input. Neither comes from the list of markers.

Tried on the built program, with nothing else found:
- 4,000 simulated loggers with cuts and zeros, on 13 time formats and lists drawn from 20 markers,
  against what each meant to write, its gaps, a second repair and `original`.
- 400 mixes of appends, repairs with three lists of markers, restores and dismissals.
- A kill, an I/O error and a full disk at each file call of a repair, a restore and a dismissal.
- Bad lists, a byte-order mark, ACLs, links, closed streams, and `original` piped into `restore`.
- A million records on one line, 500,000 lines restored at once, 1 GB of zeros and 300 sensors. The
  slowest took 10 s.

Below, `forest.json` is README.md's first example, unless a change to it is given.

### Bug 1: a description that fits no reading empties the log, if zeros come before each record
Some firmware writes a string's closing zero after each line. With the right description, such a log
is mended well. Add `"header": ["# boot"]`, and get the time wrong, as `YYYY-MM-DDThh:mm`:
```sh
printf '# boot\n\0%s\n\0%s\n\0' '2027-01-15 08:00,1.25,0' '2027-01-15 08:10,1.35,1' > log
logmend repair forest.json log
```
**Right:** exit with 1 and change nothing, as it does without the zeros. README.md says that a
description which fits no reading is refused, and there's no checkpoint and no `--force`.

**Seen:** it exits with 0, removes every record as `headless`, and leaves just `# boot`. Once the
description is corrected, `pending` says `nothing waits`, `restore --fitting` says `nothing fits`, and
`gaps` says `no gaps`. Only `original` gives the readings back. NOTES.md counts only `unreadable`
lines toward a refusal, so it allows this, and disagrees with README.md.

The same two records in UTF-16LE, with no byte-order mark and the plain `forest.json`, leave an empty
log, also with exit 0.

### Bug 2: rotating after a crash makes `original` wrong, and lets a line be restored twice
This needs a crash between the log's rename and the side file's, and then a rotation before the next
run, as at startup. The user does as README.md says: rotates both files, and leaves `.mend-` files.
```sh
printf '2027-01-15 08:00,1.25,0\n2027-01-15 08:10,nan,1\n' > log
logmend repair forest.json log
echo '2027-01-15 08:10,NA,1' |
  strace -f -o /dev/null -e inject=renameat:signal=KILL:when=3 logmend restore forest.json log 1
mv log old; mv log.removed old.removed
logmend original old
echo '2027-01-15 08:10,NA,1' | logmend restore forest.json old 1
```
**Right:** `original` prints the two lines that the logger wrote, or refuses, and the second restore
is refused (NOTES.md, rules 2 and 9). Or else README.md says what to do before rotating.

**Seen:** `original` exits with 0 and prints a third line, `2027-01-15 08:10,NA,1`. The second restore
succeeds, so `old` has that record twice. The next repair of `log` takes over the old log's entries,
and `original log` then refuses, though that log was never rotated or edited.

If it's a repair that's killed there, the lines that it set aside are missing from `original old`,
with no warning. If it's killed a step earlier, the next repair exits with 1 ("the log is gone, and
its .mend-draft file may be the only copy"), so the logger doesn't start.

### For the owner to decide
Each of these follows a written rule, or can't be seen in the files. Each was tried.
1. **A miss can be hidden if `time` has no seconds.** With `interval_seconds` 90, let the 08:01:30
   record be 35 s late, and lose the one at 08:03:00. The log has 08:00, 08:02, 08:04 and 08:06, and
   `gaps` says `no gaps`. Should such an interval be refused?
2. **A rotation isn't noticed if the new log begins with all that the last repair left.** Force a
   repair of `# boot` and one `nan` line, and then start a new log with `# boot`, keeping the side
   file. The line isn't `(place lost)`, it can be restored into the new log, and `original` prints it
   there. Nor is an edit noticed in what was appended since the last change.
3. **A side file that's gone, or has lost its last repairs, isn't noticed.** `original` exits with 0
   and leaves out what those removed. That includes rotating to `log.1` and `log.removed.1`, since it
   looks for `log.1.removed`.
4. **A record just after zeros never waits for a person if its time doesn't fit.** When firmware
   changes its time format, other records are set aside, but that one is `headless`. A log with a
   checkpoint that's saved again as UTF-16 is emptied that way, with exit 0.
5. **A typed value may be a piece of something else.** `9.9` and `37` are accepted for `9.9E+37`, as
   NOTES.md asks about. So is the time `2027-01-15 08:20` for `2027-01-15 08:2027-01-15 08:40,x,4`.
6. **A marker that isn't listed may be cut into a reading.** In a one-place column, a stump that ends
   in the `9.9` of an unlisted `9.9E+37` keeps 9.9. Listing the marker later doesn't mend that line.
7. **A cut integer stays if a header or the logger's own newline ends it,** as README.md and NOTES.md
   say. With the header `1,2`, `1800000000,51,2` is kept without a warning.
