# logmend

A logger that loses power leaves a stump of a line, or a run of zeros, and then appends its next
reading straight onto it. Run `logmend` on Linux at startup, before the logger. It separates glued
lines, marks any number that may have been cut short as missing, keeps what it removes in a side
file, and lists each sensor's gaps. A line that it can't mend is set aside, and you can put it back.

Build it with `stet release -o out/logmend`, and put `out/` on your PATH.

## An example
```sh
cat > forest.json <<'END'
{
  "time": "YYYY-MM-DD hh:mm",
  "interval_seconds": 600,
  "sensors": [{"name": "air", "places": 2}, {"name": "rain", "places": 0}]
}
END
printf '2027-01-15 08:00,1.25,0\n2027-01-15 08:10,1.35,1' > forest.csv
printf '2027-01-15 08:40,1.50,4\n\0\0\0' >> forest.csv
logmend repair forest.json forest.csv
```
```text
examined 74 bytes from offset 0
line 2: cut short: 2 bytes removed
line 4: zeros: 3 bytes removed
air: 2 missing between 2027-01-15T08:10:00 and 2027-01-15T08:40:00
rain: 3 missing between 2027-01-15T08:00:00 and 2027-01-15T08:40:00
```
The second line of the log is now `2027-01-15 08:10,1.35,NA`, since that 1 may have been 12.

For gaps, records in a row with the same time count as one, in either order and also across a
restart. A sensor misses that time once if none of them has its reading, and otherwise not at all.
The log keeps them all.

## Commands
| Command | What it does |
|-|-|
| `logmend repair DESCRIPTION LOG` | Repairs all that follows the last verified position, and lists the gaps there |
| `… --dry-run` | Prints what a repair would find, and changes nothing |
| `… --force` | Goes ahead even if most lines don't fit a new description |
| `logmend gaps DESCRIPTION LOG` | Lists the gaps in the whole log, as it would be once repaired. It ends with the count of lines that wait for a person, if any do |
| `logmend pending DESCRIPTION LOG` | Lists the set-aside lines that still wait |
| `logmend restore DESCRIPTION LOG --fitting` | Puts back every line that fits now, mended as a repair would |
| `logmend restore DESCRIPTION LOG NUMBER` | Puts back the records on standard input in that line's stead |
| `logmend dismiss LOG NUMBER` | Ends a line's wait, and leaves the log alone |
| `logmend original LOG` | Prints the bytes that the logger wrote, as if nothing had been repaired or restored |

Only `repair` and `restore` need the logger stopped.

`repair` exits with 0 when the logger may append, even if lines were set aside or there's no log
yet. It exits with 1 if it failed or refused, and with 2 for a mistake in the command or the
description. So start the logger with `logmend repair … && exec logger`, or from a systemd unit with
the repair as its `ExecStartPre`.

**A new description is refused if the log doesn't seem to fit it,** by `repair`, a dry run, `gaps` and
`restore`. That's so in either of these cases:
- Unreadable lines outnumber the records that hold a reading.
- Two or more lines end in a newline, and none is a whole record, either as it stands or from its last
  zeros on. Headers and blank lines don't count, even with zeros before them. A record of only markers
  is a whole record, so one is enough to lift this refusal, even if no line of readings fits.

`repair --force` goes ahead anyway. So does a trusted description, which is one that a repair has
already found a reading with, in a log of that name. **One line can't tell,** since it looks like one
that a power cut damaged. With `time` as `unix`, a log of just `1801500000000,1.25,0` loses its `180`
as a scrap, and the description is trusted from then on. So try a new one with `--dry-run`.

`LOG.verified` is what remembers that trust. **Any edit of the description, even a blank line, or the
loss of that file makes the description new again.** A log that the old one would have repaired, such
as one record and two `ERR` lines, is then refused, and the logger doesn't start until you force it.

Run it as the log's owner or as root. The disk needs room for a second copy of the log. It refuses a
log that another program has open for writing, where Linux can tell, as it can on a local disk. A
logger that opens the log in the instant before it's replaced, and keeps it open, would write to the
old file, so don't start the two side by side. A repair waits, with no time limit, for any lock that
another program has on the log's folder, and says so after ten seconds.

Give a log just one name. Another hard link keeps the old contents, stump and all. `gaps` follows a
symbolic link, but looks for the side file beside the link, and so leaves out the lines that wait.

## Putting lines back
One unlisted `nan`, or a wrong description, moves good readings to the side file. Going on from the example:
```sh
printf '2027-01-15 08:50,nan,1\n' >> forest.csv
logmend repair forest.json forest.csv > /dev/null
logmend pending forest.json forest.csv
echo '2027-01-15 08:50,NA,1' | logmend restore forest.json forest.csv 1
```
```text
1 unreadable {"text":"2027-01-15 08:50,nan,1\n"}
restored 1
```
Lines keep their numbers, and go back where the logger wrote them, in whichever order you restore
them. The log's other bytes stay, even a stump at its end.

- `pending` adds `(fits now)` if a repair with this description would keep some of the line and set
  none aside. So correct the description, as by listing `nan` in `missing`, and then use `--fitting`.
  That still refuses a description that a repair of the log would.
- What you type has to be whole records. Their timestamps and numbers must all be in the set-aside
  line, in the same order and without overlapping. You may type any listed marker, which needn't be
  there. Whether a number was cut short is then your decision.
- **Type every record that you want from the line.** Nothing warns if you leave out a good one that
  was glued to a bad one. The wait ends for good, and then only `original` has it.
- A number isn't found just after a digit, a point or a minus sign, so `12.50` for `-12.50` is
  refused. It may stop short, as `5` for `57`.
- If the log is rotated or edited after a repair or a restore, the lines set aside up to then are
  listed with `(place lost)`, and can only be dismissed. Later lines can still be restored, but
  `original` refuses. So rotate the side file with its log, as "Rotating a log" shows.
- A rotation or an edit is only noticed if the log no longer begins with what the last change left.
  A side file that's gone, or has lost its last repairs, isn't noticed. In those cases `original`
  can be wrong without a warning, and a line can be restored into the wrong log.

A refusal exits with 1, and changes nothing. A restore refuses whatever a repair would. These four
commands also refuse a side file that can't be understood, and name the line where they found that
out. It never stops `repair` or `gaps`.

**A restore or a dismissal can be done and still exit with 1,** if the disk fails after its rename. The
files are consistent either way, and `pending` shows whether the line still waits.

## The description
A record is a timestamp, and then one number for each sensor.

| Member | Meaning | Default |
|-|-|-|
| `time` | `unix`, or a pattern with `YYYY`, `MM`, `DD`, `hh`, `mm` and perhaps `ss`. Anything else in it stands for itself, even the separator | |
| `interval_seconds` | How often a record is due. If `time` has no `ss`, a short one such as 20 or 70 is refused, since its gaps can't be counted | |
| `sensors` | Each column's `name`, and its exact count of decimal `places` | |
| `separator` | One ASCII character | `","` |
| `missing` | The marker for a missing value, or a list of one or more. A marker may be empty, or a number such as `"-9999"` | `"NA"` |
| `line_ending` | `lf` or `crlf`, for the lines that a repair finishes | `"lf"` |
| `header` | Lines that the logger writes besides records. They're kept wherever they appear | `[]` |

If the logger has several words for a failed reading, list each of them once:
```json
"missing": ["NA", "nan", "9.9E+37"]
```
Each means a missing value in any column, and counts in that sensor's gaps. Spelling is exact, so
`NaN` isn't `nan`. A whole record keeps the markers that it has. Where a repair marks a value missing,
it writes the first in the list.

**Rotate the log before you add a column.** A new description is tried on the whole log, verified or
not. The repair is refused while the old records outnumber the new, and after that it sets all the
old ones aside. With the old description `pending` says that they fit, but `--fitting` refuses, and
the forced repair that it advises would set aside the new ones. What's left is to type each old line,
with a marker in the new column.

**A header mustn't be empty, or look like the end of a record.** With two integer columns and the
header `1,2`, the stump `1800000000,5` and that header make the good line `1800000000,51,2`. No
program can tell, so that line is kept. An empty header can likewise end a cut-off integer. Put a
letter in each header that isn't in any missing marker.

## What a repair removes
| Reason | What it was |
|-|-|
| `cut_short` | The end of a stump, from its first doubtful value on. The record stays, with those values marked missing |
| `scrap` | A stump that ended in its timestamp, or part of a header |
| `zeros` | A zero-filled gap |
| `headless` | What follows zeros, up to the next record |
| `blank` | An empty line |
| `two_divisions` | **For a person:** a line whose records could begin in different places. With Unix times, `1800000000,51800000600,7` may be one stump or two |
| `unreadable` | **For a person:** a line that doesn't fit the description, however it's divided |

The last value of a stump is kept only if it has all its decimal places, and its last digits couldn't
be the start of another line. So `12.34` stays, but `12.32` may be `12.3` and the 2 of 2027. An
integer there is always marked missing.

## Where it can be fooled
None of these gives a warning.
- **A time that doesn't fit can borrow a digit from a stump.** After a power cut resets the clock, the
  stump `1800000600,1.35,1` and the nine-digit `946684842,1.45,2` leave the record
  `1946684842,1.45,2`, in 2031, with a long gap before it. Only the order of the times could tell, and
  that never decides a division.
- **What follows zeros is `headless` if its time doesn't fit,** and doesn't wait for a person. So a
  trusted description empties a log that's saved again as UTF-16. `original` still has it.
- **A marker that isn't listed may be cut into a reading,** as `9.9E+37` into `9.9` in a column with one
  place. Listing it later doesn't mend that line.
- **A cut integer stays if the logger ends the stump** with a newline of its own, or with a header like
  those above.
- **Gaps go by the timestamps alone.** One record dated 2000 between two of 2027 gives over a million
  missing. If `time` has no seconds, a late record can hide a miss, as at an interval of 90 seconds.

## The files beside the log
`LOG.removed` is the side file. It has a line of JSON for each repair, and one for each change:
```text
{"old_size":74,"old_crc32":18170897,"new_size":73,"new_crc32":2151885852}
{"line":2,"offset":45,"reason":"cut_short","removed":{"text":",1"},"added":",NA\n"}
{"line":4,"offset":71,"reason":"zeros","removed":{"zeros":3},"added":""}
```
`line` is in the repaired log, and `offset` is in the old one. Bytes that aren't text are in `hex`.
A restore has a first line like a repair's, and then one for each line that it put back. A dismissal
has just one:
```text
{"restored":1,"offset":73,"added":"2027-01-15 08:50,NA,1\n"}
{"dismissed":2}
```
Entries are only ever added, and `original` undoes them, last first. Don't edit the side file, or put
lines back in the log by hand, since that spoils its offsets.

`LOG.verified` holds the last verified position. Deleting it loses no data, but the description is then
new again, and may be refused. If it can't be read or saved, a repair says so and goes on without it.
Files with `.mend-` in their names are left by a crash. Don't delete those: the next repair, restore or
dismissal uses them to finish or undo the work.

## Rotating a log
**Repair just before you rotate,** so that nothing is left of a crash, and move the side file too:
```sh
logmend repair forest.json forest.csv && mv forest.csv old.csv &&
  if [ -e forest.csv.removed ]; then mv forest.csv.removed old.csv.removed; fi
```
The side file's name has to be the log's and then `.removed`, so `log.removed.1` isn't found for `log.1`.

Without that repair, a run that crashed may have replaced the log but not yet its side file, and **the
rotated files can't show that.** If it was a repair, `original old.csv` leaves out what it removed. If
it was a restore, `original` prints the restored line as well, and that line can be restored twice.

The new log doesn't suffer, since these are taken to belong to another log:
- all of a crash's files, if there's a draft of the log and the log is gone;
- the entries of a run that did replace the log, if there's no side file, and the log is gone or
  doesn't begin with what that run left.

The next repair, restore or dismissal keeps them under new names, gives those in a warning, and goes
on without them. The commands that only read ignore them. No run overwrites or deletes a kept file,
since N is the first number that's free:

| Name | What it was |
|-|-|
| `LOG.kept-N.entries` | The old log's next side file. If no draft was kept with it, and you've changed neither rotated file since, move it to `old.csv.removed` to put them right |
| `LOG.kept-N.draft` | A draft that never replaced the old log, and may be unfinished. If you didn't move the log yourself, it may be the only copy |
| `LOG.kept-N.partial`, `LOG.kept-N.position` | Drafts of the side file and of `LOG.verified` |

If the new log happens to begin with all that the run left, as any does if that was nothing, it gets
those entries. So does a new log that has a side file.

## What's proved, and what isn't
Each proof covers one step of a command. Reading your description and your log, and handing one
step's answer to the next, are only tested. So is telling whether a timestamp is a real time.

Proved of mending, for every input:
- **A stump keeps only whole values.** Wherever in a record the power failed, and whatever scraps of
  timestamps or headers follow, each value that's kept is the one that the logger meant to write.
  The record has to fit your description, so the `9.9` of an unlisted `9.9E+37` may stay. Finding
  where each stump begins and ends is only tested, and so is keeping as many values as it can.
- **Mending leaves only whole lines,** and adds nothing but the first missing marker and line
  endings. A whole line is left as it is, whichever listed markers it holds.
- **Each byte that's examined is kept or removed, once and in order.** Each change holds the very
  bytes that it removed, and reads back exactly from its line in the side file.
- **Mending a line never crashes and always ends,** as long as there's memory. How long it takes is
  only tested.

Proved of gaps (adding these up into each sensor's list is only tested):
- **No listed marker is read as a reading,** even if it's a number. Every other value in a record is.
- **The count of records skipped between two others is exact,** if each of the two is less than half
  an interval late. At just half an interval it may be one too many, but never too few. That's late
  by their timestamps: if those have no seconds, a smaller delay can hide a miss or add one.
- **A record that repeats the time before it never raises a sensor's count** of missed readings. If
  it has the reading, the count ends. That this time is then left out of the gap is only tested.

Proved of putting lines back:
- **Only a waiting line is restored.** A side file that restores or dismisses a line twice is never
  accepted. Finding the line's place, and recording a restore or a dismissal, are only tested.
- **A restore adds only whole lines,** which a repair with that description leaves alone. The log's
  other bytes stay, in order.
- **`--fitting` puts back what a repair would keep of the line,** and only if it would set none of
  it aside.
- **Typed records are accepted if they follow the rules for typing** under "Putting lines back", and
  refused if they don't. Nothing is added to them but line endings. Those rules don't make a number
  right: it may come from another column, a marker or a timestamp.
- **Undoing one repair or restore is exact:** making its changes again would give the same log. Going
  back through them all, as `original` does, is checked and tested as below.

Proved of the order in which files change (what they hold is checked and tested as below):
- `gaps`, `pending`, `original` and `--dry-run` change no file.
- A restore or a dismissal changes no file until its number and records have been accepted.
- **The log is replaced only after** its new version and the new side file have been written. The last
  step before that is a check, which fails if the log looks changed or if Linux reports a writer.
  Linux can't always tell. Tidying up after a crash is only tested.
- Once replacing the files has succeeded, a repair returns no error. But replacing can fail at its
  very end, on a disk error or a late append, so a repair that exits with 1 may have mended the log.
- Keeping another log's files only renames them, and never onto a name that's taken. Telling which
  files those are is only tested.
- The verified position is saved only after something was printed. That it's the report is only
  tested.

Checked on every run:
- Before the log is replaced, the new one has the size and checksum that were predicted, and the old
  one's owner and permissions.
- Each repair or restore that's undone has the side file's checksums, before and after. A count of
  zeros is checked that way before any memory is taken for it. One that was altered so that the
  checksum still holds can't be told from a real one, and needs that much memory.

Only tested:
- Dividing glued lines, and setting aside those with two divisions. That's against slow models, also
  after zeros, and against a simulated logger that knows what it meant to write. They draw on seven
  time formats, with the day first or the separator inside, on markers that are empty or numbers,
  and on lists of markers. They leave out a header that looks like the end of a record (see above).
- That a whole second repair changes no file.
- Each sensor's list of gaps, against a model with late, lost and repeated records, with several
  markers and with short intervals. Going on from the verified position at any line, or over many
  restarts, gives the gaps that the whole log gives.
- That `original` gives what the logger wrote, that lines go back in its order, and that each is
  waiting, restored or dismissed. That's against a model, over any mix of appends, repairs with two
  descriptions, restores, dismissals, a rotation and power cuts. That every line which fits is said
  to, and that a dismissal leaves the log alone, are only tested too.
- A restore or a dismissal that meets a kill, a power cut, a failing disk or another command, at each
  file operation.
- A kill, a power cut, a failing disk, a second repair, an append or a logger that opens the log, at
  each file operation, on a simulated disk. FAT has no journal, so there a power cut during a rename
  can still lose a file.
- That after a power cut at each file operation and a rotation, every command treats the next log as
  it would in an empty folder.
- That a side file is refused if any of its sizes, offsets or counts of zeros are raised together.
- A checkpoint that's damaged, that's a pipe or a folder, or that can't be saved, and output that
  can't be written.
- That a new description is refused in the two cases above, by all four commands. That's on logs with
  other time formats, more places, two timestamps, zeros or UTF-16.
- That a symbolic link, put at any of the repair's names at any step, has no other file copied or
  changed.
- The built program on a million records (35 MB, in under a second), and on very long lines. A
  repair holds one line in memory at a time, with the changes and the gaps. `gaps` also holds the side file's
  entries.
- `pending`, `restore`, `dismiss` and `original` on a million records with a thousand repairs. They
  take under two seconds, or about ten if every repair changed the log's first line. They hold the
  whole log in memory: about 100 MB for that one, or 500 MB if all its lines were set aside.
