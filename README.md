# logmend

A logger that loses power leaves a stump of a line, or a run of zeros, and then appends its next
reading straight onto it. `logmend` repairs such a log at startup, before the logger runs again. It
separates glued lines, marks any number that may have been cut short as missing, and lists each
sensor's gaps. It keeps all that it removes in a side file. A line that it can't mend is set aside
there, and you can put it back.

It runs on Linux. Build it with `stet release -o out/logmend`, and put `out/` on your PATH.

## Running a repair at startup
First describe your log's columns. This example also makes a log that two power cuts have damaged.
```sh
cat > forest.json <<'END'
{
  "time": "YYYY-MM-DD hh:mm",
  "interval_seconds": 600,
  "sensors": [{"name": "air", "places": 2}, {"name": "rain", "places": 0}]
}
END
printf '2027-01-15 08:00,1.25,0\n2027-01-15 08:10,1.35,1' > forest.csv
printf '2027-01-15 08:40,1.50,4\n\0\0\0' >> forest.csv
```
Then, at each startup, run the repair, and start the logger only if that succeeds. Here `echo` stands
for the logger. In a systemd unit, make the repair its `ExecStartPre`.
```sh
logmend repair forest.json forest.csv && echo '2027-01-15 08:50,1.55,0' >> forest.csv
```
```text
examined 74 bytes from offset 0
line 2: cut short: 2 bytes removed
line 4: zeros: 3 bytes removed
air: 2 missing between 2027-01-15T08:10:00 and 2027-01-15T08:40:00
rain: 3 missing between 2027-01-15T08:00:00 and 2027-01-15T08:40:00
```
The second line of the log is now `2027-01-15 08:10,1.35,NA`, since that 1 may have been 12.

`repair` exits with 0 when the logger may append, even if lines were set aside or there's no log
yet. It exits with 1 if it failed or refused, and with 2 for a mistake in the command or the
description.

Run it as the log's owner or as root, on a disk that has room for a second copy of the log. Try a
new description with `--dry-run` first, and read "Limits" below before you rely on it.

## Commands
| Command | What it does |
|-|-|
| `logmend repair DESCRIPTION LOG` | Repairs all that follows the last verified position, and lists the gaps there |
| `… --dry-run` | Prints what a repair would find, and changes nothing |
| `… --force` | Goes ahead even if the log doesn't seem to fit a new description |
| `logmend gaps DESCRIPTION LOG` | Lists the gaps in the whole log, as it would be once repaired, and counts any lines that wait for a person |
| `logmend pending DESCRIPTION LOG` | Lists the set-aside lines that still wait |
| `logmend restore DESCRIPTION LOG --fitting` | Puts back every line that fits now, mended as a repair would |
| `logmend restore DESCRIPTION LOG NUMBER` | Puts back the records on standard input in that line's stead |
| `logmend dismiss LOG NUMBER` | Ends a line's wait, and leaves the log alone |
| `logmend original LOG` | Prints the bytes that the logger wrote, as if nothing had been repaired or restored |

Only `repair` and `restore` need the logger stopped.

## Describing your log
A record is a timestamp, and then one number for each sensor.

| Member | Meaning | Default |
|-|-|-|
| `time` | `unix`, or a pattern with `YYYY`, `MM`, `DD`, `hh`, `mm` and perhaps `ss`. Anything else in it stands for itself, even the separator | |
| `interval_seconds` | How often a record is due. If `time` has no `ss`, a short one such as 20 or 70 is refused, since its gaps can't be counted | |
| `sensors` | Each column's `name`, and its exact count of decimal `places` | |
| `separator` | One ASCII character | `","` |
| `missing` | The marker for a missing value, or a list of one or more, such as `["NA", "nan", "9.9E+37"]` | `"NA"` |
| `line_ending` | `lf` or `crlf`, for the lines that a repair finishes | `"lf"` |
| `header` | Lines that the logger writes besides records. They're kept wherever they appear | `[]` |

List each of the logger's markers once, in its exact spelling. A marker may be empty, or a number
such as `"-9999"`. Each means a missing value in any column, and a repair writes the first of them.
A header mustn't be empty or look like the end of a record (see "Where it can be fooled").

### When a description is refused
A wrong description could empty the log. So `repair`, a dry run, `gaps` and `restore` refuse a new one
in either of these cases:
- Unreadable lines outnumber the records that hold a reading.
- Two or more lines end in a newline, and none is a whole record, either as it stands or from its last
  zeros on. Headers and blank lines don't count, even with zeros before them.

Once a repair has found a reading with a description, it's trusted for the log of that name, and is
no longer refused. Any edit of it, even a blank line, makes it new again, and so does the loss of
`LOG.verified`. A log of one record and two `ERR` lines then keeps the logger from starting until you
use `--force`.

These checks can miss a wrong description:
- One line can't tell, since it looks like one that a power cut damaged. With `time` as `unix`, a log
  of just `1801500000000,1.25,0` loses its `180`, and the description is trusted from then on.
- A record of only markers is a whole record. So one is enough to lift the second refusal, even if no
  line of readings fits.

## What a repair removes
| Reason | What it was |
|-|-|
| `cut_short` | The end of a stump, from its first doubtful value on. The record stays, with those values marked missing |
| `scrap` | A stump that ended in its timestamp, or part of a header |
| `zeros` | A zero-filled gap |
| `headless` | What follows zeros, up to the next record, whatever it holds |
| `blank` | An empty line |
| `two_divisions` | A line whose records could begin in different places. With Unix times, `1800000000,51800000600,7` may be one stump or two |
| `unreadable` | A line that doesn't fit the description, however it's divided |

Lines of the last two kinds are set aside, and wait for a person.

The last value of a stump is kept only if it has all its decimal places, and its last digits couldn't
be the start of another line. So `12.34` stays, but `12.32` may be `12.3` and the 2 of 2027. An
integer there is always marked missing.

A sensor's gaps count its markers, and the records that were due and aren't there. Records in a row
with the same time all stay in the log, but count as one, even across a restart. A sensor misses that
time once if none of them has its reading, and otherwise not at all.

## Putting lines back
One marker that you didn't list, or a wrong description, sets good readings aside. Going on from the
example, this lists such a line and types a record in its stead:
```sh
echo '2027-01-15 09:00,nan,1' >> forest.csv
logmend repair forest.json forest.csv > /dev/null
logmend pending forest.json forest.csv
echo '2027-01-15 09:00,NA,1' | logmend restore forest.json forest.csv 1
```
```text
1 unreadable {"text":"2027-01-15 09:00,nan,1\n"}
restored 1
```
Lines keep their numbers, and go back where the logger wrote them, in whichever order you restore
them. The log's other bytes stay, even a stump at its end.

You can also correct the description, as by listing `nan` in `missing`, and then use `--fitting`.
`pending` adds `(fits now)` to a line if a repair would now keep some of it and set none aside.

If you type records, follow these rules:
- Type whole records, whose timestamps and numbers are all in the set-aside line, in the same order
  and without overlapping. You may type any listed marker, which needn't be there.
- A number isn't found just after a digit, a point or a minus sign, so `12.50` for `-12.50` is
  refused. It may stop short, as `5` for `57`. It may even come from another column, a marker or a
  timestamp, so whether it's right is your decision.
- Type every record that you want from the line, since nothing warns if you leave one out. The wait
  ends for good, and then only `original` has it.

A refusal exits with 1 and changes nothing, and a restore refuses whatever a repair would. If the disk
fails at its very end, a restore or a dismissal can be done and still exit with 1. The files are
consistent either way, and `pending` shows whether the line still waits.

## The files beside the log
`LOG.removed` is the side file. It has a line of JSON for each repair, and one for each change:
```text
{"old_size":74,"old_crc32":18170897,"new_size":73,"new_crc32":2151885852}
{"line":2,"offset":45,"reason":"cut_short","removed":{"text":",1"},"added":",NA\n"}
{"line":4,"offset":71,"reason":"zeros","removed":{"zeros":3},"added":""}
```
`line` is in the repaired log, `offset` is in the old one, and bytes that aren't text are in `hex`. A
restore has a first line like a repair's, and then one for each line that it put back, such as
`{"restored":1,"offset":97,"added":"2027-01-15 09:00,NA,1\n"}`. A dismissal is just `{"dismissed":2}`.

Entries are only ever added, and `original` undoes them, last first. So don't edit the side file, or
put lines back in the log by hand, since that spoils its offsets. `pending`, `restore`, `dismiss` and
`original` refuse a side file that they can't understand, and name the line. It never stops `repair`
or `gaps`.

`LOG.verified` holds the last verified position, and deleting it loses no data. If it can't be read or
saved, a repair says so and goes on without it.

A crash can leave files with `.mend-` in their names. Don't delete those, since the next repair,
restore or dismissal uses them to finish or undo the work.

## Rotating a log
Repair just before you rotate, so that nothing is left of a crash, and move the side file too:
```sh
logmend repair forest.json forest.csv > /dev/null && mv forest.csv old.csv &&
  if [ -e forest.csv.removed ]; then mv forest.csv.removed old.csv.removed; fi
```
The side file's name has to be the log's and then `.removed`, so `log.removed.1` isn't found for `log.1`.

If you rotate or edit the log and leave its side file, `original` refuses. The lines that were set
aside until then are listed with `(place lost)`, and can only be dismissed. Later ones can still be
restored.

Rotate before you add a column, too, since a new description is tried on the whole log. The repair is
refused while the old records outnumber the new, and after that it sets all the old ones aside. You
then have to type each of them with a marker in the new column. With the old description `pending`
says that they fit, but `--fitting` refuses, and forcing a repair would set aside the new ones.

### If you rotated after a crash
The run that crashed may have replaced the log but not yet its side file, and the rotated files can't
show that. After a repair, `original old.csv` then leaves out what it removed. After a restore, it
prints the restored line as well, and that line can be restored twice.

The new log seldom suffers. If there's a draft of the log and the log is gone, all of a crash's files
are taken to belong to another log. So are the entries of a run that did replace the log, if there's
no side file, and the log is gone or doesn't begin with what that run left. But a new log gets those
entries if it has a side file, or happens to begin with all that the run left, as any log does if that
was nothing.

The commands that only read ignore another log's files. The next repair, restore or dismissal warns,
and keeps them under the names below. N is the first number that's free, so no run overwrites or
deletes one.

| Name | What it was |
|-|-|
| `LOG.kept-N.entries` | The old log's next side file. If no draft was kept with it, and you've changed neither rotated file since, move it to `old.csv.removed` to put them right |
| `LOG.kept-N.draft` | A draft that never replaced the old log, and may be unfinished. If you didn't move the log yourself, it may be the only copy |
| `LOG.kept-N.partial`, `LOG.kept-N.position` | Drafts of the side file and of `LOG.verified` |

## Limits
### Where it can be fooled
The files can't always show what happened, so none of these gives a warning.
- A cut integer stays if the logger ends the stump with a newline of its own, or with a header that's
  empty or looks like the end of a record. The stump `1800000000,5` and the header `1,2` make the good
  line `1800000000,51,2`. Such a header isn't refused, so give each one a letter that no marker has.
- A marker that isn't listed may be cut into a reading, as `9.9E+37` into `9.9` in a column with one
  place. Listing it later doesn't mend that line.
- A time that doesn't fit can borrow a digit from a stump. After the clock is reset, the stump
  `1800000600,1.35,1` and the nine-digit `946684842,1.45,2` leave `1946684842,1.45,2`, in 2031. Only
  the order of the times could tell, and that never decides a division.
- A record after zeros is `headless` if its time doesn't fit, and doesn't wait for a person. So a
  trusted description empties a log that's saved again as UTF-16, though `original` still has it.
- Gaps go by the timestamps alone, so one record dated 2000 between two of 2027 gives over a million
  missing. If `time` has no seconds, a late record can hide a miss or add one, as at an interval of 90
  seconds.
- A rotation or an edit is only noticed if the log no longer begins with what the last change left. A
  side file that's gone, or has lost its last repairs, isn't noticed at all. `original` can then be
  wrong, and a line can be restored into the wrong log.

### What it needs of the machine
- Don't start the logger beside a repair. A log that's open for writing is refused where Linux can
  tell, as it can on a local disk. But a logger that opens it in the instant before it's replaced, and
  keeps it open, writes to the old file.
- A repair waits with no time limit for any lock on the log's folder, and says so after ten seconds.
- Give a log just one name. Another hard link keeps the old contents, stump and all. `gaps` follows a
  symbolic link, but looks for the side file beside the link, and so leaves out the lines that wait.
- FAT has no journal, so there a power cut during a rename can still lose a file.
- A repair of a million records (35 MB) takes under a second. It holds one line in memory at a time,
  with the changes and the gaps, and `gaps` also holds the side file's entries.
- With a thousand repairs behind that log, the other commands take about two seconds at most, or ten
  if every repair changed its first line. They hold the whole log in memory, which takes about 100 MB,
  or 500 MB if all its lines were set aside.
- A count of zeros in the side file that was altered so that its checksum still holds can't be told
  from a real one, and needs that much memory.

## What's proved, and what's only tested
Each proof covers one step of a command, for every input. Reading your description and your log,
telling whether a timestamp is a real time, and handing one step's answer to the next are only tested.

These are proved of mending:
- A stump of a record that fits your description keeps only whole values. Wherever the power failed,
  and whatever scraps of timestamps or headers follow, each value that's kept is the one that the
  logger meant to write. Finding where each stump begins and ends is only tested, and so is keeping as
  many values as it can.
- Mending leaves only whole lines, and adds nothing but the first marker and line endings. A whole
  line is left as it is, whichever listed markers it holds.
- Each byte that's examined is kept or removed, once and in order. Each change holds the very bytes
  that it removed, and reads back exactly from its line in the side file.
- Mending a line never crashes and always ends, as long as there's memory. Its speed is only tested.

These are proved of gaps, though adding them up into each sensor's list is only tested:
- No listed marker is read as a reading, even if it's a number. Every other value in a record is.
- The count of records skipped between two others is exact, if each one's timestamp is less than half
  an interval late. At just half an interval it may be one too many, but never too few.
- A record that repeats the time before it never raises a sensor's count of missed readings. If it
  has the reading, the count ends. That this time is then left out of the gap is only tested.

These are proved of putting lines back:
- Only a waiting line is restored, and a side file that restores or dismisses a line twice is never
  accepted. Finding the line's place, and recording a restore or a dismissal, are only tested.
- A restore adds only whole lines, which a repair with that description leaves alone. The log's other
  bytes stay, in order.
- `--fitting` puts back what a repair would keep of the line, and only if it would set none aside.
- Typed records are accepted just if they're whole, and their timestamps and numbers are found in the
  line as "Putting lines back" says. Nothing is added to them but line endings.
- Undoing one repair or restore is exact, so making its changes again would give the same log.

These are proved of the order in which files change, but not of what the files hold:
- `gaps`, `pending`, `original` and `--dry-run` change no file.
- A restore or a dismissal changes no file until its number and records have been accepted.
- The log is replaced only after its new version and the new side file have been written. The last
  step before that is a check, which fails if the log looks changed or if Linux reports a writer.
- Once replacing the files has succeeded, a repair returns no error. But replacing can fail at its
  very end, on a disk error or a late append, so a repair that exits with 1 may have mended the log.
- Keeping another log's files only renames them, and never onto a name that's taken. Telling which
  files those are is only tested, like the rest of tidying up after a crash.
- The verified position is saved only after something was printed. That it's the report is only tested.

These are checked on every run:
- Before the log is replaced, the new one has the size and checksum that were predicted, and the old
  one's owner and permissions.
- Each repair or restore that's undone has the side file's checksums, before and after. A count of
  zeros is checked that way before any memory is taken for it.

The rest is only tested:
- Dividing glued lines, and setting aside those with two divisions, are compared with slow models and
  with a simulated logger that knows what it meant to write. Those draw on seven time formats and on
  many markers, but on no header that looks like the end of a record.
- Each sensor's gaps are compared with a model that has late, lost and repeated records. Going on from
  the verified position has to give the gaps that the whole log gives.
- `original`, `pending`, `restore` and `dismiss` are compared with a model, over any mix of appends,
  repairs, restores, dismissals, a rotation and power cuts. That's what shows that `original` gives
  what the logger wrote, that lines go back in its order, that every line which fits is said to, and
  that a dismissal leaves the log alone.
- On a simulated disk, a repair, a restore and a dismissal meet a kill, a power cut, a failing disk
  and another command at each file operation. A repair also meets an append, a logger that opens the
  log, and a symbolic link at any of its names, which mustn't get another file copied or changed.
- After a power cut at each file operation and a rotation, every command has to treat the next log as
  it would in an empty folder.
- Other tests check that a second repair changes no file, that a wrong description and an altered side
  file are refused, and that a repair goes on despite a bad checkpoint or output that can't be written.
- The built program is run on a million records, and on very long lines.
