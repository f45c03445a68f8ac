# Notes

## Rules that must always hold
Rules 1, 2, 7, 9 and 10 stop where the files can't show what happened, as README.md says under "Where
it can be fooled" and "If you rotated after a crash".

1. A number that may have been cut short never stays in my log, unless I typed it in a restore, and
   no reading is made up.
2. After any mix of appends, repairs, restores, dismissals and power cuts, `original` gives exactly
   what my logger wrote. That's how each byte is accounted for once.
3. A line that can be divided in two ways is left for me to decide.
4. A line that fits the description stays as my logger wrote it, whichever listed markers it holds,
   and repairing twice changes nothing further.
5. If the power fails during a repair or a restore, I have the old log or the new one, and the next
   run finishes. If I rotate the log first, what the crash left never stops the next log's repair.
6. The log is never replaced under a logger that's seen to be writing to it.
7. Every reading that a sensor missed, between the log's first record and its last, is in its gaps,
   whichever listed marker stands for it. A record that repeats the time of the one before it never
   adds a missed reading.
8. A restore adds no timestamp or number that the line didn't hold, and nothing that a repair with
   that description would change.
9. A line is waiting, restored or dismissed: just one of those, even after a power cut, and never
   restored twice.
10. Restored lines go where my logger wrote them, and the log's other bytes stay.
11. A refusal changes nothing, and a side file that can't be understood never stops `repair` or
    `gaps`.
12. Unless I force it, a new description never changes a log that has several finished lines,
    besides headers and blank ones, if none of them is a whole record. A record of only markers is a
    whole record, so one is enough to lift this refusal.

## Other rules
### Lines
- A timestamp has a fixed width. Its year is from 1970 to 2099, and a Unix time has ten digits and
  begins with 1 or 2. A line with any other time is unreadable, unless it passes for a damaged line
  with a time that fits.
- Text columns, padded numbers and exponents aren't supported, and a byte-order mark makes its line
  unreadable.
- A whole line may end with LF or CR LF, whatever the description says.
- A line that ends with a newline but lacks a field or a decimal place is set aside, not finished.
- A stump with a whole timestamp and a separator stays as a record, even if every value is missing.
- A stump keeps a marker as it was written if its separator or a CR follows. A marker at its very end
  may be cut short, so it's replaced by the first in the list. So is a number that any marker begins
  with, such as the `9.9` of `9.9E+37`.
- Divisions that only disagree about where a number was cut count as one, and that number is marked
  missing.
- Zeros divide a line for certain, so only the part that's in doubt on one side is set aside. After
  them, a stump is set aside if its timestamp could be the end of a value, or if its first separator
  could belong to a scrap, even where a closer look might settle it.

### Gaps
- A record counts as missing once it's half an interval late, measured from the record before it.
- The time since the last record isn't a gap, since the clock may not be set at startup. So an outage
  shows as a gap only once a record follows it.
- Timestamps needn't be in order, and a clock that goes back is a gap of unknown length. No time zone
  is applied, so the start of summer time shows as a gap.
- A header or a set-aside line between two records with the same time doesn't keep them from counting
  as one.
- The count of waiting lines includes those that have lost their places. If `gaps` can't read or
  understand the side file, it warns, and leaves that count out.

### Repairs
- The verified part is still read for its checksum. If it or the description has changed, the whole
  log is examined.
- No position is saved before the log's first reading, since that would make the description trusted.
  One that can't be read leaves the description new.
- When finished lines are counted against a new description, a header or a blank line is left out only
  if nothing but zeros comes before it.
- A report that can't be written gives a warning, and never changes a repair's exit code. The verified
  position then stays where it was, so the next repair lists those gaps again.
- A dry run needs a log. It doesn't check for a writer, for room on the disk or for the log's owner.

### Restores and dismissals
- A line was after zeros only if the repair that set it aside removed zeros just before it.
- A restored line that a later repair sets aside again gets a new number.
- The last typed record needs no newline. A typed header or blank line is a bad record.
- A typed number isn't found just after the timestamp or the number that was typed before it, if that
  ends in a digit, but it may be found further on. A timestamp is found after any byte.
- A restore or a dismissal that's done exits with 0, even if it can't print that. So does a restore
  that a logger appended to in its last instant. Both warn.
- A restore leaves the verified position alone, so the next repair usually examines the whole log.
- If the side file's entries were altered and the log wasn't, that side file can't be understood, so
  its lines aren't listed as `(place lost)`. `gaps` doesn't compare checksums, and still counts them.
- If the log is gone, its lines have lost their places. If the side file is gone too, `pending`,
  `restore`, `dismiss` and `original` fail.

### Files
- Every command but `gaps` refuses a log that's a symbolic link.
- A side file that's a symbolic link or a pipe is refused by `pending`, `restore`, `dismiss` and
  `original`, and by a repair that has something to add to it.
- Repairs, restores and dismissals in one folder wait for each other, and that includes printing a
  repair's report. Nothing waits for a person to type. `gaps`, `pending` and `original` never wait.
- A repair that's refused has still finished or undone its own log's crashed run. It leaves another
  log's files where they are. A disk error while those are renamed fails the run, as any other does.
- If a new log is already there, a crash's draft and the entries beside it are dropped, since that run
  changed nothing.
