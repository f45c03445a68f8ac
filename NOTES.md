# Notes

## Open questions about the spec
- **May a header look like the end of a record?** With two integer columns and the header `1,2`, the
  stump `1800000000,5` and that header make the good line `1800000000,51,2`. No program can tell, so
  rules 1 and 4 conflict. An empty header line can do the same. Decided: the line is kept, since
  refusing the description would only keep the logger from starting. Put a letter in each header that
  isn't in the missing marker. The alternative is to set aside every line that ends as a header does.
- **Can the logger start during a repair?** Assumed not. One that opens the log between the last check
  and the rename, and keeps it open, writes to a file with no name, and the repair still exits with 0.
  That breaks rule 2. To rule it out, the logger would have to lock the folder while it opens the log.
- **Should the time since the last record be a gap?** Decided: no, since the clock may not be set at
  startup. So an outage, or lines that were set aside, show as a gap only once a record follows them.
- **Which columns can a log have?** Decided: a timestamp of fixed width first, and then one number
  for each sensor. Text columns, padded numbers and exponents aren't supported.
- **Is a number whole if it has all its decimal places?** Not always. After two power cuts in a
  row, `12.32` may be `12.3` and the first digit of the next line's year. Decided: at the end of a
  stump, a number is marked missing if its last digits could begin another line.
- **When do two divisions differ?** Decided: when they disagree about where a record begins. If they
  only disagree about where a number was cut, that number is marked missing.
- **Does a line that's set aside keep the logger from starting?** Decided: no, since nobody may
  visit for months. The line moves to the side file, the report lists it, and the exit code is 0.
- **Does the logger ever end a stump itself?** Assumed not. If it wrote a newline when it started, a
  cut-off integer in the last column would look like a whole one.

## Rules that must always hold
1. A number that may have been cut short never stays in my log, and no reading is made up.
2. Every byte that my logger wrote is either still in the log or in the side file, once.
3. A line that can be divided in two ways is left for me to decide.
4. A good line is never changed, and repairing twice changes nothing further.
5. If the power fails during a repair, I have the old log or the new one, and the next run finishes.
6. The log is never replaced under a logger that's seen to be writing to it.
7. Every reading that a sensor missed, between the log's first record and its last, is in its gaps.

## Other rules
- A timestamp's year is from 1970 to 2099. A Unix time has ten digits, and begins with 1 or 2. A
  line with any other time is unreadable.
- Timestamps needn't be in order, and their order never decides a division.
- A stump with a whole timestamp and a separator stays as a record, even if every value is missing.
- A line that ends with a newline but lacks a field or a decimal place is set aside, not finished.
- Zeros divide a line for certain, so only the part that's in doubt on one side is set aside.
- After zeros, a stump is set aside if its timestamp could be the end of a value, or if its first
  separator could belong to a scrap, even where a closer look might settle it.
- What follows zeros, up to the next record, is headless whatever it holds, and never unreadable.
- A byte-order mark makes its line unreadable.
- A whole line may end with LF or CR LF, whatever the description says.
- A record counts as missing once it's half an interval late, measured from the record before it.
  Two records with the same time leave no gap.
- A clock that goes back is a gap of unknown length. No time zone is applied, so the start of summer
  time shows as a gap.
- The verified part is still read for its checksum. If it or the description has changed, the whole
  log is examined.
- A checkpoint that can't be read or saved gives a warning, and never changes the exit code by
  itself. Nor does a repair's report that can't be written. The verified position then stays where
  it was, so the next repair lists those gaps again. What was set aside is in the side file.
- A repair is refused if unreadable lines outnumber the records that hold a reading, but only until
  the description has once fitted a log of that name. The checkpoint is what remembers that, so none
  is saved before the log's first reading.
- A log that's a symbolic link is refused, in a dry run too. Other hard links to a log keep its old
  contents.
- A side file that's a symbolic link or a pipe is refused, when there's something to add to it.
- A dry run needs a log. It doesn't check for a writer, for room on the disk or for the log's owner.
- Repairs of logs in one folder wait for each other, and that includes printing their reports.
