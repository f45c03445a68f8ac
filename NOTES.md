# Notes

## Open questions about the spec
- **Which columns can a log have?** Decided: a timestamp of fixed width first, and then one number
  for each sensor. Text columns, padded numbers and exponents aren't supported.
- **Is a number whole if it has all its decimal places?** Not always. After two power cuts in a
  row, `12.32` may be `12.3` and the first digit of the next line's year. Decided: at the end of a
  stump, a number is marked missing if its last digits could begin another line.
- **When do two divisions differ?** Decided: when they disagree about where a record begins. If they
  only disagree about where a number was cut, that number is marked missing.
- **Does a line that's set aside keep the logger from starting?** Decided: no, since nobody may
  visit for months. The line moves to the side file, the report counts it, and the exit code is 0.
- **Does the logger ever end a stump itself?** Assumed not. If it wrote a newline when it started, a
  cut-off integer in the last column would look like a whole one.

## Rules that must always hold
1. A number that may have been cut short never stays in my log, and no reading is made up.
2. Every byte that my logger wrote is either still in the log or in the side file, once.
3. A line that can be divided in two ways is left for me to decide.
4. A good line is never changed, and repairing twice changes nothing further.
5. If the power fails during a repair, I have the old log or the new one, and the next run finishes.
6. The log is never replaced under a logger that's seen to be writing to it.
7. Every reading that a sensor missed is in its list of gaps.
