import ./loggers { Logger, Markers, TimeStyle, with_places }
import ./samples { Sample, counters, counters_sample, forest, forest_sample }

// Returns the mended text, and each removal as its reason and its bytes.
fn outcome(description: Description, text: Str) -> (Text, List<Text>) {
  var mended = "", removals = List<Text>()
  for line in with_endings(text) {
    for piece in mend(description, line) {
      mended += piece.kept.utf8_lossy() + piece.added
      if piece.reason is some(reason) { removals.push("{reason} {piece.removed.utf8_lossy()}") }
    }
  }

  (mended, removals)
}

fn with_endings(text: Str) -> List<Text> {
  var found = text.split('\n').map(line => "{line}\n")
  last = found.pop() else panic("a split has a part")
  if last != "\n" { found.push(last.trim_suffix("\n")) }
  found
}

const good = "2027-01-15T08:10,12.34,5.6,7\n"

test "a glued line becomes two" {
  expect outcome(forest(), "2027-01-15T08:00,12.34,5.{good}")
    == ("2027-01-15T08:00,12.34,NA,NA\n{good}", ["cut_short ,5."])
}

test "a last line that only lacks its newline still loses its integer" {
  expect outcome(forest(), "2027-01-15T08:00,12.34,5.6,7")
    == ("2027-01-15T08:00,12.34,5.6,NA\n", ["cut_short ,7"])
}

test "the two sides of a zero-filled gap are never joined" {
  expect outcome(forest(), "2027-01-15T08:00,12.\0\0\034,5.6,7\n")
    == ("2027-01-15T08:00,NA,NA,NA\n", ["cut_short ,12.", "zeros \0\0\0", "headless 34,5.6,7\n"])
}

test "zeros, scraps and blank lines are removed" {
  expect outcome(forest(), "\0\0{good}\r\n2027-01{good}time,a")
    == (good + good, ["zeros \0\0", "blank \r\n", "scrap 2027-01", "scrap time,a"])
}

test "a line with two divisions, or none, is set aside whole" {
  line = "1800000000,51800000600,71800001200,1,2\n"
  expect outcome(counters(), "{line}oops\n") == ("", ["two_divisions {line}", "unreadable oops\n"])
}

test "a stump gets the log's own marker and line ending" {
  description = Sample { ..counters_sample, missing: ["-9999"], line_ending: :crlf }.description()
  expect outcome(description, "1800000000,5,6\r1800000600,7,8\r\n1800001200,").0
    == "1800000000,5,6\r\n1800000600,7,8\r\n1800001200,-9999,-9999\r\n"
}

test "a stump keeps its whole markers, and gets the first for a value that may be cut" {
  description = Sample { ..forest_sample, missing: ["NA", "nan", "9.9E+37"] }.description()
  cut = each("", "na", "nan", "9.9", "9.9E+3", "9.9E+37")
  expect outcome(description, "2027-01-15T08:00,nan,{cut}{good}")
    == ("2027-01-15T08:00,nan,NA,NA\n{good}", ["cut_short ,{cut}"])
}

// What follows is a logger that knows what it meant to write, and loses power.

type Small = Int where 0 <= it <= 40

type Mishap =
  | nothing
  | cut(size: Small)
  | cut_near_end(size: Small)
  | cut_with_zeros(size: Small)
  | zeros_over(from: Small, size: Small)
  | cut_header(size: Small)

type Reading = missing(choice: u8) | number(u32) | negative(u16)

// Readings that repeat the clock's digits are the likeliest to be taken for a timestamp.
type Readings = drawn([Reading; 6]) | like_the_clock

data Attempt { readings: Readings, mishap: Mishap }

fn values_of(logger: Logger, timestamp: Str, readings: Readings) -> List<Text> {
  clock = timestamp.split_in(ascii_set("-T:./, ")).list()
  var values = List<Text>()
  for column, places in logger.places() {
    values.push(match readings {
      :like_the_clock => with_places(clock[column % clock.size], places)
      :drawn(drawn) => match drawn[column] {
        :missing(choice) => logger.marker(choice)
        :number(number) => with_places("{number}", places)
        :negative(number) => "-{with_places("{number}", places)}"
      }
    })
  }

  values
}

fn as_written(logger: Logger, line: Str, mishap: Mishap) -> Text {
  match mishap {
    :nothing => line
    :cut(size) => line.first_bytes(size)
    :cut_near_end(size) => line.first_bytes(max(line.size - 1 - size % 8, 0))
    :cut_with_zeros(size) => "{line.first_bytes(size)}\0\0"
    :zeros_over(from, size) => "{line.first_bytes(from)}\0{line[min(from + size, line.size)..]}"
    :cut_header(size) => "{logger.header_line().first_bytes(size)}{line}"
  }
}

// Checks what a repair makes of `log`. `meant` has the values for each timestamp.
fn check_mended(logger: Logger, description: Description, log: Str, meant: Map<Text, List<Text>>) {
  (mended, removals) = outcome(description, log)
  width = logger.timestamp(0).size
  for line in mended.lines() {
    if line + logger.ending.text == logger.header_line() { continue }
    truth = meant.get(line[..width]) else panic("a record was made up: {line}")
    values = line[width + 1..].split(logger.separator.text[0]).list()
    expect values.size == truth.size
    for index, value in values { expect value == logger.marker(0) or value == truth[index] }
  }

  // A line that was written whole is still there, unless it was glued into an ambiguous one.
  ambiguous = removals.filter(removal => removal.starts_with("two_divisions"))
  for timestamp, values in meant {
    line = logger.line(timestamp, values)
    if not log.contains(line) { continue }
    expect with_endings(mended).has(line) or ambiguous.any(removal => removal.ends_with(line))
  }

  // Power cuts never make a line unreadable. Nor is one in doubt, if no number can pass for a time
  // and no header can finish one.
  expect not removals.any(removal => removal.starts_with("unreadable"))
  if logger.time is :iso | :day_first | :two_fields and logger.header is :no_header | :names {
    expect ambiguous.is_empty()
  }

  expect outcome(description, mended) == (mended, [])
}

test "whatever the power does, no reading is wrong, and a second repair changes nothing" (
  drawn: Logger,
  attempts: List<Attempt>,
) {
  logger = Logger { ..drawn, time: each(TimeStyle.all), markers: each(Markers.all) }
  var log = "", meant = Map<Text, List<Text>>()
  for index, attempt in attempts.first_items(100) {
    timestamp = logger.timestamp(index)
    meant[timestamp] = values_of(logger, timestamp, attempt.readings)
    log += as_written(logger, logger.line(timestamp, meant[timestamp]), attempt.mishap)
  }

  check_mended(logger, logger.description(), log, meant)
}

test "after two power cuts at any two bytes, each value is right or missing" {
  line = "2027-01-15T08:00,20.19,2.2,2027\r\n"
  for first_cut in 0..line.size {
    for second_cut in 0..good.size {
      (mended, _) = outcome(forest(), "{line[..first_cut]}{good[..second_cut]}{good}")
      records = mended.lines()
      expect records.last() == good.trim()
      expect records.size == 1 + [first_cut, second_cut].count(cut => cut > 16)
      for record in records {
        truth = (if record.starts_with(line[..16]) { line } else { good }).trim().split(',').list()
        for index, field in record.split(',').list() {
          expect field == "NA" or field == truth[index]
        }
      }
    }
  }
}

test "any bytes at all are mended into whole lines" (noise: List<u8>, at: Small) {
  cut = min(at, good.size)
  line = concat([good[..cut], noise.filter(byte => byte != '\n'), good[cut..]])
  for piece in mend(forest(), line[..line.find_or_end('\n')] + each("", "\n").bytes) {
    output = concat([piece.kept, piece.added])
    expect output.is_empty() or lines.is_whole(forest(), output)
  }
}
