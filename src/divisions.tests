import ./description { LineEnding }
import ./loggers { Logger, TimeStyle, with_places }
import ./samples { Sample, counters, counters_sample, forest }

test "a glued line divides at its timestamps" {
  text = "2027-01-15T08:00,12.32027-01-15T08:10,12.34,5.6,72027-01-15T08:20,12.34,5.6,7\n"
  expect divide(forest(), text, false) == :one([0, 21, 49])
}

test "a header may follow a stump, and scraps may come first" {
  expect divide(forest(), "2027-01-15T08:00,12.3time,air,soil,rain\n", false) == :one([0, 21])
  expect divide(forest(), "time,a2027-02027-01-15T08:00,1", false) == :one([12, 30])
}

test "the count of fields tells a timestamp from a large value" {
  expect divide(counters(), "1800000000,51800000600,7,8\n", false) == :one([0, 12])
}

test "without a newline to count from, the same line has two divisions" {
  expect divide(counters(), "1800000000,51800000600,7", false) == :several
  expect divide(counters(), "1800000000,51800000600,71800001200,1,2\n", false) == :several
}

test "no power cut leaves a short line with a newline, or letters in a number" {
  text = each("2027-01-15T08:00,12.34\n", "2027-01-15T08:00,1x2027-01-15T08:10,12.34,5.6,7\n", "x")
  expect divide(forest(), text, false) == :impossible
}

test "after zeros, the text may begin in the middle of a line" {
  expect divide(forest(), "4,5.6,7\n", true) == :one([8])
  expect divide(forest(), "4,5.2027-01-15T08:00,12.34,5.6,7\n", true) == :one([4])
  expect divide(forest(), "2027-01-15T08:00,12.3", true) == :one([0, 21])
  expect divide(counters(), "1800000000,7", true) == :several
  expect divide(counters(), "1800000000,7,", true) == :one([0, 13])
}

test "after zeros, a count that looks like a timestamp may run on to the end of its line" {
  expect divide(counters(), "800000000,1800000600,7\n", true) == :one([23])
  expect divide(counters(), "1800000600,7x\n", true) == :impossible

  // Here that's one way, and a stump with a header after it is another.
  numbered = Sample { ..counters_sample, header: ["0"] }.description()
  expect divide(numbered, "1800000600,70\n", true) == :several
}

test "after zeros, the end of a decimal or of the marker may look like a timestamp" {
  (missing, places): (List<Text>, Int) =
    each((["NA"], 10), (["x1800000600"], 2), (["NA", "x1800000600"], 2))
  description = Sample {
    time: "unix",
    interval_seconds: 60,
    sensors: [("a", places), ("b", 0)],
    missing,
  }.description()

  expect divide(description, "1800000600,7", true) == :several
}

test "a cut number and a scrap of a header don't pass for a timestamp" {
  channels = Sample {
    time: "unix",
    interval_seconds: 60,
    sensors: [("1", 2)],
    header: ["0,1"],
  }.description()

  expect divide(channels, "1800000000,1800000060,1800000120,1.25\n", false) == :several
  expect divide(channels, "1800000060,1800000120,1.25\n", true) == :several
}

test "timestamps that hold the separator may overlap" {
  description = Logger { time: :five_day_first, columns: :counters }.description()
  text = "15,01,2027,15,01,2027,10,01,01,1970,00,00,10,10\n"
  expect divide(description, text, false) == :several
}

// What follows is a slow model for `counters`, which tries a power cut after every byte.

fn model_is_digits(text: Str) -> Bool { text.bytes.all(byte => '0' <= byte <= '9') }

fn model_is_record(text: Str) -> Bool {
  [time, wind, rain] = text.split(',').list() else return false
  time.size == 10
    and time[0] is '1' | '2'
    and wind != ""
    and rain != ""
    and model_is_digits(time + wind + rain)
}

fn model_is_cut_record(text: Str) -> Bool {
  if text.size <= 10 { return model_is_record("{text.pad_end(10, '0')},0,0") }
  ["0", "0,0"].any(ending => model_is_record(text + ending))
}

// Returns each list of places where records could begin.
fn model_divisions(text: Str) -> List<List<Size>> {
  var from = List.filled(text.size + 1, List<List<Size>>())
  if not text.ends_with("\n") { from[text.size] = [[text.size]] }
  for start in reverse 0..text.size {
    if text[start..].strip_suffix("\n") is some(line) and model_is_record(line) {
      from[start].push([start])
    }

    for end in start + 1..=text.size {
      if not model_is_cut_record(text[start..end]) { continue }
      first: List<Size> = if text[start..end].has(',') { [start] } else { [] }
      for rest in copy from[end] { from[start].push_unique(first + rest) }
    }
  }

  from[0]
}

table Token | text: Str {
  head      | "1800000000,"
  time      | "1800000600"
  scrap     | "18"
  digit     | "7"
  value     | "5,"
}

test "the divisions are those that the model finds" (tokens: List<Token>) {
  middle = tokens.first_items(7).map(token => token.text).join("")
  text = each("", "1800000000,") + middle + each("", "\n", "1800001200,3,4\n")
  expected = match model_divisions(text) {
    [] => Division.impossible
    [starts] => Division.one(starts)
    else => Division.several
  }

  expect divide(counters(), text, false) == expected
}

// What follows is a slow model for any logger. It tries a power cut after every byte, and finds
// what could begin a line by trying to finish it.

data Model { logger: Logger, width: Size, headers: List<Text>, records: List<Text> }

// `records` have a digit or a marker to fit beside any other, to finish or to begin a text with.
fn Model.new(logger: Logger) -> Model {
  times: List<Text> = if logger.time == :unix {
    ["1000000000"]
  } else {
    [logger.calendar_time([1970, 1, 1, 0, 0]), logger.calendar_time([2010, 10, 10, 10, 10])]
  }

  numbers = logger.places().map(places => with_places("10", places))
  rows = logger.markers.texts.map(marker => logger.places().map(_ => Text(marker)))
  records = times.flat_map(time => ([numbers] + rows).map(row => logger.line(time, row)))
  headers = LineEnding.all.map(ending => Logger { ..logger, ending }.header_line())
  Model { logger, width: times[0].size, headers, records }
}

fn are_digits(text: Str) -> Bool { text != "" and text.bytes.all(byte => '0' <= byte <= '9') }

fn Model.is_time(self, text: Str) -> Bool {
  if text.size != @width { return false }
  if @logger.time == :unix { return are_digits(text) and text[0] is '1' | '2' }
  pattern = @logger.pattern()
  var shape = copy pattern
  for (token, low, high) in [
    ("YYYY", 1970, 2099),
    ("MM", 1, 12),
    ("DD", 1, 31),
    ("hh", 0, 23),
    ("mm", 0, 59),
    ("ss", 0, 59),
  ] {
    at = pattern.find_bytes(token) else continue
    digits = text[at..at + token.size]
    if not (are_digits(digits) and digits.to_int() is some(number) and low <= number <= high) {
      return false
    }

    shape = shape.replace(token, digits)
  }

  shape == text
}

fn Model.is_value(self, text: Str, places: Size) -> Bool {
  unsigned = text.trim_prefix("-")
  digits = unsigned.replace(".", "")
  @logger.markers.texts.has(text)
    or (are_digits(digits) and with_places(digits, places) == unsigned)
}

fn Model.could_begin_value(self, text: Str, places: Size) -> Bool {
  @logger.markers.texts.any(marker => marker.starts_with(text))
    or ["", "0", "00", ".0", ".00", "0.0", "0.00"].any(ending => @is_value(text + ending, places))
}

// Whether `text` is a record without its newline, or else any start of one if `is_cut`.
fn Model.is_record(self, text: Str, is_cut: Bool) -> Bool {
  if text.size <= @width {
    return is_cut and @records.any(record => @is_time(text + record[text.size..@width]))
  }

  separator = @logger.separator.text[0]
  if text[@width] != separator or not @is_time(text[..@width]) { return false }
  places = @logger.places()
  fields = text[@width + 1..].trim_suffix("\r").split(separator).list()
  is_open = is_cut and not text.ends_with("\r")
  if fields.size > places.size or (fields.size < places.size and not is_open) { return false }
  every index, field in fields {
    if is_open and index == fields.size - 1 {
      @could_begin_value(field, places[index])
    } else {
      @is_value(field, places[index])
    }
  }
}

// Whether `text` is a whole line or a start of one.
fn Model.could_begin_line(self, text: Str) -> Bool {
  if @headers.any(header => header.starts_with(text)) { return true }
  if text.strip_suffix("\n") is some(line) {
    @is_record(line, false)
  } else {
    @is_record(text, true)
  }
}

// Returns each list of places where records, or a last whole line, could begin. It stops at two.
fn Model.divisions(self, text: Str, follows_zeros: Bool) -> List<List<Size>> {
  var from = List.filled(text.size + 1, List<List<Size>>())
  from[text.size] = [[text.size]]
  for start in reverse 0..text.size {
    for end in start + 1..=text.size {
      part = text[start..end]
      if not @could_begin_line(part) { break }
      if part.ends_with("\n") {
        from[start].push_unique([start])
      } else {
        first: List<Size> = if part.size > @width and @is_record(part, true) { [start] } else { [] }
        for rest in copy from[end].first_items(2) { from[start].push_unique(first + rest) }
      }
    }
  }

  var found = copy from[0]
  if not follows_zeros { return found }

  // The zeros may have taken any start of a line.
  for line in @records + @headers {
    for lost in 1..line.size {
      for end in 1..=text.size {
        if not @could_begin_line(line[..lost] + text[..end]) { break }
        for rest in from[end] { found.push_unique(rest) }
      }
    }
  }

  found
}

// After zeros, the program doesn't trust the first timestamp of a stump if a scrap could have left
// its separator, and it doesn't look any further.
fn Model.doubts_first_timestamp(self, text: Str) -> Bool {
  for end in @width + 1..=text.size {
    start = end - @width - 1
    if not @is_record(text[start..end], true) { continue }
    if text.ends_with("\n") and @could_begin_line(text[start..]) { return false }
    return any from in start + 1..end { @could_begin_line(text[from..end]) }
  }

  false
}

type Bit =
  | timestamp
  | clock_digits
  | digit
  | value
  | marker(u8)
  | separator
  | header
  | carriage_return

// Part of a line: the first `size` bytes of a bit, or all of it.
data Scrawl { bit: Bit, size: Cut? }

type Cut = Int where 1 <= it <= 16

fn Scrawl.text(self, logger: Logger) -> Text {
  separator = logger.separator.text
  whole: Text = match @bit {
    :timestamp => logger.timestamp(61) + separator
    :clock_digits => logger.timestamp(61).last_bytes(@size else 10)
    :digit => "7"
    :value => with_places("12", logger.places()[0]) + separator
    :marker(choice) => logger.marker(choice) + separator
    :separator => separator
    :header => logger.header_line().trim_suffix("\n")
    :carriage_return => "\r"
  }

  whole.first_bytes(@size else whole.size)
}

test "for any logger, a division is the only one that the model finds" (
  drawn: Logger,
  scrawls: List<Scrawl>,
  has_start: Bool,
  end: u8,
) {
  logger = Logger { ..drawn, time: each(TimeStyle.all) }
  model = Model.new(logger)
  start = if has_start { logger.timestamp(0) + logger.separator.text } else { "" }
  ends: List<Text> = ["", logger.ending.text, logger.header_line(), model.records[0]]
  text = start + scrawls.first_items(6).map(scrawl => scrawl.text(logger)).join("") + ends[end % 4]

  // After zeros, the program asks if the first timestamp's last field could be a value. It doesn't
  // read what comes before that, so it may set aside a line that the model can divide.
  may_be_wary = match logger.time {
    :five_fields | :five_day_first => true
    :unix | :digits => not has_start
    :iso | :day_first | :two_fields => false
  }

  follows_zeros = each(false, true)
  found = divide(logger.description(), text, follows_zeros)
  match model.divisions(text, follows_zeros) {
    _ if follows_zeros and model.doubts_first_timestamp(text) => expect found == :several

    // After zeros, anything before the first record is headless, even if no line could end so.
    [] => expect follows_zeros or found == :impossible

    [starts] if follows_zeros and may_be_wary => expect found == :one(starts) or found == :several
    [starts] => expect found == :one(starts)
    else => expect found == :several
  }
}
