// Loggers of many kinds, for tests to draw from. Each writes its lines with none of the program's
// code. A comma below stands for the logger's separator.
import ./description { Description, LineEnding }
import ./samples { Sample }

pub table TimeStyle | pattern: Str {
  unix              | "unix"
  iso               | "YYYY-MM-DDThh:mm"
  digits            | "YYYYMMDDhhmmss"
  day_first         | "DD.MM.YYYY hh:mm"
  two_fields        | "DD/MM/YYYY,hh:mm"
  five_fields       | "YYYY,MM,DD,hh,mm"
  five_day_first    | "DD,MM,YYYY,hh,mm"
}

// In the lists, one marker may begin or end another, or begin as a number does.
pub table Markers | texts: [Str] {
  letters         | ["NA"]
  empty           | [""]
  integer         | ["-9999"]
  one_place       | ["99.9"]
  three_places    | ["-99.999"]
  words           | ["NA", "nan", "9.9E+37", "NAN"]
  numbers         | ["-99", "", "-9999", "9.9", "-99.999"]
}

pub type Columns = one | weather | counters | decimal_last | six_counts

pub table Header | text: Str? {
  no_header      | none
  names          | "time,air,soil,rain"
  unnamed_first  | ",air"
  numbers_first  | "0,1,2,total"
}

pub table Separator | text: Str {
  comma             | ","
  space             | " "
}

pub data Logger {
  time: TimeStyle,
  markers: Markers = :letters,
  columns: Columns,
  header: Header = :no_header,
  separator: Separator = :comma,
  ending: LineEnding = :lf,
}

pub fn Logger.places(self) -> List<Size> {
  match @columns {
    :one => [2]
    :weather => [2, 1, 0]
    :counters => [0, 0]
    :decimal_last => [0, 1]
    :six_counts => [0, 0, 0, 0, 0, 0]
  }
}

pub fn Logger.pattern(self) -> Text { @time.pattern.replace(",", @separator.text) }

// Any `choice` picks one of the markers, and 0 picks the first.
pub fn Logger.marker(self, choice: Size) -> Text { @markers.texts[choice % @markers.texts.size] }

// Returns the header with its ending, or "" if there's none.
pub fn Logger.header_line(self) -> Text {
  text = @header.text else return ""
  text.replace(",", @separator.text) + @ending.text
}

pub fn Logger.sample(self) -> Sample {
  Sample {
    time: @pattern(),
    sensors: List.filled_by(@places().size, i => ("s{i}", Int(@places()[i]))),
    separator: @separator.text,
    missing: @markers.texts.map(marker => Text(marker)),
    line_ending: @ending,
    header: @header_line().lines().map(line => Text(line)),
  }
}

pub fn Logger.description(self) -> Description { @sample().description() }

// Fills in the pattern with a year, a month, a day, an hour and a minute.
pub fn Logger.calendar_time(self, parts: [Int; 5]) -> Text {
  var text = @pattern().replace("ss", "00")
  for index, token in ["YYYY", "MM", "DD", "hh", "mm"] {
    text = text.replace(token, parts[index].zero_pad(token.size))
  }

  text
}

// Returns the timestamp of the record numbered `index`, of the 144 in one day.
pub fn Logger.timestamp(self, index: Int) -> Text {
  if @time == :unix { return "{1_800_000_000 + index * 600}" }
  @calendar_time([2027, 1, 15, index / 6, index % 6 * 10])
}

// Writes `digits` with a point before the last `places` of them.
pub fn with_places(digits: Str, places: Size) -> Text {
  if places == 0 { return digits }
  padded = digits.pad_start(places + 1, '0')
  "{padded[..padded.size - places]}.{padded[padded.size - places..]}"
}

pub fn Logger.line(self, timestamp: Str, values: [Text]) -> Text {
  "{timestamp}{@separator.text}{values.join(@separator.text)}{@ending.text}"
}
