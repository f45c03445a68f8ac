// Timestamps of a fixed width, written to a pattern such as "YYYY-MM-DD hh:mm:ss".
part proofs/timestamps

import time

// A time on the logger's clock, in seconds since 1970. No time zone is applied to it.
pub type Seconds = Int where 0 <= it < 4_102_444_800

// The ranges are narrow on purpose. The fewer digits that can begin a timestamp, the more numbers
// at the end of a stump can be told from one.
table Field | token: Str | width: Int | low: Int      | high: Int {
  year      | "YYYY"     | 4          | 1970          | 2099
  month     | "MM"       | 2          | 1             | 12
  day       | "DD"       | 2          | 1             | 31
  hour      | "hh"       | 2          | 0             | 23
  minute    | "mm"       | 2          | 0             | 59
  second    | "ss"       | 2          | 0             | 59
  unix      | "unix"     | 10         | 1_000_000_000 | 2_999_999_999
}

type Part = literal(u8) | field(Field)

spec fn Part.width(self) -> Int {
  if self is :field(field) { field.width } else { 1 }
}

pub type Format { parts: List<Part>, pub readonly width: Size }
  claim @width == @parts.sum(part => part.width())
  claim @parts.has(:field(:year)) or @parts.has(:field(:unix))

// Whether `text` is these parts, each in its range.
spec fn spell(parts: [Part], text: [u8]) -> Bool {
  part = parts.first() else return text.is_empty()
  if text.size < part.width() { return false }
  is_spelled = match part {
    :literal(byte) => text[0] == byte
    :field(field) =>
      text[..field.width].parse_digits(10) is some(number) and field.low <= number <= field.high
  }

  is_spelled and spell(parts[1..], text[part.width()..])
}

// For claims: whether a logger could have written `text` as a timestamp.
pub spec fn Format.spells(self, text: [u8]) -> Bool { text.size == @width and spell(@parts, text) }

// Returns none unless the pattern tells the time to the minute or better, and names no field twice.
pub fn Format.parse(pattern: Str) -> Format? {
  var parts = List<Part>(), fields = List<Field>(), width = 0, at = 0
  while at < pattern.size {
    invariant every field in fields { parts.has(:field(field)) }

    if Field.all.first_where(each => pattern.bytes[at..].starts_with(each.token)) is some(field) {
      parts.push(:field(field))
      fields.push(field)
      width += field.width
      at += field.token.size
    } else {
      parts.push(:literal(pattern[at]))
      width += 1
      at += 1
    }
  }

  fields.sort_by(field => Int(field))
  if fields is not ([:unix]
      | [:year, :month, :day, :hour, :minute]
      | [:year, :month, :day, :hour, :minute, :second]) {
    return none
  }

  Format { parts, width }
}

// Whether a record that's on time always seems less than half an interval early or late, though
// its timestamp may leave out the seconds.
pub fn Format.can_measure(self, interval: Int) -> Bool {
  require interval >= 1

  if @parts.has(:field(:second)) or @parts.has(:field(:unix)) { return true }
  2 * (60 - interval.gcd(60)) < interval
}

// Returns none unless all of `text` is one timestamp, of a day that exists.
pub fn Format.read(self, text: [u8]) -> Seconds? {
  claim never panics
  claim if result is not none { @spells(text) }

  if text.size != @width { return none }
  var year = 0, month = 0, day = 0, hour = 0, minute = 0, second = 0, at = 0
  var unix: Int? = none
  for index, part in @parts {
    invariant at + @parts[index..].sum(each => each.width()) == text.size and 0 <= at <= text.size
    invariant if spell(@parts[index..], text[at..]) { spell(@parts, text) }
    invariant 1970 <= year <= 2099 or not @parts[..index].has(:field(:year))
    invariant unix is not none or not @parts[..index].has(:field(:unix))
    invariant 0 <= hour <= 23 and 0 <= minute <= 59 and 0 <= second <= 59

    match part {
      :literal(byte) => {
        if text[at] != byte { return none }
        at += 1
      }
      :field(field) => {
        number = try text[at..at + field.width].parse_digits(10)
        if not (field.low <= number <= field.high) { return none }
        at += field.width
        match field {
          :year => year = number
          :month => month = number
          :day => day = number
          :hour => hour = number
          :minute => minute = number
          :second => second = number
          :unix => unix = number
        }
      }
    }
  }

  if unix is some(seconds) { return seconds }
  date = try time.Date.of(year, month, day)
  date.day_number() * 86_400 + hour * 3600 + minute * 60 + second
}

// Whether a timestamp could begin with `text`, or be all of it. Each field is judged by its range
// alone, so this errs toward yes, as for the 30th of February.
pub fn Format.could_begin_with(self, text: [u8]) -> Bool {
  claim every timestamp: List<u8> {
    if @spells(timestamp) and text.is_prefix_of(timestamp) { result }
  }

  var rest = text
  for index, part in @parts {
    invariant every timestamp: List<u8> {
      if @spells(timestamp) and text.is_prefix_of(timestamp) and not rest.is_empty() {
        spell(@parts[index..], timestamp[text.size - rest.size..])
      }
    }

    if rest.is_empty() { return true }
    match part {
      :literal(byte) => {
        if rest[0] != byte { return false }
        rest = rest[1..]
      }
      :field(field) => {
        digits = rest.first_items(field.width)
        spec at = text.size - rest.size
        prove every timestamp: List<u8> {
          if @spells(timestamp) and text.is_prefix_of(timestamp) {
            digits.parse_digits(10) is some(start)
              and field.low / 10.power(field.width - digits.size) <= start
              and start <= field.high / 10.power(field.width - digits.size)
          }
        } by {
          start_is_in_range(field, timestamp[at..at + field.width], digits)
        }

        number = digits.parse_digits(10) else return false
        scale = 10.pow(field.width - digits.size)
        if not (field.low / scale <= number <= field.high / scale) { return false }
        rest = rest[digits.size..]
      }
    }
  }

  rest.is_empty()
}

// Writes a time for a report, as in 2027-01-09T10:00:00.
pub fn show(seconds: Seconds) -> Text {
  time.format(Moment.from_seconds(seconds)).trim_suffix(".000Z")
}
