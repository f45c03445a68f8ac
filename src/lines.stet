// Whole lines, which a repair leaves as they are.
import ./description { Description }
import ./timestamps { Seconds }
import ./values

// `has_reading` has an item for each sensor.
pub data Record { time: Seconds, has_reading: List<Bool> }

pub type Line = header | record(Record)

// Whether `fields` are values of the sensors from the one numbered `first` on.
pub spec fn are_values(description: Description, first: Int, fields: [[u8]]) -> Bool {
  0 <= first <= description.sensors.size - fields.size and every index, field in fields {
    values.spells_value(field, description.sensors[first + index].places, description.missing)
  }
}

pub spec fn begins_record(description: Description, text: [u8]) -> Bool {
  width = description.time.width
  text.get(width) == description.separator
    and text[..width].size <= Size.max_items()  // A proof's lists may be longer than code's.
    and description.time.read(text[..width]) is not none
}

// Whether `text` is a timestamp, and then a value for each sensor.
pub spec fn spells_record(description: Description, text: [u8]) -> Bool {
  if not begins_record(description, text) { return false }
  fields = text[description.time.width + 1..].parts(description.separator)
  fields.size == description.sensors.size and are_values(description, 0, fields)
}

// Whether `line` is a record or a header, and then LF or CR LF.
pub spec fn spells_line(description: Description, line: [u8]) -> Bool {
  if line.last() != '\n' { return false }
  text = line[..line.size - if line.get(line.size - 2) == '\r' { 2 } else { 1 }]
  spells_record(description, text) or any header in description.header { header.bytes == text }
}

// Returns the time, if `text` begins as a record does: with a timestamp and a separator.
pub fn leading_time(description: Description, text: [u8]) -> Seconds? {
  claim (result is not none) == begins_record(description, text)

  width = description.time.width
  if text.get(width) != description.separator { return none }
  description.time.read(text[..width])
}

pub fn read_record(description: Description, text: [u8]) -> Record? {
  claim (result is not none) == spells_record(description, text)

  // No listed marker passes for a reading, even if it's a number, and every other value is one.
  claim if result is some(record) {
    record.has_reading == text[description.time.width + 1..].parts(description.separator)
      .map(value => not values.spells_marker(value, description.missing))
  }

  time = try leading_time(description, text)
  var has_reading = List<Bool>()
  has_reading.reserve(description.sensors.size)
  spec fields = text[description.time.width + 1..].parts(description.separator)
  for field in text[description.time.width + 1..].split(description.separator) {
    invariant has_reading.size <= fields.size and _rest.remaining() == fields[has_reading.size..]
    invariant are_values(description, 0, fields[..has_reading.size])

    sensor = try description.sensors.get(has_reading.size)
    if not values.is_value(field, sensor.places, description.missing) { return none }
    has_reading.push(not values.is_marker(field, description.missing))
  }

  if has_reading.size < description.sensors.size { return none }
  Record { time, has_reading }
}

// Returns none unless `line` has an ending. That may be LF or CR LF, whichever the logger writes,
// since a person may have edited the log.
pub fn without_ending(line: [u8]) -> [u8]? {
  before_newline = try line.strip_suffix("\n")
  before_newline.strip_suffix("\r") else before_newline
}

pub fn is_header(description: Description, text: [u8]) -> Bool {
  description.header.any(header => header.bytes == text)
}

// Returns none unless `line` is a whole line, with its ending.
pub fn read(description: Description, line: [u8]) -> Line? {
  claim (result is not none) == spells_line(description, line)

  text = try without_ending(line)
  if is_header(description, text) { return :header }
  :record(try read_record(description, text))
}

pub fn is_whole(description: Description, line: [u8]) -> Bool {
  read(description, line) is not none
}
