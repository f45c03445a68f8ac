// Whole lines, which a repair leaves as they are.
import ./description { Description }
import ./timestamps { Seconds }
import ./values

// `has_reading` has an item for each sensor.
pub data Record { time: Seconds, has_reading: List<Bool> }

pub type Line = header | record(Record)

// Whether `fields` are values of the sensors from the one numbered `first` on.
pub spec fn are_values(description: Description, first: Int, fields: [[u8]]) -> Bool {
  0 <= first <= description.sensors.size - fields.size and every index, field in fields {
    values.spells_value(field, description.sensors[first + index].places, description.missing.bytes)
  }
}

// Returns the time, if `text` begins as a record does: with a timestamp and a separator.
pub fn leading_time(description: Description, text: [u8]) -> Seconds? {
  width = description.time.width
  if text.get(width) != description.separator { return none }
  description.time.read(text[..width])
}

fn read_record(description: Description, text: [u8]) -> Record? {
  time = try leading_time(description, text)
  var has_reading = List<Bool>()
  has_reading.reserve(description.sensors.size)
  for field in text[description.time.width + 1..].split(description.separator) {
    sensor = try description.sensors.get(has_reading.size)
    if not values.is_value(field, sensor.places, description.missing) { return none }
    has_reading.push(field != description.missing.bytes)
  }

  if has_reading.size < description.sensors.size { return none }
  Record { time, has_reading }
}

// Returns none unless `line` has an ending. That may be LF or CR LF, whichever the logger writes,
// since a person may have edited the log.
pub fn without_ending(line: [u8]) -> [u8]? {
  before_newline = try line.strip_suffix("\n")
  before_newline.strip_suffix("\r") else before_newline
}

// Returns none unless `line` is a whole line, with its ending.
pub fn read(description: Description, line: [u8]) -> Line? {
  text = try without_ending(line)
  if description.header.any(header => header.bytes == text) { return :header }
  :record(try read_record(description, text))
}

pub fn is_whole(description: Description, line: [u8]) -> Bool {
  read(description, line) is not none
}
