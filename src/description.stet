// The description of a log's columns, which its owner writes in JSON.
import crc
import json { Json }
import ./timestamps

pub table LineEnding | text: Str {
  lf                 | "\n"
  crlf               | "\r\n"
}

pub data Sensor { name: LineText, places: Size } where not name.is_empty(), "needs a name"

type LineText = Text where not it.bytes.any(byte => byte is '\n' | '\r' | 0), "has to be one line"

type Separator = LineText
  where it.size == 1 and it[0] is not ('0'..='9' | '.' | '-' | '+'),
    "has to be one ASCII character that can't be in a number"

type Interval = Int where it >= 1

type Missing = one(LineText) | several(List<LineText>)

Missing is Json { tag = :untagged }

data Written is Json {
  time: LineText,
  interval_seconds: Interval,
  sensors: List<Sensor>,
  separator: Separator = ",",
  missing: Missing = :one("NA"),
  line_ending: LineEnding = :lf,
  header: List<LineText> = [],
}

pub type Description {
  pub readonly time: timestamps.Format,
  pub readonly interval_seconds: Interval,
  pub readonly sensors: List<Sensor>,
  pub readonly separator: u8,
  pub readonly missing: List<Text>,  // the markers, of which a repair writes the first
  pub readonly line_ending: LineEnding,
  pub readonly header: List<LineText>,
  pub readonly crc32: u32,  // of the JSON, to tell when it has changed
} where sensors.size > 0 and missing.size > 0
  // No value holds the separator or a line's ending.
  claim @separator < 128 and @separator is not ('0'..='9' | '.' | '-' | '+' | '\n' | '\r')
  claim every marker in @missing {
    every byte in marker.bytes { byte != @separator and byte != '\r' and byte != '\n' }
  }

pub data Invalid { why: Text }

pub fn Description.parse(source: [u8]) -> Description {
  written = json.decode_strict<Written>(source) catch e { fail Invalid { why: "{e}" } }
  separator = written.separator[0]
  time = timestamps.Format.parse(written.time) else fail Invalid {
    why: "\"time\" has to be unix, or have each of YYYY, MM, DD, hh, mm and perhaps ss once",
  }

  if not time.can_measure(written.interval_seconds) {
    fail Invalid {
      why: "\"interval_seconds\" is too short for a time without ss, so use whole minutes",
    }
  }

  if written.sensors.is_empty() { fail Invalid { why: "\"sensors\" can't be empty" } }
  if Set.of(written.sensors.map(sensor => Text(sensor.name))).size < written.sensors.size {
    fail Invalid { why: "two sensors have the same name" }
  }

  missing: List<Text> = match written.missing {
    :one(marker) => [marker]
    :several(markers) => markers.map(marker => Text(marker))
  }

  if missing.is_empty() { fail Invalid { why: "\"missing\" can't be an empty list" } }
  if Set.of(missing).size < missing.size {
    fail Invalid { why: "\"missing\" lists a marker twice" }
  }

  if missing.any(marker => marker.bytes.has(separator)) {
    fail Invalid { why: "\"missing\" can't contain the separator" }
  }

  Description {
    time,
    interval_seconds: written.interval_seconds,
    sensors: written.sensors,
    separator,
    missing,
    line_ending: written.line_ending,
    header: written.header,
    crc32: crc.crc32(0, source),
  }
}
