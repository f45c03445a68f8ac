// Descriptions for the tests. To vary one, write `Sample { ..forest_sample, missing: ["nan"] }`.
import json
import ./description { Description, LineEnding }

// A member that's none is left out, so that it gets the program's default.
pub data Sample {
  time: Text,
  interval_seconds: Int = 600,
  sensors: List<(Text, Int)>,  // each with its name and its decimal places
  separator: Text? = none,
  missing: List<Text>? = none,  // a single marker is written without its list
  line_ending: LineEnding? = none,
  header: List<Text>? = none,
  raw_member: Text? = none,  // in JSON, for what the fields above can't hold
}

// Returns the description's file.
pub fn Sample.source(self) -> Text {
  sensors =
    @sensors.map(((name, places)) => "\{\"name\": {json.encode(name)}, \"places\": {places}}")
  var members: List<Text> = [
    "\"time\": {json.encode(@time)}",
    "\"interval_seconds\": {@interval_seconds}",
    "\"sensors\": [{sensors.join(", ")}]",
  ]

  if @separator is some(separator) { members.push("\"separator\": {json.encode(separator)}") }
  if @missing is some(markers) {
    missing = if markers is [only] { json.encode(only) } else { json.encode(markers) }
    members.push("\"missing\": {missing}")
  }

  if @line_ending is some(ending) { members.push("\"line_ending\": \"{ending.name}\"") }
  if @header is some(lines) { members.push("\"header\": {json.encode(lines)}") }
  if @raw_member is some(member) { members.push(member) }
  "\{{members.join(", ")}}\n"
}

pub fn Sample.description(self) -> Description {
  Description.parse(@source()) catch e { panic("{e.why}") }
}

pub const forest_sample = Sample {
  time: "YYYY-MM-DDThh:mm",
  sensors: [("air", 2), ("soil", 1), ("rain", 0)],
  header: ["time,air,soil,rain"],
}

pub fn forest() -> Description { forest_sample.description() }

// This has a decimal place too many for the air, so none of the forest's readings there fits it.
pub const wrong_sample = Sample { ..forest_sample, sensors: [("air", 3), ("soil", 1), ("rain", 0)] }

// A timestamp here looks just like a count, so a line can have two divisions.
pub const counters_sample = Sample { time: "unix", sensors: [("wind", 0), ("rain", 0)] }

pub fn counters() -> Description { counters_sample.description() }

// This is the example in README.md.
pub const plain_sample = Sample { time: "YYYY-MM-DD hh:mm", sensors: [("air", 2), ("rain", 0)] }

pub const unix_sample = Sample { ..plain_sample, time: "unix" }
