import ./samples { forest, forest_json }

// Returns why the sample is refused once `from` has been changed to `to`.
fn refusal(from: Str, to: Str) -> Text {
  _ = Description.parse(forest_json.replace(from, to)) catch e { return e.why }
  "it was accepted"
}

fn refusal_with(member: Str) -> Text { refusal(`"time":`, "{member}, \"time\":") }

test "what's left out has a default" {
  description = forest()
  expect description.sensors.map(sensor => sensor.places) == [2, 1, 0]
  expect description.separator == ',' and description.missing == "NA"
  expect description.line_ending == :lf
}

test "an interval that the timestamps are too coarse for is refused" {
  expect refusal("600", each("20", "70")).contains("without ss")
}

test "a description that couldn't be followed is refused" {
  expect refusal("YYYY", "YY").starts_with(`"time" has to be unix`)
  expect refusal("600", "0").contains("interval_seconds")
  expect refusal(`"places": 2`, `"places": -1`).contains("places")
  expect refusal(`"soil"`, `"air"`) == "two sensors have the same name"
  expect refusal(`"soil"`, `""`).contains("needs a name")
  expect refusal("time,air", `time\nair`).contains("has to be one line")
  expect refusal_with(each(`"separator": "."`, `"separator": ""`, `"separator": "é"`))
    .contains("one ASCII character")
  expect refusal_with(`"missing": "N,A"`) == `"missing" can't contain the separator`
  expect refusal_with(`"seperator": ";"`).contains("seperator")
  expect Description.parse(`{"time": "unix", "interval_seconds": 1, "sensors": []}`) fails Invalid {
    why: `"sensors" can't be empty`,
  }
}
