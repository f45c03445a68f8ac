import ./samples { described, forest, forest_json }

// Returns why the sample is refused once `from` has been changed to `to`.
fn refusal(from: Str, to: Str) -> Text {
  _ = Description.parse(forest_json.replace(from, to)) catch e { return e.why }
  "it was accepted"
}

fn refusal_with(member: Str) -> Text { refusal(`"time":`, "{member}, \"time\":") }

test "what's left out has a default" {
  description = forest()
  expect description.sensors.map(sensor => sensor.places) == [2, 1, 0]
  expect description.separator == ',' and description.missing == ["NA"]
  expect description.line_ending == :lf
}

fn with_missing(value: Str) -> Description {
  described(forest_json.replace(`"time":`, "\"missing\": {value}, \"time\":"))
}

test "missing is a marker, or a list of them in its order" {
  expect with_missing(each(`"nan"`, `["nan"]`)).missing == ["nan"]
  expect with_missing(`["nan", "", "NaN", "-9999"]`).missing == ["nan", "", "NaN", "-9999"]
}

test "a list needs a marker, has none twice, and has only those that could stand alone" {
  expect refusal_with(`"missing": []`) == `"missing" can't be an empty list`
  expect refusal_with(each(`"missing": ["NA", "nan", "NA"]`, `"missing": ["", ""]`))
    == `"missing" lists a marker twice`
  expect refusal_with(`"missing": ["NA", "N,A"]`) == `"missing" can't contain the separator`
  marker = each(`"a\nb"`, `"a\r"`, `"\u0000"`, "-9999", "null", `[["NA"]]`)
  expect refusal_with("\"missing\": {marker}").contains("missing")
  expect refusal_with("\"missing\": [\"NA\", {marker}]").contains("missing")
}

test "an interval that the timestamps are too coarse for is refused" {
  expect refusal("600", each("20", "70")).contains("without ss")
}

test "a description that couldn't be followed is refused" {
  expect refusal("YYYY", "YY").starts_with(`"time" has to be unix`)
  expect refusal("600", "0").contains("interval_seconds")
  expect refusal(`"places": 2`, `"places": -1`).contains("places")
  expect refusal(`"soil"`, `"air"`) == "two sensors have the same name"
  expect refusal(`"soil"`, `""`).contains("needs a name")
  expect refusal("time,air", `time\nair`).contains("has to be one line")
  expect refusal_with(each(`"separator": "."`, `"separator": ""`, `"separator": "é"`))
    .contains("one ASCII character")
  expect refusal_with(`"missing": "N,A"`) == `"missing" can't contain the separator`
  expect refusal_with(`"seperator": ";"`).contains("seperator")
  expect Description.parse(`{"time": "unix", "interval_seconds": 1, "sensors": []}`) fails Invalid {
    why: `"sensors" can't be empty`,
  }
}
