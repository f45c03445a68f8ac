import ./samples { Sample, forest, forest_sample }

// Returns why the sample is refused.
fn refusal(sample: Sample) -> Text {
  _ = Description.parse(sample.source()) catch e { return e.why }
  "it was accepted"
}

fn with_member(raw_member: Str) -> Sample { Sample { ..forest_sample, raw_member } }

fn refusal_with(member: Str) -> Text { refusal(with_member(member)) }

test "what's left out has a default" {
  description = forest()
  expect description.sensors.map(sensor => sensor.places) == [2, 1, 0]
  expect description.separator == ',' and description.missing == ["NA"]
  expect description.line_ending == :lf
}

fn with_missing(value: Str) -> Description { with_member("\"missing\": {value}").description() }

test "missing is a marker, or a list of them in its order" {
  expect with_missing(each(`"nan"`, `["nan"]`)).missing == ["nan"]
  expect with_missing(`["nan", "", "NaN", "-9999"]`).missing == ["nan", "", "NaN", "-9999"]
}

test "a list needs a marker, has none twice, and has only those that could stand alone" {
  expect refusal_with(`"missing": []`) == `"missing" can't be an empty list`
  expect refusal_with(each(`"missing": ["NA", "nan", "NA"]`, `"missing": ["", ""]`))
    == `"missing" lists a marker twice`
  expect refusal_with(`"missing": ["NA", "N,A"]`) == `"missing" can't contain the separator`
  marker = each(`"a\nb"`, `"a\r"`, `"\u0000"`, "-9999", "null", `[["NA"]]`)
  expect refusal_with("\"missing\": {marker}").contains("missing")
  expect refusal_with("\"missing\": [\"NA\", {marker}]").contains("missing")
}

test "an interval that the timestamps are too coarse for is refused" {
  expect refusal(Sample { ..forest_sample, interval_seconds: each(20, 70) }).contains("without ss")
}

test "a description that couldn't be followed is refused" {
  expect refusal(Sample { ..forest_sample, time: "YY-MM-DDThh:mm" })
    .starts_with(`"time" has to be unix`)
  expect refusal(Sample { ..forest_sample, interval_seconds: 0 }).contains("interval_seconds")
  expect refusal(Sample { ..forest_sample, sensors: [("air", -1)] }).contains("places")
  expect refusal(Sample { ..forest_sample, sensors: [("air", 2), ("air", 1), ("rain", 0)] })
    == "two sensors have the same name"
  expect refusal(Sample { ..forest_sample, sensors: [("air", 2), ("", 1)] })
    .contains("needs a name")
  expect refusal(Sample { ..forest_sample, header: ["time\nair"] }).contains("has to be one line")
  expect refusal_with(each(`"separator": "."`, `"separator": ""`, `"separator": "é"`))
    .contains("one ASCII character")
  expect refusal_with(`"missing": "N,A"`) == `"missing" can't contain the separator`
  expect refusal_with(`"seperator": ";"`).contains("seperator")
  expect refusal(Sample { time: "unix", interval_seconds: 1, sensors: [] })
    == `"sensors" can't be empty`
}
