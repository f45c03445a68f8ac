import ./samples { Sample, counters, counters_sample, forest }

const good = "2027-01-15T08:10,12.34,5.6,7\n"

fn line_of(text: Str, follows_zeros: Bool = false) -> Line {
  Line { reason: :unreadable, removed: :text(text), follows_zeros }
}

test "a line that fits is mended as a repair would mend it" {
  expect fitted(forest(), line_of(good)) == good
  expect fitted(forest(), line_of("2027{good.trim()}time,air,soil,rain\r\n"))
    == "2027-01-15T08:10,12.34,5.6,NA\ntime,air,soil,rain\r\n"
}

test "a line doesn't fit if it would be set aside again, or removed whole" {
  expect fitted(forest(), line_of(each("2027-01-15T08:10,nan,5.6,7\n", "2027-01", "\n"))) is none
  expect fitted(counters(), line_of("1800000000,51800000600,7")) is none
}

test "a line that stood after zeros is met after zeros" {
  expect fitted(forest(), line_of("6,7{good}")) is none
  expect fitted(forest(), line_of("6,7{good}", follows_zeros: true)) == good
  expect fitted(counters(), line_of("1800000000,5")) == "1800000000,NA,NA\n"
  expect fitted(counters(), line_of("1800000000,5", follows_zeros: true)) is none
}

const glued = "1800000000,51800000600,7"

test "typed records may divide a line either way, and leave values out" {
  records = each(
    ["1800000000,5,NA", "1800000600,7,NA"].list(),
    ["1800000000,51800000600,7"].list(),
    ["1800000600,NA,NA"].list(),
  )
  expect typed(counters(), glued, records) == records.join("\n") + "\n"
}

test "typed records can't add, reorder or reuse what the line holds" {
  records = each(
    ["1800000000,9,NA"].list(),
    ["1800001200,NA,NA"].list(),
    ["1800000000,7,5"].list(),
    ["1800000000,5,5"].list(),
    ["1800000600,7,NA", "1800000000,5,NA"].list(),
    ["1800000000,51,NA", "1800000600,7,NA"].list(),
    ["1800000000,NA,NA", "1800000000,NA,NA"].list(),
  )
  expect typed(counters(), glued, records) fails Refusal.not_in_line
}

test "a typed number isn't found after a digit, a point or a minus sign" {
  line = "1800000000,{each("25", "2.5", "-5", "2-5")},x\n"
  expect typed(counters(), line, ["1800000000,5,NA"]) fails Refusal.not_in_line
  expect typed(counters(), "1800000000,2-5\n", ["1800000000,-5,NA"]) fails Refusal.not_in_line
}

test "nor is it found just after the number or the timestamp that was typed before it" {
  expect typed(counters(), "1800000000,57\n", ["1800000000,5,7"]) fails Refusal.not_in_line
  expect typed(counters(), "18000000005\n", ["1800000000,5,NA"]) fails Refusal.not_in_line
}

test "a typed number may stop short, follow any other byte or be found further on" {
  line = "1800000000,{each("57", "5.7", "+5", "x5", " 5", "-5,25,5")}"
  expect typed(counters(), line, ["1800000000,5,NA"]) == "1800000000,5,NA\n"
}

test "a typed timestamp is found after any byte" {
  line = "{each("7", ".", "-")}1800000000,-5"
  expect typed(counters(), line, ["1800000000,-5,NA"]) == "1800000000,-5,NA\n"
}

test "any listed marker may be typed, and needn't be found" {
  description = Sample { ..counters_sample, missing: ["NA", "", "-9999"] }.description()
  record = "1800000000,{each("NA", "", "-9999")},5"
  expect typed(description, glued, [record]) == "{record}\n"
  expect typed(description, glued, ["1800000000,na,5"]) fails Refusal.not_records
}

test "only whole records can be typed" {
  expect typed(forest(), good, []) fails Refusal.not_records
  record =
    each("", "time,air,soil,rain", good[..26], good[..25], good, "2027-01-15T08:10,12.34,5.6,7\r")
  expect typed(forest(), "time,air,soil,rain{good}", [record]) fails Refusal.not_records
}

test "a marker that's a number needn't be found, and each record gets the line ending" {
  description = Sample { ..counters_sample, missing: ["-9999"], line_ending: :crlf }.description()
  expect typed(description, glued, ["1800000000,-9999,5"]) == "1800000000,-9999,5\r\n"
}

test "a timestamp that holds the separator has to be found in one piece" {
  description = Sample { ..counters_sample, time: "DD/MM/YYYY,hh:mm" }.description()
  record = "15/01/2027,08:10,NA,1"
  expect typed(description, "15/01/2027,08:10,nan,1\n", [record]) == "{record}\n"
  expect typed(description, "15/01/2027,07:5,08:10,1\n", [record]) fails Refusal.not_in_line
}
