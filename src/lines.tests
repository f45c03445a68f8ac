import ./samples { Sample, forest }

test "a whole line is a header or a record" {
  ending = each("\n", "\r\n")
  expect read(forest(), "time,air,soil,rain{ending}") == :header
  expect read(forest(), "2027-01-15T08:00,-1.25,NA,0{ending}")
    == :record(Record { time: 1_800_000_000, has_reading: [true, false, true] })
}

test "a line needs its ending, every field and every decimal place" {
  line = each(
    "2027-01-15T08:00,1.25,3.5,0",
    "2027-01-15T08:00,1.25,3.5,0\r",
    "2027-01-15T08:00,1.25,3.5\n",
    "2027-01-15T08:00,1.25,3.5,\n",
    "2027-01-15T08:00,1.25,3.5,0,0\n",
    "2027-01-15T08:00,1.2,3.5,0\n",
    "2027-01-15T08:0,1.25,3.5,0\n",
    "time,air,soil\n",
    "\n",
  )
  expect not is_whole(forest(), line)
}

test "a timestamp may span two fields, and the marker may be empty or a number" {
  (marker, line) = each(("", "15.01.2027;08:00;\n"), ("-9999", "15.01.2027;08:00;-9999\n"))
  description = Sample {
    time: "DD.MM.YYYY;hh:mm",
    interval_seconds: 60,
    sensors: [("rain", 0)],
    separator: ";",
    missing: [marker],
  }.description()

  expect read(description, line) == :record(Record { time: 1_800_000_000, has_reading: [false] })
}
