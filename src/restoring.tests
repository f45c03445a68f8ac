import ./samples { counters, forest }

const good = "2027-01-15T08:10,12.34,5.6,7\n"

fn line_of(text: Str, follows_zeros: Bool = false) -> Line {
  Line { reason: :unreadable, removed: :text(text), follows_zeros }
}

test "a line that fits is mended as a repair would mend it" {
  expect fitted(forest(), line_of(good)) == good
  expect fitted(forest(), line_of("2027{good.trim()}time,air,soil,rain\r\n"))
    == "2027-01-15T08:10,12.34,5.6,NA\ntime,air,soil,rain\r\n"
}

test "a line doesn't fit if it would be set aside again, or removed whole" {
  expect fitted(forest(), line_of(each("2027-01-15T08:10,nan,5.6,7\n", "2027-01", "\n"))) is none
  expect fitted(counters(), line_of("1800000000,51800000600,7")) is none
}

test "a line that stood after zeros is met after zeros" {
  expect fitted(forest(), line_of("6,7{good}")) is none
  expect fitted(forest(), line_of("6,7{good}", follows_zeros: true)) == good
  expect fitted(counters(), line_of("1800000000,5")) == "1800000000,NA,NA\n"
  expect fitted(counters(), line_of("1800000000,5", follows_zeros: true)) is none
}
