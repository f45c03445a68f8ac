import ./samples { forest }

// Returns the whole values of a stump, given what follows its timestamp and separator.
fn whole_part(text: Str) -> Text? {
  whole = try read_values_before_scraps(forest(), 0, text)
  Text(text[..whole.size])
}

test "a value is whole if a separator follows it" {
  expect whole_part("12.32,") == "12.32"
  expect whole_part("NA,4") == "NA"
  expect whole_part("12.34,5.6,78\r") == "12.34,5.6,78"
}

test "a value is whole if it has all its places" {
  expect whole_part("12.34") == "12.34"
  expect whole_part("12.34,5.6") == "12.34,5.6"
  expect whole_part(each("", "-", "12", "12.", "12.3", "N")) == ""
}

test "an integer at the end is never whole" { expect whole_part("12.34,5.6,78") == "12.34,5.6" }

test "a value isn't whole if its last digits could begin a timestamp" {
  expect whole_part(each("12.32", "12.20", "12.19", "12.31", "12.32027-01")) == ""
}

test "scraps of timestamps and headers don't spoil the values before them" {
  expect whole_part(each("12.342027-0", "12.34202202", "12.34time,air,s2027", "12.34,time,"))
    == "12.34"
}

test "what no record could begin with isn't a stump" {
  expect whole_part(each("12.345", "12.3,5.6", "12.34,5.6,7,", "12.34\r", "12.34,5.6,7\r7", "x"))
    is none
}
