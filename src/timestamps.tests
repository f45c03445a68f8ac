fn format(pattern: Str) -> Format { Format.parse(pattern) else panic("a bad pattern") }

const iso = "YYYY-MM-DDThh:mm:ss"

test "a pattern has to tell the time" {
  expect Format.parse(each("", "hh:mm:ss", "YYYY-MM-DD", "YYYY-mm-DD hh:mm", "unix ss")) is none
}

test "the same time is read in each format" {
  expect format(iso).read("2027-01-15T08:00:00") == 1_800_000_000
  expect format("\"DD.MM.YYYY,hh:mm\"").read("\"15.01.2027,08:00\"") == 1_800_000_000
  expect format("YYYYMMDDhhmmss").read("20270115080000") == 1_800_000_000
  expect format("unix").read("1800000000") == 1_800_000_000
}

test "what isn't a time is refused" {
  text = each(
    "2027-02-29T08:00:00",
    "2027-01-15T24:00:00",
    "2027-01-15 08:00:00",
    "2027-01-15T08:00:0",
    "2027-01-15T08:00:+0",
    "2027-01-15T08:00:000",
    "1969-12-31T23:59:59",
    "2100-01-01T00:00:00",
  )
  expect format(iso).read(text) is none
}

test "every time reads back, and a timestamp could begin with each start of it" (seconds: Seconds) {
  text = show(seconds)
  expect format(iso).read(text) == seconds
  for size in 0..=text.size { expect format(iso).could_begin_with(text.bytes[..size]) }
}

test "a timestamp can't begin with digits that are out of range" {
  text = each("0", "3", "18", "21", "2027-2", "2027-01-4", "2027x", "2027-01-15T08:00:00,")
  expect not format(iso).could_begin_with(text)
}
