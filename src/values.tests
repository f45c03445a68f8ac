test "a number has exactly its column's places" {
  expect is_number(each("0.00", "12.34", "-12.34", "+012.30"), 2)
  expect not is_number(each("", "-", "12", "12.", "12.3", "12.345", ".34", "-.34", "1e.34"), 2)
  expect is_number(each("0", "-7", "123456789012345678901234567890"), 0)
  expect not is_number(each("", "+", "7.", "7.0", "--7", " 7"), 0)
}

test "only a number with all its places is whole by itself" {
  expect is_certainly_whole("12.34", 2, ["NA"])
  expect not is_certainly_whole(each("12.3", "12", "NA", ""), 2, ["NA"])
  expect not is_certainly_whole("1234", 0, ["NA"])
  expect not is_certainly_whole("-99.99", 2, ["-99.999"])
}

test "each listed marker is a value, in just that spelling" {
  missing: List<Text> = ["NA", "nan", "9.9E+37"]
  expect is_value(each("NA", "nan", "9.9E+37"), 2, missing)
  expect not is_value(each("NaN", "na", "9.9e+37", "9.9E+370", "NAnan", ""), 2, missing)
}

test "a cut value may be the start or the end of any listed marker" {
  missing: List<Text> = ["NA", "9.9E+37", "nan"]
  expect could_begin_value(each("N", "9.9E+", "na"), 0, missing)
  expect could_end_value(each("A", "E+37", "an"), 0, missing)
  expect not is_certainly_whole("9.9", 1, missing)
  expect is_certainly_whole("9.8", 1, missing)
}

table Symbol | byte: u8 {
  digit      | '7'
  point      | '.'
  minus      | '-'
  letter     | 'N'
}

test "a value could begin with just the texts that can be finished" (symbols: List<Symbol>) {
  places = each(0..=2)
  text = symbols.first_items(5).map(symbol => symbol.byte)
  endings = ["", "0", "00", ".0", ".00", "0.0", "0.00", "NA", "A"]
  expect could_begin_value(text, places, ["NA"])
    == endings.any(ending => is_value(concat([text, ending]), places, ["NA"]))
}
