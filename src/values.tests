test "a number has exactly its column's places" {
  expect is_number(each("0.00", "12.34", "-12.34", "+012.30"), 2)
  expect not is_number(each("", "-", "12", "12.", "12.3", "12.345", ".34", "-.34", "1e.34"), 2)
  expect is_number(each("0", "-7", "123456789012345678901234567890"), 0)
  expect not is_number(each("", "+", "7.", "7.0", "--7", " 7"), 0)
}

test "only a number with all its places is whole by itself" {
  expect is_certainly_whole("12.34", 2, "NA")
  expect not is_certainly_whole(each("12.3", "12", "NA", ""), 2, "NA")
  expect not is_certainly_whole("1234", 0, "NA")
  expect not is_certainly_whole("-99.99", 2, "-99.999")
}

table Symbol | byte: u8 {
  digit      | '7'
  point      | '.'
  minus      | '-'
  letter     | 'N'
}

test "a value could begin with just the texts that can be finished" (symbols: List<Symbol>) {
  places = each(0..=2)
  text = symbols.first_items(5).map(symbol => symbol.byte)
  endings = ["", "0", "00", ".0", ".00", "0.0", "0.00", "NA", "A"]
  expect could_begin_value(text, places, "NA")
    == endings.any(ending => is_value(concat([text, ending]), places, "NA"))
}
