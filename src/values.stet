// The values in a sensor's column. A value is a number with a fixed count of decimal places, or
// else one of the log's markers for a missing one.

// For claims: perhaps a sign, then digits, with a point before the last `places` of them.
pub spec fn spells_number(text: [u8], places: Int) -> Bool {
  start = if text.size > 0 and text[0] is '-' | '+' { 1 } else { 0 }
  point = if places == 0 { text.size } else { text.size - places - 1 }
  start < point and every at in start..text.size {
    if at == point { text[at] == '.' } else { '0' <= text[at] <= '9' }
  }
}

pub spec fn spells_marker(text: [u8], missing: [Text]) -> Bool {
  any marker in missing { text == marker.bytes }
}

pub spec fn spells_value(text: [u8], places: Int, missing: [Text]) -> Bool {
  spells_marker(text, missing) or spells_number(text, places)
}

// Whether no longer value begins with this one.
pub spec fn has_every_place(text: [u8], places: Int, missing: [Text]) -> Bool {
  places > 0
    and spells_number(text, places)
    and every marker in missing { not text.is_prefix_of(marker.bytes) }
}

fn are_digits(text: [u8]) -> Bool { text.all(byte => byte.is_digit()) }

fn without_sign(text: [u8]) -> [u8] {
  if text.size > 0 and text[0] is '-' | '+' { text[1..] } else { text }
}

pub fn is_number(text: [u8], places: Size) -> Bool {
  claim result == spells_number(text, places)

  digits = without_sign(text)
  if places == 0 { return digits.size > 0 and are_digits(digits) }
  point = digits.size - places - 1
  point > 0
    and digits[point] == '.'
    and are_digits(digits[..point])
    and are_digits(digits[point + 1..])
}

pub fn is_marker(text: [u8], missing: [Text]) -> Bool {
  claim result == spells_marker(text, missing)

  missing.any(marker => marker.bytes == text)
}

fn could_begin_marker(text: [u8], missing: [Text]) -> Bool {
  missing.any(marker => marker.bytes.starts_with(text))
}

pub fn is_value(text: [u8], places: Size, missing: [Text]) -> Bool {
  claim result == spells_value(text, places, missing)

  is_number(text, places) or is_marker(text, missing)
}

// Whether a value could begin with `text`, or be all of it.
pub fn could_begin_value(text: [u8], places: Size, missing: [Text]) -> Bool {
  claim every value: List<u8> {
    if spells_value(value, places, missing) and text.is_prefix_of(value) { result }
  }

  if could_begin_marker(text, missing) { return true }
  (whole, after_point) = without_sign(text).cut('.')
  fraction = after_point else return are_digits(whole)
  places > 0
    and whole.size > 0
    and are_digits(whole)
    and fraction.size <= places
    and are_digits(fraction)
}

// Whether a value could end with `text`, or be all of it.
pub fn could_end_value(text: [u8], places: Size, missing: [Text]) -> Bool {
  claim every lost: List<u8> {
    if spells_value(lost + text, places, missing) { result }
  }

  missing.any(marker => marker.bytes.ends_with(text))
    or is_number(text, places)
    or is_number(concat(["0", text]), places)
    or (are_digits(text) and text.size <= places)
}

// Whether `text` is all of a number, even though nothing follows it to say so. An integer never is,
// and nor is the start of a marker such as -99.999.
pub fn is_certainly_whole(text: [u8], places: Size, missing: [Text]) -> Bool {
  claim result == has_every_place(text, places, missing)

  places > 0 and is_number(text, places) and not could_begin_marker(text, missing)
}

// Whatever value the logger was writing, no part of it short of the whole is taken for whole.
pub proof fn a_cut_value_is_never_whole(value: [u8], cut: Size, places: Size, missing: [Text]) {
  require is_value(value, places, missing), cut < value.size

  claim not is_certainly_whole(value[..cut], places, missing)
}
