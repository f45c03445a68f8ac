// Lemmas about a stump's values.
part of stumps

// The field at `at` comes next after the values in `whole`.
proof fn one_more_value(
  description: Description,
  first: Int,
  text: [u8],
  whole: WholeValues,
  at: Int,
  field: [u8],
) {
  require whole.are_in(description, first, text)
  require 0 <= first and first + whole.count < description.sensors.size
  require at == if whole.count == 0 { 0 } else { whole.size + 1 }
  require at + field.size <= text.size and text[at..at + field.size] == field
  require whole.count == 0 or text[whole.size] == description.separator

  spec places = description.sensors[first + whole.count].places
  spec fields = text[..at + field.size].parts(description.separator)
  claim if values.spells_value(field, places, description.missing) {
    fields.size == whole.count + 1
      and fields[whole.count] == field
      and lines.are_values(description, first, fields)
  }

  if whole.count > 0 {
    prove text[..at + field.size] == text[..whole.size] + [description.separator] + field
  }
}

// Values hold no carriage return.
pub proof fn values_have_no_return(description: Description, text: [u8]) {
  require lines.are_values(description, 0, text.parts(description.separator))

  claim not text.has('\r')

  parts_have_every_byte(text, description.separator, '\r')
}

proof fn parts_have_every_byte(text: [u8], separator: u8, byte: u8) {
  require byte != separator and every part in text.parts(separator) { not part.has(byte) }
  decreases text.size

  claim not text.has(byte)

  if text.cut(separator).1 is some(rest) { parts_have_every_byte(rest, separator, byte) }
}

// More bytes go on the end of the last part, up to their first separator.
proof fn last_part_goes_on(text: [u8], more: [u8], separator: u8) {
  decreases text.size

  spec before = text.parts(separator)
  spec after = (text + more).parts(separator)
  claim 1 <= before.size <= after.size
    and after[before.size - 1] == before[before.size - 1] + more.cut(separator).0

  if text.cut(separator).1 is some(rest) { last_part_goes_on(rest, more, separator) }
}

proof fn nothing_follows_every_place(start: [u8], rest: [u8], places: Size, missing: [Text]) {
  require values.spells_value(start + rest, places, missing)

  claim if values.has_every_place(start, places, missing) { rest.is_empty() }

  if values.has_every_place(start, places, missing) { prove start[start.size - places - 1] == '.' }
}

// The values that are whole in a start of a record are that record's own.
proof fn whole_values_were_meant(description: Description, meant: [u8], text: [u8], size: Int) {
  require lines.are_values(description, 0, meant.parts(description.separator))
  require text.is_prefix_of(meant + ['\r']) and are_whole(description, 0, text, size)

  claim are_first_values(description, text[..size], meant)

  last_part_goes_on(text[..size], meant[size..], description.separator)
  spec sensor = text[..size].parts(description.separator).size - 1
  spec places = description.sensors[sensor].places
  spec kept = text[..size].parts(description.separator)[sensor]
  spec lost = meant[size..].cut(description.separator).0
  nothing_follows_every_place(kept, lost, places, description.missing)
}
