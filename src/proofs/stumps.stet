// Lemmas about a stump's values.
part of stumps

// The field at `at` comes next after the values in `whole`.
proof fn one_more_value(
  description: Description,
  first: Int,
  text: [u8],
  whole: WholeValues,
  at: Int,
  field: [u8],
) {
  require whole.are_in(description, first, text)
  require 0 <= first and first + whole.count < description.sensors.size
  require at == if whole.count == 0 { 0 } else { whole.size + 1 }
  require at + field.size <= text.size and text[at..at + field.size] == field
  require whole.count == 0 or text[whole.size] == description.separator

  spec places = description.sensors[first + whole.count].places
  spec fields = text[..at + field.size].parts(description.separator)
  claim if values.spells_value(field, places, description.missing.bytes) {
    fields.size == whole.count + 1
      and fields[whole.count] == field
      and lines.are_values(description, first, fields)
  }

  if values.spells_value(field, places, description.missing.bytes) {
    prove not field.has(description.separator)
    if whole.count == 0 {
      parts_one(field, description.separator)
    } else {
      prove text[..at + field.size] == text[..whole.size] + [description.separator] + field
      parts_join(text[..whole.size], description.separator, field)
    }
  }
}
