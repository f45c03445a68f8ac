// Lemmas about finishing a stump.
part of mending

// Each marker adds a field.
proof fn markers_are_fields(description: Description, text: [u8], count: Int) {
  require count >= 0
  decreases count

  spec before = text.parts(description.separator)
  spec after = (text + markers(description, count)).parts(description.separator)
  claim after.size == before.size + count
  claim every i, field in after {
    field == if i < before.size { before[i] } else { description.missing[0].bytes }
  }

  if count > 0 {
    spec fewer = text + markers(description, count - 1)
    markers_are_fields(description, text, count - 1)
    prove text + markers(description, count)
      == fewer + [description.separator] + description.missing[0].bytes
    parts_join(fewer, description.separator, description.missing[0].bytes)
  }
}

proof fn first_marker(description: Description, count: Int) {
  require count >= 1
  decreases count

  claim markers(description, count)
    == [description.separator] + description.missing[0].bytes + markers(description, count - 1)

  if count > 1 { first_marker(description, count - 1) }
}

proof fn finishing_makes_a_line(
  description: Description,
  stump: [u8],
  whole: stumps.WholeValues,
  size: Int,
) {
  spec width = description.time.width

  require lines.begins_record(description, stump)
  require whole.are_in(description, 0, stump[width + 1..])
  require size == if whole.count == 0 { width } else { width + 1 + whole.size }

  spec count = description.sensors.size - whole.count
  claim lines.spells_line(description, stump[..size] + ending(description, count))

  spec record = stump[..size] + markers(description, count)
  if whole.count == 0 {
    first_marker(description, count)
    markers_are_fields(description, description.missing[0].bytes, count - 1)
  } else {
    markers_are_fields(description, stump[width + 1..][..whole.size], count)
  }

  // So the line's ending is read as just what was added.
  stumps.values_have_no_return(description, record[width + 1..])
}
