// A stump is the start of a record, which a power cut ended. If the logger then lost power again
// before it had written a timestamp and a separator, or during a header, it left a scrap. Nothing
// marks where a stump ends and its scraps begin, so 12.32 may be 12.3 and the 2 of 2027.
part proofs/stumps

import ./description { Description }
import ./lines
import ./values

// Whether `text` is some start of a timestamp, or of a header up to its newline.
spec fn could_be_scrap(description: Description, text: [u8]) -> Bool {
  (any timestamp: List<u8> {
    description.time.spells(timestamp) and text.is_prefix_of(timestamp)
  }) or any header in description.header { text.is_prefix_of(header.bytes + ['\r']) }
}

// Whether all of `text` from `cut` on could be scraps, one after another. Any start of a scrap is
// one too, so that's when each of those bytes could end one.
pub spec fn are_scraps_from(description: Description, text: [u8], cut: Int) -> Bool {
  0 <= cut <= text.size and every end in cut + 1..=text.size {
    any from in cut..end { could_be_scrap(description, text[from..end]) }
  }
}

fn is_scrap(description: Description, text: [u8]) -> Bool {
  claim if could_be_scrap(description, text) { result }

  description.time.could_begin_with(text) or description.header.any(header => {
    header.bytes.starts_with(text) or text.strip_suffix("\r") == header.bytes
  })
}

// Returns the first place from which all the rest of `text` could be scraps.
pub fn earliest_cut(description: Description, text: [u8]) -> Size {
  // No stump could have ended any earlier.
  claim result <= text.size
  claim every cut in 0..result { not are_scraps_from(description, text, cut) }

  longest = max(description.time.width, description.header.map(line => line.size + 1).max() else 0)
  var cut = text.size
  for at in reverse 0..text.size {
    // No scrap that's been tried ends at `cut`, and a run of scraps from before it would need one.
    invariant every from in at..cut { not could_be_scrap(description, text[from..cut]) }

    if cut - at > longest { break }

    // The start of a scrap is a scrap too, so there's no need to try one that goes past `cut`.
    if is_scrap(description, text[at..cut]) { cut = at }
  }

  prove every from in 0..cut { not could_be_scrap(description, text[from..cut]) }
  cut
}

// The values at the start of a stump that are certainly whole. `size` is the bytes that they take,
// with the separators between them.
pub data WholeValues { count: Size, size: Size }

// Whether the first `size` bytes of `text` are values, of which the last has its separator or the
// line's ending after it, or else has all its decimal places.
pub spec fn are_whole(description: Description, first: Int, text: [u8], size: Int) -> Bool {
  if not (0 <= size <= text.size) { return false }
  fields = text[..size].parts(description.separator)
  if fields.size == 0 or not lines.are_values(description, first, fields) { return false }
  sensor = first + fields.size - 1
  end = if sensor == description.sensors.size - 1 { '\r' } else { description.separator }
  places = description.sensors[sensor].places
  text.get(size) == end
    or values.has_every_place(fields[fields.size - 1], places, description.missing)
}

pub spec fn WholeValues.are_in(self, description: Description, first: Int, text: [u8]) -> Bool {
  if @count == 0 { return @size == 0 }
  are_whole(description, first, text, @size)
    and text[..@size].parts(description.separator).size == @count
}

// Whether a logger that meant to write the values in `meant` could have left `text`, by losing
// power after `cut` bytes and then leaving any number of scraps.
pub spec fn could_leave(description: Description, meant: [u8], cut: Int, text: [u8]) -> Bool {
  lines.are_values(description, 0, meant.parts(description.separator))
    and are_scraps_from(description, text, cut)
    and text[..cut].is_prefix_of(meant + ['\r'])
}

// That covers a cut at any byte, with any start of the next line's timestamp after it.
pub proof fn any_cut_is_covered(description: Description, meant: [u8], cut: Size, time: [u8]) {
  require lines.are_values(description, 0, meant.parts(description.separator)), cut <= meant.size
  require description.time.read(time) is not none

  claim every size in 0..=time.size {
    could_leave(description, meant, cut, meant[..cut] + time[..size])
  }
}

// Whether `kept` is the first few values in `meant`, with no byte of them missing or added.
pub spec fn are_first_values(description: Description, kept: [u8], meant: [u8]) -> Bool {
  kept == meant or (kept + [description.separator]).is_prefix_of(meant)
}

// Whatever the logger meant to write, if it could have left `text` then the first `size` bytes are
// values that it meant.
pub spec fn were_meant(description: Description, text: [u8], size: Int) -> Bool {
  0 <= size <= text.size and every meant: List<u8> {
    every cut in 0..=text.size {
      if could_leave(description, meant, cut, text) {
        are_first_values(description, text[..size], meant)
      }
    }
  }
}

// `text` begins where the value of the sensor numbered `first` does. Returns none if a record
// couldn't go on like that.
pub fn read_values(description: Description, first: Size, text: [u8]) -> WholeValues? {
  claim if result is some(found) { found.are_in(description, first, text) }

  var whole = WholeValues { count: 0, size: 0 }, at = 0
  for index in first..description.sensors.size {
    // Each field so far was whole, and the next begins just after its separator.
    invariant whole.count == index - first
      and at <= text.size
      and at == if whole.count == 0 { 0 } else { whole.size + 1 }

    places = description.sensors[index].places
    is_last = index == description.sensors.size - 1
    (field, rest) = text[at..].cut(if is_last { '\r' } else { description.separator })
    with_field = WholeValues { count: whole.count + 1, size: at + field.size }
    proof one_more_value(description, first, text, whole, at, field)
    if rest is none {
      if values.is_certainly_whole(field, places, description.missing) { return with_field }
      if values.could_begin_value(field, places, description.missing) { return whole }
      return none
    }

    if not values.is_value(field, places, description.missing) { return none }
    whole = with_field
    at = whole.size + 1
  }

  if at == text.size { whole } else { none }
}

// Like `read_values`, where scraps may follow. It goes by the shortest stump that `text` could be,
// since what's whole in that one is whole in them all.
pub fn read_values_before_scraps(
  description: Description,
  first: Size,
  text: [u8],
) -> WholeValues? {
  claim if result is some(found) { found.are_in(description, first, text) }
  claim if first == 0 and result is some(found) and found.count > 0 {
    were_meant(description, text, found.size)
  }

  shortest = text[..earliest_cut(description, text)]
  whole = try read_values(description, first, shortest)
  prove every meant: List<u8> {
    every cut in 0..=text.size {
      if first == 0 and whole.count > 0 and could_leave(description, meant, cut, text) {
        are_first_values(description, text[..whole.size], meant)
      }
    }
  } by {
    whole_values_were_meant(description, meant, shortest, whole.size)
  }

  whole
}
