// What may go back into the log in a set-aside line's stead.
part proofs/restoring

import ./description { Description }
import ./extents { Extent }
import ./history { History, Line }
import ./lines
import ./mending { Piece }
import ./places { Place }
import ./rewrites { Rewrite, Stretch }
import ./side_file { Restoration }
import ./stumps
import ./values

pub table Refusal | message: Str {
  not_waiting     | "no line with that number is waiting"
  place_lost      | "the log was rotated or edited since, so that line can only be dismissed"
  not_records     | "standard input has to be one or more whole records, each on a line"
  not_in_line     | "those timestamps and numbers aren't all in the set-aside line, in that order"
}

// Whether `text` is whole lines, one after another. A repair leaves each of those alone.
spec fn are_whole_lines(description: Description, text: [u8]) -> Bool {
  text.is_empty() or any start in 0..text.size {
    are_whole_lines(description, text[..start]) and lines.spells_line(description, text[start..])
  }
}

// To mending, one zero is as good as a run of them.
fn as_met(line: Line) -> List<u8> {
  if line.follows_zeros { concat(["\0", line.bytes()]) } else { line.bytes() }
}

spec fn left_by(pieces: [Piece]) -> [u8] {
  pieces.flat_map(piece => piece.kept + piece.added.bytes)
}

// Returns the line as a repair would leave it, if that would keep some of it and set none aside.
pub fn fitted(description: Description, line: Line) -> Text? {
  claim if result is some(text) { text.size > 0 and are_whole_lines(description, text.bytes) }

  // So all that's proved of mending holds here: it only keeps whole values, and adds markers.
  claim if result is some(text) {
    text.bytes == left_by(mending.mend(description, as_met(line)))
  }

  // A line with two divisions is still left for a person.
  claim if result is not none {
    every piece in mending.mend(description, as_met(line)) {
      piece.reason != :two_divisions and piece.reason != :unreadable
    }
  }

  met = as_met(line)
  pieces = mending.mend(description, met)
  var mended = List<u8>()
  for index, piece in pieces {
    invariant mended == left_by(pieces[..index])

    if piece.reason is some(reason) and reason.needs_a_person { return none }
    proof one_more_line(description, mended, piece.kept + piece.added.bytes)
    mended.extend(piece.kept)
    mended.extend(piece.added)
  }

  if mended.is_empty() { return none }
  mended.into_text() else panic("a whole line is text, as its description is")
}

// A timestamp or a number that a person typed, which the set-aside line has to hold.
data Item { bytes: [u8], is_number: Bool }

// A record's timestamp, and then each of its values that isn't a missing marker.
spec fn held_by(description: Description, record: [u8]) -> [Item] {
  width = description.time.width
  if record.size <= width { return [] }
  if record.size > Size.max_items() { return [] }  // A proof's lists may be longer than code's.
  numbers = record[width + 1..].parts(description.separator)
    .filter(value => not values.spells_marker(value, description.missing))
  [Item { bytes: record[..width], is_number: false }]
    + numbers.map(bytes => Item { bytes, is_number: true })
}

// Whether `item` is at `at` in `text`. A number isn't, if it's just the end of a longer one.
spec fn holds_at(text: [u8], at: Int, item: Item) -> Bool {
  0 <= at <= text.size - item.bytes.size
    and text[at..at + item.bytes.size] == item.bytes
    and not (item.is_number and at > 0 and text[at - 1] is '0'..='9' | '.' | '-')
}

// Whether `text` holds each of `wanted` from `from` on, in that order and without overlapping.
spec fn holds_in_order(text: [u8], from: Int, wanted: [Item]) -> Bool {
  item = wanted.first() else return true
  any at in from..=text.size {
    holds_at(text, at, item) and holds_in_order(text, at + item.bytes.size, wanted[1..])
  }
}

fn timestamp_and_numbers(description: Description, record: [u8]) -> List<Item> {
  proved require lines.spells_record(description, record)
  claim result == held_by(description, record)

  width = description.time.width
  fields = record[width + 1..].split(description.separator).list()
  numbers = fields.filter(field => not values.is_marker(field, description.missing))
  [Item { bytes: record[..width], is_number: false }]
    + numbers.map(bytes => Item { bytes, is_number: true })
}

const number_bytes = ascii_set("0123456789.-")

// Returns the first place from `from` on where `text` holds `item`.
fn find_item(text: [u8], from: Size, item: Item) -> Size? {
  claim if result is some(at) { at >= from and holds_at(text, at, item) }
  claim every at in from..(result else text.size + 1) { not holds_at(text, at, item) }

  for at in from..=text.size {
    if item.is_number and at > 0 and number_bytes.has(text[at - 1]) { continue }
    if text[at..].starts_with(item.bytes) { return at }
  }

  none
}

// Taking the first match of each leaves the most room for the others.
fn are_found_in_order(wanted: [Item], text: [u8]) -> Bool {
  claim result == holds_in_order(text, 0, wanted)

  var from = 0
  for item in wanted {
    at = find_item(text, from, item) else return false
    from = at + item.bytes.size
  }

  true
}

// Returns the records that a person typed for the line `removed`, each with the line ending.
fn typed(description: Description, removed: [u8], records: [Str]) -> Text {
  // They're accepted just if they're records, and the line holds their timestamps and numbers.
  claim succeeds
    == (records.size > 0
      and every record in records { lines.spells_record(description, record.bytes) }
      and holds_in_order(
        removed,
        0,
        records.flat_map(record => held_by(description, record.bytes)),
      ))
  claim if succeeds {
    result.bytes == records.flat_map(record => record.bytes + description.line_ending.text.bytes)
  }

  // The next repair has nothing to change in them.
  claim if succeeds { are_whole_lines(description, result.bytes) }

  if records.is_empty() { fail Refusal.not_records }
  var text = "", wanted = List<Item>()
  for record in records {
    if lines.read_record(description, record) is none { fail Refusal.not_records }
    wanted.append(timestamp_and_numbers(description, record))
    proof stumps.values_have_no_return(description, record.bytes[description.time.width + 1..])
    text += record
    text += description.line_ending.text
  }

  if not are_found_in_order(wanted, removed) { fail Refusal.not_in_line }
  text
}

pub type Request = fitting | typed(number: Int, input: List<u8>)

spec fn is_allowed(
  description: Description,
  history: History,
  places: [Place],
  restoration: Restoration,
) -> Bool {
  1 <= restoration.restored <= history.lines.size
    and history.lines[restoration.restored - 1].state == :waiting
    and are_whole_lines(description, restoration.added.bytes)
    and any place in places {
      place.number == restoration.restored and place.offset == restoration.offset
    }
}

// Returns the restorations that are asked for, in the order of `places`.
pub fn choose(
  description: Description,
  history: History,
  places: [Place],
  request: Request,
) -> List<Restoration> {
  // Only a line that waits goes back, in its own place, and as whole lines.
  claim if succeeds {
    every restoration in result { is_allowed(description, history, places, restoration) }
  }

  // What goes back comes from that very line.
  claim if succeeds and request is :fitting {
    every restoration in result {
      fitted(description, history.lines[restoration.restored - 1]) == restoration.added
    }
  }

  claim if succeeds and request is :typed(asked, bytes) {
    result.size == 1
      and result[0].restored == asked
      and bytes.utf8() is some(text)
      and result[0].added == typed(description, history.lines[asked - 1].bytes(), text.lines())
  }

  :typed(number, input) = request else return all_fitting(description, history, places)
  if not history.is_waiting(number) { fail Refusal.not_waiting }
  place = places.first_where(each => each.number == number) else fail Refusal.place_lost
  records = (input.utf8() else fail Refusal.not_records).lines()
  added = typed(description, history.lines[number - 1].bytes(), records)
  [Restoration { restored: number, offset: place.offset, added }]
}

fn all_fitting(description: Description, history: History, places: [Place]) -> List<Restoration> {
  claim every restoration in result { is_allowed(description, history, places, restoration) }

  var restorations = List<Restoration>()
  for place in places {
    if not history.is_waiting(place.number) { continue }
    added = fitted(description, history.lines[place.number - 1]) else continue
    restorations.push(Restoration { restored: place.number, offset: place.offset, added })
  }

  restorations
}

// The restorations are in the log's order.
pub fn rewrite(log: [u8], restorations: [Restoration]) -> Rewrite {
  // Every byte of the old log stays, once and in order, with just the restored lines between them.
  claim result.stretches.size == restorations.size + 1
  claim every index, stretch in result.stretches {
    stretch.from == if index == 0 { 0 } else { restorations[index - 1].offset }
      and stretch.to
        == if index == restorations.size { log.size } else { restorations[index].offset }
      and stretch.from <= stretch.to
      and stretch.added == if index == restorations.size { "" } else { restorations[index].added }
  }

  var stretches = List<Stretch>(), at = 0
  for restoration in restorations {
    stretches.push(Stretch { from: at, to: restoration.offset, added: restoration.added })
    at = restoration.offset
  }

  stretches.push(Stretch { from: at, to: log.size, added: "" })

  var found = Extent {}, expected = Extent {}
  found.add(log)
  for stretch in stretches {
    expected.add(log[stretch.from..stretch.to])
    expected.add(stretch.added)
  }

  Rewrite { stretches, expected, entries: side_file.section(found, expected, restorations) }
}
