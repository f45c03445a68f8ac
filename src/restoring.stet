// What may go back into the log in a set-aside line's stead.
import ./checkpoints { Extent }
import ./description { Description }
import ./history { History, Line }
import ./lines
import ./mending
import ./places { Place }
import ./side_file { Heading, Restoration }
import ./survey { Rewrite, Stretch }

pub table Refusal | message: Str {
  not_waiting     | "no line with that number is waiting"
  place_lost      | "the log was rotated or edited since, so that line can only be dismissed"
  not_records     | "standard input has to be one or more whole records, each on a line"
  not_in_line     | "those timestamps and numbers aren't all in the set-aside line, in that order"
}

// Returns the line as a repair would leave it, if that would keep some of it and set none aside.
pub fn fitted(description: Description, line: Line) -> Text? {
  removed = line.bytes()
  as_met = if line.follows_zeros { concat(["\0", removed]) } else { removed }
  var mended = List<u8>()
  for piece in mending.mend(description, as_met) {
    if piece.reason is some(reason) and reason.needs_a_person { return none }
    mended.extend(piece.kept)
    mended.extend(piece.added)
  }

  if mended.is_empty() { return none }
  mended.into_text() else panic("a whole line is text, as its description is")
}

// Returns a record's timestamp and then its numbers.
fn timestamp_and_numbers(description: Description, record: [u8]) -> List<[u8]> {
  width = description.time.width
  fields = record[width + 1..].split(description.separator).list()
  [record[..width]] + fields.filter(field => field != description.missing.bytes)
}

// Taking the first match of each leaves the most room for the others.
fn are_found_in_order(wanted: [[u8]], text: [u8]) -> Bool {
  var rest = text
  for item in wanted {
    at = rest.find_bytes(item) else return false
    rest = rest[at + item.size..]
  }

  true
}

// Returns the records that a person typed for the line `removed`, each with the line ending.
fn typed(description: Description, removed: [u8], records: [Str]) -> Text {
  if records.is_empty() { fail Refusal.not_records }
  var text = "", wanted = List<[u8]>()
  for record in records {
    if lines.read_record(description, record) is none { fail Refusal.not_records }
    wanted.append(timestamp_and_numbers(description, record))
    text += record
    text += description.line_ending.text
  }

  if not are_found_in_order(wanted, removed) { fail Refusal.not_in_line }
  text
}

pub type Request = fitting | typed(number: Int, input: List<u8>)

// Returns the restorations that are asked for, in the order of `places`.
pub fn choose(
  description: Description,
  history: History,
  places: [Place],
  request: Request,
) -> List<Restoration> {
  :typed(number, input) = request else return all_fitting(description, history, places)
  if not history.is_waiting(number) { fail Refusal.not_waiting }
  place = places.first_where(each => each.number == number) else fail Refusal.place_lost
  records = (input.utf8() else fail Refusal.not_records).lines()
  added = typed(description, history.lines[number - 1].bytes(), records)
  [Restoration { restored: number, offset: place.offset, added }]
}

fn all_fitting(description: Description, history: History, places: [Place]) -> List<Restoration> {
  var restorations = List<Restoration>()
  for place in places {
    if not history.is_waiting(place.number) { continue }
    added = fitted(description, history.lines[place.number - 1]) else continue
    restorations.push(Restoration { restored: place.number, offset: place.offset, added })
  }

  restorations
}

// The restorations are in the log's order.
pub fn rewrite(log: [u8], restorations: [Restoration]) -> Rewrite {
  var stretches = List<Stretch>(), at = 0
  for restoration in restorations {
    stretches.push(Stretch { from: at, to: restoration.offset, added: restoration.added })
    at = restoration.offset
  }

  stretches.push(Stretch { from: at, to: log.size, added: "" })

  var found = Extent {}, expected = Extent {}
  found.add(log)
  for stretch in stretches {
    expected.add(log[stretch.from..stretch.to])
    expected.add(stretch.added)
  }

  entries = side_file.restore_section(Heading.of(found, expected), restorations)
  Rewrite { stretches, expected, entries }
}
