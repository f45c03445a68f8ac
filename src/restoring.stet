// What may go back into the log in a set-aside line's stead.
import ./checkpoints { Extent }
import ./description { Description }
import ./history { History, Line }
import ./mending
import ./places { Place }
import ./side_file { Heading, Restoration }
import ./survey { Rewrite, Stretch }

// Returns the line as a repair would leave it, if that would keep some of it and set none aside.
pub fn fitted(description: Description, line: Line) -> Text? {
  removed = line.removed.bytes() else panic("the history has only fragments that read back")
  as_met = if line.follows_zeros { concat(["\0", removed]) } else { removed }
  var mended = List<u8>()
  for piece in mending.mend(description, as_met) {
    if piece.reason is some(reason) and reason.needs_a_person { return none }
    mended.extend(piece.kept)
    mended.extend(piece.added)
  }

  if mended.is_empty() { return none }
  mended.into_text() else panic("a whole line is text, as its description is")
}

// Returns a restoration for each waiting line that fits now, in the order of `places`.
pub fn all_fitting(
  description: Description,
  history: History,
  places: [Place],
) -> List<Restoration> {
  var restorations = List<Restoration>()
  for place in places {
    if not history.is_waiting(place.number) { continue }
    added = fitted(description, history.lines[place.number - 1]) else continue
    restorations.push(Restoration { restored: place.number, offset: place.offset, added })
  }

  restorations
}

// The restorations are in the log's order.
pub fn rewrite(log: [u8], restorations: [Restoration]) -> Rewrite {
  var stretches = List<Stretch>(), at = 0
  for restoration in restorations {
    stretches.push(Stretch { from: at, to: restoration.offset, added: restoration.added })
    at = restoration.offset
  }

  stretches.push(Stretch { from: at, to: log.size, added: "" })

  var found = Extent {}, expected = Extent {}
  found.add(log)
  for stretch in stretches {
    expected.add(log[stretch.from..stretch.to])
    expected.add(stretch.added)
  }

  entries = side_file.restore_section(Heading.of(found, expected), restorations)
  Rewrite { stretches, expected, entries }
}
