// Follows each set-aside line's place through the later rewritings of the log.
import ./history { Damaged, Section }
import ./rewinding

// The line with this number belongs just before the log's byte at `offset`.
pub data Place { number: Size, offset: Int }

// Several lines may have one offset, and only the order of `places` tells which the logger wrote
// first. So they're merged with the section's splices, and never sorted.
fn follow(edit places: List<Place>, section: Section) {
  first = section.splices.first() else return
  moving = places.split_off(places.partition_point(place => place.offset < first.offset))
  var next = 0, shift = 0
  for splice in section.splices {
    while moving.get(next) is some(place) and place.offset <= splice.offset {
      if splice.purpose == :restores(place.number) { break }
      places.push(Place { ..place, offset: place.offset + shift })
      next += 1
    }

    match splice.purpose {
      :mends => {}
      :sets_aside(number) => places.push(Place { number, offset: splice.offset + shift })
      :restores(number) => {
        if moving.get(next) != Place { number, offset: splice.offset } {
          fail Damaged { line: section.line }
        }

        next += 1
      }
    }

    // A place is between two lines, and no repair removes bytes from both at once.
    if moving.get(next) is some(place) and place.offset < splice.end() {
      fail Damaged { line: section.line }
    }

    shift += splice.added.size - splice.removed.size()
  }

  for place in moving[next..] { places.push(Place { ..place, offset: place.offset + shift }) }
}

// Returns the places that aren't lost or filled, in the order in which the logger wrote their
// lines.
pub fn find(log: [u8], sections: [Section]) -> List<Place> {
  var places = List<Place>()
  for section in sections[rewinding.rewind(copy log, sections).lost_count..] {
    follow(edit places, section)
  }

  if not places.all(place => place.offset == 0 or log.get(place.offset - 1) == '\n') {
    fail Damaged { line: sections[sections.size - 1].line }
  }

  places
}
