import ./extents { Extent }
import ./history { Splice }

fn followed(places: [(Size, Int)], splices: [Splice]) -> List<(Size, Int)> {
  var moved = places.map(((number, offset)) => Place { number, offset })
  follow(edit moved, Section { line: 1, found: Extent {}, left: Extent {}, splices })
  moved.map(place => (place.number, place.offset))
}

fn set_aside(number: Size, offset: Size, text: Str) -> Splice {
  Splice { offset, removed: :text(text), added: "", purpose: :sets_aside(number) }
}

test "a place moves by what's removed and added before it" {
  mend = Splice { offset: 12, removed: :text(",1"), added: ",NA\n", purpose: :mends }
  expect followed([(1, 10), (2, 20)], [mend]) == [(1, 10), (2, 22)]
}

test "lines that are set aside later stay on their own side of an earlier one" {
  expect followed([(1, 10)], [set_aside(2, 8, "a\n"), set_aside(3, 10, "b\n")])
    == [(2, 8), (1, 8), (3, 8)]
}

test "a splice across a place isn't understood" {
  expect followed([(1, 10)], [set_aside(2, 9, "a\n")]) fails Damaged { line: 1 }
}

fn restoring(number: Size, offset: Size) -> Splice {
  Splice { offset, removed: :text(""), added: "a\n", purpose: :restores(number) }
}

test "a restored line goes between the others that share its offset" {
  expect followed([(2, 8), (1, 8), (3, 8)], [restoring(1, 8)]) == [(2, 8), (3, 10)]
}

test "a line that was restored anywhere but in its place isn't understood" {
  splice = each(restoring(1, 7), restoring(1, 9), restoring(2, 8))
  expect followed([(1, 8)], [splice]) fails Damaged { line: 1 }
}
