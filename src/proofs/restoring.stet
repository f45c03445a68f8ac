// Lemmas about whole lines, and about finding typed numbers in a line.
part of restoring

proof fn one_more_line(description: Description, text: [u8], line: [u8]) {
  require are_whole_lines(description, text)
  require line.is_empty() or lines.spells_line(description, line)

  claim are_whole_lines(description, text + line)

  prove (text + line)[..text.size] == text and (text + line)[text.size..] == line
}

proof fn more_text_holds_them_too(text: [u8], from: Int, later: Int, wanted: [Item]) {
  require from <= later

  claim if holds_in_order(text, later, wanted) { holds_in_order(text, from, wanted) }
}

// A later match of the first item only leaves less text for the others.
proof fn first_match_will_do(text: [u8], from: Int, wanted: [Item]) {
  require wanted.size > 0

  spec size = wanted[0].bytes.size
  claim every first in from..=text.size {
    if holds_at(text, first, wanted[0])
        and every at in from..first { not holds_at(text, at, wanted[0]) } {
      holds_in_order(text, from, wanted) == holds_in_order(text, first + size, wanted[1..])
    }
  }

  prove every first in from..=text.size {
    every at in first..=text.size {
      if holds_in_order(text, at + size, wanted[1..]) {
        holds_in_order(text, first + size, wanted[1..])
      }
    }
  } by {
    more_text_holds_them_too(text, first + size, at + size, wanted[1..])
  }
}
