// Lemmas about whole lines, and about finding typed numbers in a line.
part of restoring

proof fn one_more_line(description: Description, text: [u8], line: [u8]) {
  require are_whole_lines(description, text)
  require line.is_empty() or lines.spells_line(description, line)

  claim are_whole_lines(description, text + line)

  prove (text + line)[..text.size] == text and (text + line)[text.size..] == line
}

proof fn more_text_holds_them_too(text: [u8], from: Int, wanted: [[u8]]) {
  require 0 <= from <= text.size

  claim if holds_in_order(text[from..], wanted) { holds_in_order(text, wanted) }
}

// A later match of the first item only leaves less text for the others.
proof fn first_match_will_do(text: [u8], wanted: [[u8]]) {
  require wanted.size > 0

  spec size = wanted[0].size
  claim every first in 0..=text.size - size {
    if text[first..first + size] == wanted[0]
        and every at in 0..first { text[at..at + size] != wanted[0] } {
      holds_in_order(text, wanted) == holds_in_order(text[first + size..], wanted[1..])
    }
  }

  prove every first in 0..=text.size - size {
    every at in first..=text.size - size {
      if holds_in_order(text[at + size..], wanted[1..]) {
        holds_in_order(text[first + size..], wanted[1..])
      }
    }
  } by {
    more_text_holds_them_too(text[first + size..], at - first, wanted[1..])
  }
}
