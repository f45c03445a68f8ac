// A lemma about whole lines.
part of restoring

proof fn one_more_line(description: Description, text: [u8], line: [u8]) {
  require are_whole_lines(description, text)
  require line.is_empty() or lines.spells_line(description, line)

  claim are_whole_lines(description, text + line)

  prove (text + line)[..text.size] == text and (text + line)[text.size..] == line
}
