// What may go back into the log in a set-aside line's stead.
import ./description { Description }
import ./history { Line }
import ./mending

// Returns the line as a repair would leave it, if that would keep some of it and set none aside.
pub fn fitted(description: Description, line: Line) -> Text? {
  removed = line.removed.bytes() else panic("the history has only fragments that read back")
  as_met = if line.follows_zeros { concat(["\0", removed]) } else { removed }
  var mended = List<u8>()
  for piece in mending.mend(description, as_met) {
    if piece.reason is some(reason) and reason.needs_a_person { return none }
    mended.extend(piece.kept)
    mended.extend(piece.added)
  }

  if mended.is_empty() { return none }
  mended.into_text() else panic("a whole line is text, as its description is")
}
