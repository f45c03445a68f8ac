// Mends one line of a log, by cutting it into pieces and deciding what becomes of each.
part proofs/mending

import json { Json }
import ./description { Description }
import ./divisions
import ./lines
import ./stumps

pub table Reason | needs_a_person: Bool {
  cut_short      | false  // the end of a stump, from its first doubtful value on
  scrap          | false  // part of a timestamp or a header
  zeros          | false
  headless       | false  // what's left of a line whose start is lost in zeros
  blank          | false
  two_divisions  | true
  unreadable     | true  // no power cut could have made it
}

pub Reason is Json

// The log had `kept` and then `removed`. It will have `kept` and then `added`, which together are a
// whole line or nothing. There's a reason unless the piece stays as it was.
pub data Piece { kept: [u8], removed: [u8], added: Text, reason: Reason? }

pub spec fn original(pieces: [Piece]) -> [u8] {
  pieces.flat_map(piece => piece.kept + piece.removed)
}

// Whether a stump keeps only its timestamp, and values that are certainly whole. They have to pass
// the tests for that, and also be what the logger meant, wherever it lost power.
spec fn keeps_whole_values(description: Description, piece: Piece) -> Bool {
  stump = piece.kept + piece.removed
  from = description.time.width + 1
  if stump.size < from { return false }
  size = piece.kept.size - from
  size == -1
    or (stumps.are_whole(description, 0, stump[from..], size)
      and stumps.were_meant(description, stump[from..], size))
}

// Whether a piece leaves a whole line or nothing, and adds no reading.
pub spec fn is_mended(description: Description, piece: Piece) -> Bool {
  match piece.reason {
    none =>
      lines.spells_line(description, piece.kept) and piece.removed.is_empty() and piece.added == ""
    some(:cut_short) => lines.spells_line(description, piece.kept + piece.added.bytes)
      and any count in 0..=description.sensors.size {
        piece.added.bytes == ending(description, count)
      }
    else => piece.kept.is_empty() and piece.added == ""
  }
}

// The first marker for each of the last `count` sensors, and then the line's ending.
spec fn ending(description: Description, count: Int) -> [u8] {
  markers(description, count) + description.line_ending.text.bytes
}

spec fn markers(description: Description, count: Int) -> [u8] {
  ([description.separator] + description.missing[0].bytes).repeat(max(count, 0))
}

fn keep(line: [u8]) -> Piece {
  Piece { kept: line, removed: line[line.size..], added: "", reason: none }
}

fn remove(text: [u8], reason: Reason) -> Piece {
  Piece { kept: text[..0], removed: text, added: "", reason }
}

// Keeps a stump's timestamp and whole values, and marks the others missing.
fn finish(description: Description, stump: [u8]) -> Piece {
  proved require divisions.is_stump(description, stump, 0, stump.size)
  claim result.kept + result.removed == stump and result.reason == :cut_short
  claim keeps_whole_values(description, result)
  claim is_mended(description, result)

  width = description.time.width
  whole = stumps.read_values_before_scraps(description, 0, stump[width + 1..])
    else panic("a division has only stumps between its starts")
  size = if whole.count == 0 { width } else { width + 1 + whole.size }
  marker = "{Char(description.separator)}{description.missing[0]}"
  added = marker.repeat(description.sensors.size - whole.count) + description.line_ending.text
  proof finishing_makes_a_line(description, stump, whole, size)

  Piece { kept: stump[..size], removed: stump[size..], added, reason: :cut_short }
}

fn mend_text(description: Description, text: [u8], follows_zeros: Bool) -> List<Piece> {
  claim original(result) == text
  claim every piece in result { is_mended(description, piece) }
  claim every piece in result {
    piece.reason != :cut_short or keeps_whole_values(description, piece)
  }

  if text == "\n".bytes or text == "\r\n".bytes { return [remove(text, :blank)] }
  starts = match divisions.divide(description, text, follows_zeros) {
    :one(found) => found
    :several => return [remove(text, :two_divisions)]
    :impossible => return [remove(text, :unreadable)]
  }

  var pieces = List<Piece>(), at = starts[0]
  if at > 0 {
    pieces.push(remove(text[..at], if follows_zeros { :headless } else { :scrap }))
  }

  for index, next in starts[1..] {
    invariant at == starts[index]
    invariant original(pieces) == text[..at]

    pieces.push(finish(description, text[at..next]))
    at = next
  }

  if at < text.size { pieces.push(keep(text[at..])) }
  pieces
}

// `line` runs up to and including a newline, or else to the end of the log.
pub fn mend(description: Description, line: [u8]) -> List<Piece> {
  // No line, however damaged, keeps the logger from starting by a panic or an endless loop.
  claim never panics
  claim terminates

  // Each byte is kept or removed, once and in order.
  claim original(result) == line

  // No part of a number stays in a stump, unless it's all of the number.
  claim every piece in result {
    piece.reason != :cut_short or keeps_whole_values(description, piece)
  }

  // Only whole lines are left, with nothing added to them but markers and an ending.
  claim every piece in result { is_mended(description, piece) }

  // A good line is left alone.
  claim if lines.spells_line(description, line) {
    result.size == 1
      and result[0].kept == line
      and result[0].added == ""
      and result[0].reason is none
  }

  if lines.is_whole(description, line) { return [keep(line)] }
  var pieces = List<Piece>(), at = 0
  while at < line.size {
    invariant original(pieces) == line[..at]

    rest = line[at..]
    if rest[0] == 0 {
      size = rest.find_where(byte => byte != 0) else rest.size
      pieces.push(remove(rest[..size], :zeros))
      at += size
    } else {
      size = rest.find_or_end(0)
      pieces.append(mend_text(description, rest[..size], follows_zeros: at > 0))
      at += size
    }
  }

  pieces
}
