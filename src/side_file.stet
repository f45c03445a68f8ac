// The side file has a line of JSON for each repair, and below it one for each change that it made.
// With those, the log's original bytes can be rebuilt from the repaired ones. A restore has a
// heading too, with a line for each set-aside line that it put back, and a dismissal has one line.
import codec
import json { Json }
import ./extents { Extent }
import ./mending { Reason }

// Removed bytes, in the form that's easiest for a person to read.
pub type Fragment = text(Text) | zeros(Size) | hex(Text)

pub Fragment is Json

pub fn Fragment.of(bytes: [u8]) -> Fragment {
  claim result.bytes() == bytes and result.exact_size() == bytes.size

  if bytes.size > 0 and bytes.all(byte => byte == 0) { return :zeros(bytes.size) }
  if bytes.utf8() is some(text) { :text(text) } else { :hex(codec.hex(bytes)) }
}

pub fn Fragment.bytes(self) -> List<u8>? {
  match self {
    :text(text) => copy text.bytes
    :zeros(count) => List.filled(count, u8(0))
    :hex(digits) => codec.from_hex(digits)
  }
}

// For claims: `size`, as a spec function.
pub spec fn Fragment.exact_size(self) -> Int {
  match self {
    :text(text) => text.size
    :zeros(count) => count
    :hex(digits) => digits.size / 2
  }
}

pub fn Fragment.size(self) -> Size {
  match self {
    :text(text) => text.size
    :zeros(count) => count
    :hex(digits) => digits.size / 2
  }
}

// At byte `offset` of the old log, `removed` gave way to `added`. That place is on `line` of the
// new log, or just before it, counting from 1.
pub data Change { line: Size, offset: Size, reason: Reason, removed: Fragment, added: Text }

// How a section's two extents are saved. The rest of the program only sees them as extents.
data Heading { old_size: Size, old_crc32: u32, new_size: Size, new_crc32: u32 }

// At byte `offset` of the old log, `added` went in for the set-aside line with this number.
pub data Restoration { restored: Size, offset: Size, added: Text }

// The wait of the set-aside line with this number ended, and the log was left alone.
pub data Dismissal { dismissed: Size }

pub Change is Json { is_saved = true }
Heading is Json { is_saved = true }
pub Restoration is Json { is_saved = true }
pub Dismissal is Json { is_saved = true }

fn line_of<T: Json>(entry: T) -> Text { "{json.encode(entry)}\n" }

// What's written reads back as the same change.
claim every change: Change { json.try_decode<Change>(line_of(change)) == change }

// Returns the lines for one rewriting of the log. `entries` are its changes or its restorations.
pub fn section<T: Json>(found: Extent, left: Extent, entries: [T]) -> Text {
  var text = line_of(Heading {
    old_size: found.size,
    old_crc32: found.crc32,
    new_size: left.size,
    new_crc32: left.crc32,
  })

  for entry in entries { text += line_of(entry) }
  text
}

pub fn dismissal_line(number: Size) -> Text { line_of(Dismissal { dismissed: number }) }

pub type Entry =
  | heading(found: Extent, left: Extent)
  | change(Change)
  | restoration(Restoration)
  | dismissal(Dismissal)

// Returns none unless `line` is one of the side file's.
pub fn Entry.read(line: [u8]) -> Entry? {
  if decode<Change>(line) is some(change) { return :change(change) }
  if decode<Restoration>(line) is some(restoration) { return :restoration(restoration) }
  if decode<Dismissal>(line) is some(dismissal) { return :dismissal(dismissal) }
  heading = try decode<Heading>(line)
  :heading(
    Extent { size: heading.old_size, crc32: heading.old_crc32 },
    Extent { size: heading.new_size, crc32: heading.new_crc32 },
  )
}

fn decode<T: Json + Owned>(line: [u8]) -> T? {
  json.decode_saved<T>(line) catch _ { none }
}
