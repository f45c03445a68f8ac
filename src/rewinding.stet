// Undoes the side file's sections, last first, to get back to what the logger wrote.
import crc
import ./extents { Extent }
import ./history { Damaged, Section, Splice }
import ./zero_runs

// The log as it was at some time. A section usually changes just its end, so `checksums` has the
// checksum of each whole number of blocks from its start, as far as those have been worked out.
type Version {
  bytes: List<u8>,
  block_size: Size,
  checksums: List<u32> = [0],
  buffer: List<u8> = [],  // for `undo`, so that each section needn't allocate its own
}

fn Version.checksum_up_to(edit self, size: Size) -> u32 {
  require size <= @bytes.size

  block_count = size / @block_size
  for block in @checksums.size - 1..block_count {
    @checksums.push(crc.crc32(@checksums[block], @bytes[block * @block_size..][..@block_size]))
  }

  crc.crc32(@checksums[block_count], @bytes[block_count * @block_size..size])
}

fn Version.begins_with(edit self, extent: Extent) -> Bool {
  extent.size <= @bytes.size and @checksum_up_to(extent.size) == extent.crc32
}

// Returns the checksum that the log would have with the splices undone, and takes no room for their
// zeros. Returns none if they don't fit in it.
fn Version.checksum_without(edit self, start: Size, splices: [Splice]) -> u32? {
  var checksum = @checksum_up_to(start), at = start, old_at = start
  for splice in splices {
    kept = try @bytes.slice(at, at + splice.offset - old_at)
    checksum = crc.crc32(checksum, kept)
    checksum = if splice.removed is :zeros(count) {
      zero_runs.crc32(checksum, count)
    } else {
      crc.crc32(checksum, try splice.removed.bytes())
    }

    at += kept.size + splice.added.size
    old_at = splice.end()
  }

  crc.crc32(checksum, try @bytes.slice(at, @bytes.size))
}

// Returns `bytes`, which begin at offset `start`, with what each splice adds in place of what it
// removes. Returns none unless they hold just what each removes, at its offset.
spec fn spliced(bytes: [u8], start: Int, splices: [Splice]) -> [u8]? {
  last = splices.last() else return bytes
  (from, to) = (last.offset - start, last.offset - start + last.removed.exact_size())
  if not (0 <= from <= to <= bytes.size) or last.removed.bytes() != bytes[from..to] { return none }
  earlier = try spliced(bytes[..from], start, splices[..splices.size - 1])
  earlier + last.added.bytes + bytes[to..]
}

proof fn unspliced_bytes_stay(bytes: [u8], more: [u8], start: Int, splices: [Splice]) {
  claim if spliced(bytes, start, splices) is some(after) {
    spliced(bytes + more, start, splices) == after + more
  }
}

// `after` is what the splices left of a log from offset `start` on. Sets `before` to what was there
// before them, or returns false if they can't have left that.
fn unsplice(after: [u8], start: Size, splices: [Splice], edit before: List<u8>) -> Bool {
  claim if result { spliced(before, start, splices) == after }

  before.clear()
  var at = 0
  for index, splice in splices {
    invariant 0 <= at <= after.size and spliced(before, start, splices[..index]) == after[..at]

    kept = after.slice(at, at + splice.offset - start - before.size) else return false
    at += kept.size
    if not after[at..].starts_with(splice.added) { return false }
    at += splice.added.size
    before.extend(kept)
    before.extend(splice.removed.bytes() else return false)
  }

  proof unspliced_bytes_stay(before, after[at..], start, splices)
  before.extend(after[at..])
  true
}

// A few digits can ask for any amount of memory, so a section's counts of zeros are checked before
// any are put back. Its first splice is at `start`.
fn Version.has_sound_zeros(edit self, start: Size, section: Section) -> Bool {
  not section.splices.any(splice => splice.removed is :zeros(_))
    or @checksum_without(start, section.splices) == section.found.crc32
}

// The bytes are just those that the section left. Returns whether undoing it gave those it found.
fn Version.undo(edit self, section: Section) -> Bool {
  start = section.splices.first()?.offset else @bytes.size
  if start > @bytes.size or not @has_sound_zeros(start, section) { return false }
  if not unsplice(@bytes[start..], start, section.splices, edit @buffer) { return false }
  @bytes.truncate(start)
  @bytes.extend(@buffer)
  @checksums.truncate(start / @block_size + 1)
  @begins_with(section.found)
}

// The log was rotated or edited after the first `lost_count` sections. `parts` are the log as it
// would be without the others, in order.
pub data Rewound { lost_count: Size, parts: List<List<u8>> }

// Fails if a section left the bytes that are there, and undoing it doesn't give those that it
// found.
pub fn rewind(take log: List<u8>, sections: [Section], block_size: Size = 4096) -> Rewound {
  var version = Version { bytes: log, block_size }, lost_count = sections.size
  var parts = List<List<u8>>()
  for section in reverse sections {
    if not version.begins_with(section.left) { break }

    // The logger appended these afterward.
    parts.push(version.bytes.split_off(section.left.size))
    if not version.undo(section) { fail Damaged { line: section.line } }
    lost_count -= 1
  }

  parts.push(take version.bytes)
  parts.reverse()
  Rewound { lost_count, parts }
}
