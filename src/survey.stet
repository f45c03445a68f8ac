// Goes through a log line by line, and works out what it will be once it's repaired.
import ./checkpoints { Checkpoint }
import ./description { Description }
import ./evidence { Evidence }
import ./extents { Extent }
import ./gaps { Gap }
import ./lines
import ./mending { Piece }
import ./rewrites { Rewrite, Stretch }
import ./side_file { Change, Fragment }

// `found` is the log as it is, and `repaired` is the log as it will be. Both include the part
// before `start`, which isn't examined. For the proofs, `old_bytes` and `new_bytes` are what they
// hold from `start` on.
pub type Survey {
  pub readonly start: Size,
  pub readonly found: Extent,
  pub readonly repaired: Checkpoint,
  pub readonly changes: List<Change> = [],
  pub readonly evidence: Evidence,
  ended_gaps: List<List<Gap>>,
  old_bytes: ProofOnly<List<u8>> = proof_only([]),
  new_bytes: ProofOnly<List<u8>> = proof_only([]),
}
  claim @found.size == @start + @old_bytes.size
  claim @repaired.extent.size == @start + @new_bytes.size
  // Each change holds the very bytes that the old log has at its offset.
  claim every change in @changes {
    @start <= change.offset <= end_of(change) <= @found.size
      and change.removed.bytes() == @old_bytes[change.offset - @start..end_of(change) - @start]
  }
  // No byte is removed twice.
  claim every i in 1..@changes.size { end_of(@changes[i - 1]) <= @changes[i].offset }
  // Every other byte is in the new log.
  claim @new_bytes == with_changes(@old_bytes, @start, @changes)

spec fn end_of(change: Change) -> Int { change.offset + change.removed.exact_size() }

// Returns `bytes`, which begin at offset `start`, with what each change adds in place of what it
// removes.
spec fn with_changes(bytes: [u8], start: Int, changes: [Change]) -> [u8] {
  last = changes.last() else return bytes
  (from, to) = (last.offset - start, end_of(last) - start)
  if not (0 <= from <= to <= bytes.size) { return [] }
  with_changes(bytes[..from], start, changes[..changes.size - 1]) + last.added.bytes + bytes[to..]
}

pub fn Survey.new(from: Checkpoint) -> Survey {
  claim result.old_bytes.is_empty() and result.start == from.extent.size

  Survey {
    start: from.extent.size,
    found: from.extent,
    repaired: from,
    evidence: Evidence.new(),
    ended_gaps: List.filled(from.tracker.silences.size, List<Gap>()),
  }
}

// `line` is the log's next line, with its ending if it has one.
pub fn Survey.add(edit self, description: Description, line: [u8]) {
  claim @old_bytes == old @old_bytes + line and @start == old @start

  @evidence.add_found_line(description, line)
  pieces = mending.mend(description, line)
  for index, piece in pieces {
    invariant @old_bytes == old @old_bytes + mending.original(pieces[..index])

    @add_piece(description, piece)
  }
}

fn Survey.add_piece(edit self, description: Description, piece: Piece) {
  proved require mending.is_mended(description, piece)
  claim @old_bytes == old @old_bytes + piece.kept + piece.removed and @start == old @start
  claim @new_bytes == old @new_bytes + piece.kept + piece.added.bytes

  proof unchanged_bytes_stay(@old_bytes, piece.kept, @start, @changes)
  @old_bytes = proof_only(@old_bytes + piece.kept + piece.removed)
  @new_bytes = proof_only(@new_bytes + piece.kept + piece.added.bytes)
  @found.add(piece.kept)
  @repaired.extent.add(piece.kept)
  reason = piece.reason else return @count_whole_line(description, piece.kept)
  @changes.push(Change {
    line: @repaired.line_count + 1,
    offset: @found.size,
    reason,
    removed: Fragment.of(piece.removed),
    added: piece.added,
  })

  @found.add(piece.removed)
  @repaired.extent.add(piece.added)
  @evidence.add_removal(reason)

  line = concat([piece.kept, piece.added])
  if not line.is_empty() { @count_whole_line(description, line) }
}

// `line` is the one that the repaired log now ends with.
fn Survey.count_whole_line(edit self, description: Description, line: [u8]) {
  // A whole line is one that the next repair will leave alone.
  proved require lines.spells_line(description, line)

  parsed = lines.read(description, line) else panic("a repair leaves only whole lines")
  @repaired.line_count += 1
  if parsed is :record(record) {
    @evidence.add_kept_record(record)
    @repaired.tracker.add(record, description.interval_seconds, (sensor, gap) => {
      @ended_gaps[sensor].push(gap)
    })
  }
}

proof fn unchanged_bytes_stay(bytes: [u8], more: [u8], start: Int, changes: [Change]) {
  require every change in changes {
    start <= change.offset <= end_of(change) <= start + bytes.size
  }

  claim with_changes(bytes + more, start, changes) == with_changes(bytes, start, changes) + more
}

spec fn copied(log: [u8], stretches: [Stretch]) -> [u8] {
  stretches.flat_map(stretch => (log.slice(stretch.from, stretch.to) else []) + stretch.added.bytes)
}

// Returns the stretches that the new log is made of, in order.
pub fn Survey.stretches(self) -> List<Stretch> {
  claim every stretch in result { stretch.from <= stretch.to <= @found.size }

  // Copying them gives the verified part as it is, and then the mended lines.
  claim every verified: List<u8> {
    if verified.size == @start {
      copied(verified + @old_bytes, result) == verified + @new_bytes
    }
  }

  var stretches = List<Stretch>(), at = 0
  for index, change in @changes {
    invariant at == if index == 0 { 0 } else { end_of(@changes[index - 1]) }
    invariant every verified: List<u8> {
      if verified.size == @start {
        copied(verified + @old_bytes, stretches)
          == if index == 0 {
            []
          } else {
            verified + with_changes(@old_bytes[..at - @start], @start, @changes[..index])
          }
      }
    }

    stretches.push(Stretch { from: at, to: change.offset, added: change.added })
    at = change.offset + change.removed.size()
  }

  stretches.push(Stretch { from: at, to: @found.size, added: "" })
  stretches
}

// A checkpoint makes its description trusted, so the first one has to be earned.
pub fn Survey.is_worth_a_checkpoint(self) -> Bool {
  @repaired.extent.size > @start and (@start > 0 or @evidence.earns_trust())
}

pub fn Survey.rewrite(self) -> Rewrite {
  Rewrite {
    stretches: @stretches(),
    expected: @repaired.extent,
    entries: side_file.section(@found, @repaired.extent, @changes),
  }
}

// Returns the sensor's gaps in the log's order, with the one that it's still in.
pub fn Survey.gaps_of(self, sensor: Size) -> List<Gap> {
  var gaps = @ended_gaps[sensor]
  if @repaired.tracker.open_gap(sensor) is some(gap) { gaps.push(gap) }
  gaps
}
