// Goes through a log line by line, and works out what it will be once it's repaired.
import ./checkpoints { Checkpoint, Extent }
import ./description { Description }
import ./gaps { Gap }
import ./lines
import ./mending { Piece }
import ./side_file { Change, Fragment, Heading }

// `found` is the log as it is, and `repaired` is the log as it will be. Both include the part
// before `start`, which isn't examined.
pub type Survey {
  pub readonly start: Size,
  pub readonly found: Extent,
  pub readonly repaired: Checkpoint,
  pub readonly changes: List<Change> = [],
  ended_gaps: List<List<Gap>>,
}

pub fn Survey.new(from: Checkpoint) -> Survey {
  Survey {
    start: from.extent.size,
    found: from.extent,
    repaired: from,
    ended_gaps: List.filled(from.tracker.silences.size, List<Gap>()),
  }
}

// `line` is the log's next line, with its ending if it has one.
pub fn Survey.add(edit self, description: Description, line: [u8]) {
  for piece in mending.mend(description, line) { @add_piece(description, piece) }
}

fn Survey.add_piece(edit self, description: Description, piece: Piece) {
  proved require mending.is_mended(description, piece)

  @found.add(piece.kept)
  reason = piece.reason else return @add_whole_line(description, piece.kept)
  @changes.push(Change {
    line: @repaired.line_count + 1,
    offset: @found.size,
    reason,
    removed: Fragment.of(piece.removed),
    added: piece.added,
  })

  @found.add(piece.removed)

  line = concat([piece.kept, piece.added])
  if not line.is_empty() { @add_whole_line(description, line) }
}

fn Survey.add_whole_line(edit self, description: Description, line: [u8]) {
  // A whole line is one that the next repair will leave alone.
  proved require lines.spells_line(description, line)

  parsed = lines.read(description, line) else panic("a repair leaves only whole lines")
  @repaired.extent.add(line)
  @repaired.line_count += 1
  if parsed is :record(record) {
    @repaired.tracker.add(record, description.interval_seconds, (sensor, gap) => {
      @ended_gaps[sensor].push(gap)
    })
  }
}

// This suggests that the description is at fault, and not the log.
pub fn Survey.is_mostly_unreadable(self) -> Bool {
  @changes.count(change => change.reason == :unreadable) > @repaired.line_count
}

pub fn Survey.heading(self) -> Heading {
  Heading {
    old_size: @found.size,
    old_crc32: @found.crc32,
    new_size: @repaired.extent.size,
    new_crc32: @repaired.extent.crc32,
  }
}

// Returns the sensor's gaps in the log's order, with the one that it's still in.
pub fn Survey.gaps_of(self, sensor: Size) -> List<Gap> {
  var gaps = @ended_gaps[sensor]
  if @repaired.tracker.open_gap(sensor) is some(gap) { gaps.push(gap) }
  gaps
}
