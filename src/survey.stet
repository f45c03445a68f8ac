// Goes through a log line by line, and works out what it will be once it's repaired.
import ./description { Description }
import ./gaps { Gap, Tracker }
import ./lines
import ./mending

pub type Survey { tracker: Tracker, ended_gaps: List<List<Gap>> }

pub fn Survey.new(description: Description) -> Survey {
  Survey {
    tracker: Tracker.new(description),
    ended_gaps: List.filled(description.sensors.size, List<Gap>()),
  }
}

// `line` is the log's next line, with its ending if it has one.
pub fn Survey.add(edit self, description: Description, line: [u8]) {
  for piece in mending.mend(description, line) {
    if piece.reason is none {
      @add_whole_line(description, piece.kept)
    } else if piece.kept.size + piece.added.size > 0 {
      @add_whole_line(description, concat([piece.kept, piece.added]))
    }
  }
}

fn Survey.add_whole_line(edit self, description: Description, line: [u8]) {
  // A whole line is one that the next repair will leave alone.
  parsed = lines.read(description, line) else panic("a repair leaves only whole lines")
  if parsed is :record(record) {
    @tracker.add(record, description.interval_seconds, (sensor, gap) => {
      @ended_gaps[sensor].push(gap)
    })
  }
}

// Returns the sensor's gaps in the log's order, with the one that it's still in.
pub fn Survey.gaps_of(self, sensor: Size) -> List<Gap> {
  var found = @ended_gaps[sensor]
  if @tracker.open_gap(sensor) is some(gap) { found.push(gap) }
  found
}
