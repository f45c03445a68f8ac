// Follows each sensor through a log's records, to find where it has no readings.
import json { Json }
import ./description { Description }
import ./lines { Record }
import ./timestamps { Seconds, show }

// What has happened to a sensor since its last reading. `missed` counts the records that have no
// value for it, and the records that were due and aren't there. Records in a row with the same time
// count as one. It starts again if the clock goes back, since the true number is then unknown.
pub data Silence is Json { since: Seconds? = none, missed: Size = 0, clock_went_back: Bool = false }

fn Silence.is_gap(self) -> Bool { @missed > 0 or @clock_went_back }

// `until` is the time of the reading that ended the gap, if one has.
pub data Gap { silence: Silence, until: Seconds? }

pub fn Gap.text(self) -> Text {
  span = match (@silence.since, @until) {
    (some(since), some(until)) => "between {show(since)} and {show(until)}"
    (some(since), none) => "since {show(since)}"
    (none, some(until)) => "before {show(until)}"
    (none, none) => "and none read"
  }

  if @silence.clock_went_back {
    "an unknown number missing {span} (the clock went back)"
  } else {
    "{@silence.missed} missing {span}"
  }
}

// All that a later run needs, to go on from the same record.
pub data Tracker is Json { last_time: Seconds?, silences: List<Silence> }

pub fn Tracker.new(description: Description) -> Tracker {
  Tracker { last_time: none, silences: List.filled(description.sensors.size, Silence {}) }
}

// Returns how many records were due between two that are `step` seconds apart. A step of just one
// and a half intervals may be a late record, or a miss after one, so it counts as a miss.
fn records_skipped(step: Size, interval: Int) -> Size {
  require interval >= 1
  claim (result == 0) == (2 * step < 3 * interval)

  rounds_up = 2 * (step % interval) >= interval
  intervals = step / interval + if rounds_up { 1 } else { 0 }
  max(intervals - 1, 0)
}

// Of the records that are due `slots` intervals apart, all those between are counted, as long as
// each of the two is less than half an interval late.
pub proof fn every_skipped_record_is_counted(
  step: Size,
  interval: Int,
  slots: Size,
  first_late: Size,
  second_late: Size,
) {
  require interval >= 1, slots >= 1, 2 * first_late < interval, 2 * second_late < interval
  require step == slots * interval - first_late + second_late

  claim records_skipped(step, interval) == slots - 1
}

// Nor is a miss ever hidden by a record that's as late as half an interval.
pub proof fn no_skipped_record_is_hidden(
  step: Size,
  interval: Int,
  slots: Size,
  first_late: Size,
  second_late: Size,
) {
  require interval >= 1, 2 * first_late <= interval, 2 * second_late <= interval
  require step == slots * interval - first_late + second_late

  claim slots - 1 <= records_skipped(step, interval) <= slots
}

// Calls `found` with the number of the sensor and the gap, for each gap that this record ends.
pub fn Tracker.add(edit self, record: Record, interval: Int, found: fn(Size, Gap)) {
  // It remembers the time, which is how it knows a repeat.
  claim @last_time == record.time

  // A record that repeats the time of the one before it never adds a missed reading. It ends the
  // count of each sensor whose reading it has, and leaves the others' as they were.
  claim if old @last_time == record.time {
    every sensor, was in old @silences {
      @silences[sensor].missed
        == if record.has_reading.get(sensor) == true { 0 } else { was.missed }
    }
  }

  if @last_time == record.time {
    @add_repeat(record, found)
  } else {
    @add_new_time(record, interval, found)
  }
}

fn Tracker.add_new_time(edit self, record: Record, interval: Int, found: fn(Size, Gap)) {
  step = record.time - (@last_time else record.time)
  skipped = if step < 0 { 0 } else { records_skipped(step, interval) }
  @last_time = record.time
  for sensor, has_reading in record.has_reading {
    edit silence = @silences[sensor]
    silence.missed += skipped
    if step < 0 {
      silence = Silence { since: silence.since, clock_went_back: true }
    }

    if has_reading {
      if silence.is_gap() { found(sensor, Gap { silence, until: record.time }) }
      silence = Silence { since: record.time }
    } else {
      silence.missed += 1
    }
  }
}

// This time has been counted already, as missed by each sensor whose count is above 0. So all that
// the record can do is bring one of those its reading after all.
fn Tracker.add_repeat(edit self, record: Record, found: fn(Size, Gap)) {
  for sensor, has_reading in record.has_reading {
    edit silence = @silences[sensor]
    if has_reading and silence.missed > 0 {
      before_this_time = Silence { ..silence, missed: silence.missed - 1 }
      if before_this_time.is_gap() {
        found(sensor, Gap { silence: before_this_time, until: record.time })
      }

      silence = Silence { since: record.time }
    }
  }
}

// Returns the gap that the sensor is in at the last record, if it's in one.
pub fn Tracker.open_gap(self, sensor: Size) -> Gap? {
  silence = @silences[sensor]
  if silence.is_gap() { Gap { silence, until: none } } else { none }
}
