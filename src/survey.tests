import ./checkpoints { Sealed }
import ./gaps { Silence }
import ./loggers { Markers }
import ./samples { Sample, forest, forest_sample }
import ./timestamps { show }

const start = 1_800_000_000

type Minutes = Int where 0 <= it < 5  // Less than half of the forest's interval.

// What became of a record that was due.
type Slot = written(has_reading: [Bool; 3], late: Minutes) | lost

type Slots = List<Slot> where it.size <= 40

fn time_of(index: Int, slot: Slot) -> Int {
  start + index * 600 + if slot is :written(_, late) { late * 60 } else { 0 }
}

// The missing values take turns at the markers.
fn lines_of(slots: [Slot], markers: [Str] = ["NA"]) -> List<Text> {
  var written = List<Text>()
  for index, slot in slots {
    :written(has_reading, _) = slot else continue
    var line = Text(show(time_of(index, slot)).trim_suffix(":00"))
    for sensor, value in ["1.25", "3.5", "0"] {
      marker = markers[(index + sensor) % markers.size]
      line += if has_reading[sensor] { ",{value}" } else { ",{marker}" }
    }

    written.push("{line}\n")
  }

  written
}

// Each run of slots without a reading is a gap, from the log's first record to its last.
fn model_gaps(slots: [Slot], sensor: Size) -> List<Gap> {
  first = slots.find_where(slot => slot != :lost) else return []
  last = slots.find_last_where(slot => slot != :lost) else return []
  var found = List<Gap>(), silence = Silence {}
  for index in first..=last {
    if slots[index] is :written(has_reading, _) and has_reading[sensor] {
      time = time_of(index, slots[index])
      if silence.missed > 0 { found.push(Gap { silence, until: time }) }
      silence = Silence { since: time }
    } else {
      silence.missed += 1
    }
  }

  if silence.missed > 0 { found.push(Gap { silence, until: none }) }
  found
}

fn surveyed(from: Checkpoint, log: [Text], description: Description = forest()) -> Survey {
  var survey = Survey.new(from)
  for line in log { survey.add(description, line) }
  survey
}

test "each sensor's gaps hold just the readings that it missed, though records are late" (
  slots: Slots,
) {
  survey = surveyed(Checkpoint.at_start(forest()), lines_of(slots))
  expect survey.changes.is_empty()
  for sensor in 0..3 { expect survey.gaps_of(sensor) == model_gaps(slots, sensor) }
}

test "every listed marker counts in its sensor's gaps, and its line is left alone" (slots: Slots) {
  markers = each(Markers.all).texts
  missing = markers.map(marker => Text(marker))
  description = Sample { ..forest_sample, missing }.description()
  survey = surveyed(Checkpoint.at_start(description), lines_of(slots, markers), description)
  expect survey.changes.is_empty()
  for sensor in 0..3 { expect survey.gaps_of(sensor) == model_gaps(slots, sensor) }
}

test "going on from a checkpoint at any line gives what the whole log gives" (
  slots: Slots,
  after_a_clock_reset: Slots,
) {
  log = lines_of(slots) + lines_of(after_a_clock_reset.first_items(4))
  whole = surveyed(Checkpoint.at_start(forest()), log)
  for stop in 0..=log.size {
    before = surveyed(Checkpoint.at_start(forest()), log[..stop])
    saved = Sealed.decode(forest(), before.repaired.encode(forest())) else panic("a bad seal")
    after = surveyed(saved.checkpoint, log[stop..])
    expect after.repaired == whole.repaired
    for sensor in 0..3 {
      ended = before.gaps_of(sensor).filter(gap => gap.until is not none)
      expect ended + after.gaps_of(sensor) == whole.gaps_of(sensor)
    }
  }
}

type Interval = Int where 1 <= it <= 200
type Second = Int where 0 <= it < 60

test "at any interval that's accepted, the gaps hold just the records that were lost" (
  interval: Interval,
  offset: Second,
  are_lost: [Bool; 20],
) {
  has_seconds = each(false, true)
  pattern = if has_seconds { "YYYY-MM-DDThh:mm:ss" } else { "YYYY-MM-DDThh:mm" }
  source = Sample { ..forest_sample, time: pattern, interval_seconds: interval }.source()
  description = Description.parse(source) catch _ {
    expect not has_seconds and interval < 120 and interval != 60 and interval != 90
    return
  }

  var survey = Survey.new(Checkpoint.at_start(description)), expected = List<Int>(), lost = 0
  for index, is_lost in [false] + are_lost.list() + [false] {
    if is_lost {
      lost += 1
      continue
    }

    time = show(start + offset + index * interval)
    survey.add(description, "{time[..description.time.width]},1.25,3.5,0\n")
    if lost > 0 { expected.push(lost) }
    lost = 0
  }

  expect survey.gaps_of(0).map(gap => Int(gap.silence.missed)) == expected
}

// Records in a row, each with the sensors that it has a reading for. Its time is any of a few, so
// the clock may skip, stand or go back.
data Run { slot: Minutes, records: Records }

type Records = List<[Bool; 3]> where 1 <= it.size <= 3
type Runs = List<Run> where it.size <= 8

fn line_at(slot: Int, has_reading: [Bool; 3]) -> Text {
  lines_of(List.filled(slot, Slot.lost) + [Slot.written(has_reading, 0)])[0]
}

test "records in a row with one time give the gaps of one that has all their readings" (
  runs: Runs,
) {
  var log = List<Text>(), merged = List<Text>()
  for same_time in runs.chunks_by(run => run.slot) {
    records = same_time.flat_map(run => run.records)
    log.append(records.map(has_reading => line_at(same_time[0].slot, has_reading)))
    var has_any = [false; 3]
    for sensor in 0..3 {
      has_any[sensor] = records.any(has_reading => has_reading[sensor])
    }

    merged.push(line_at(same_time[0].slot, has_any))
  }

  expected = surveyed(Checkpoint.at_start(forest()), merged)
  for stop in 0..=log.size {
    before = surveyed(Checkpoint.at_start(forest()), log[..stop])
    after = surveyed(before.repaired, log[stop..])
    expect after.repaired.line_count == log.size
    for sensor in 0..3 {
      ended = before.gaps_of(sensor).filter(gap => gap.until is not none)
      expect ended + after.gaps_of(sensor) == expected.gaps_of(sensor)
    }
  }
}
