const start = 1_800_000_000

// Returns the gaps of one sensor that's read every 600 seconds.
fn gaps_in(records: [(Int, Bool)]) -> List<Gap> {
  var tracker = Tracker { last_time: none, silences: [Silence {}] }, found = List<Gap>()
  for (seconds, has_reading) in records {
    record = Record { time: start + seconds, has_reading: [has_reading] }
    tracker.add(record, 600, (_, gap) => found.push(gap))
  }

  if tracker.open_gap(0) is some(gap) { found.push(gap) }
  found
}

fn texts(records: [(Int, Bool)]) -> List<Text> { gaps_in(records).map(gap => gap.text()) }

test "a record that's less than half an interval late leaves no gap" {
  expect texts([(0, true), (each(0, 1, 599, 600, 899), true)]).is_empty()
  expect texts([(0, true), (900, true)])
    == ["1 missing between 2027-01-15T08:00:00 and 2027-01-15T08:15:00"]
  expect texts([(0, true), (901, true)])
    == ["1 missing between 2027-01-15T08:00:00 and 2027-01-15T08:15:01"]
}

test "a record that's just half an interval late doesn't hide the miss after it" {
  expect texts([(0, true), (900, true), (1800, true)])
    .has("1 missing between 2027-01-15T08:15:00 and 2027-01-15T08:30:00")
}

test "a missing value and the outage after it are one gap" {
  expect texts([(0, true), (600, false), (3000, true)])
    == ["4 missing between 2027-01-15T08:00:00 and 2027-01-15T08:50:00"]
}

test "a gap may be open at either end" {
  expect texts([]).is_empty()
  expect texts([(0, false), (600, false)]) == ["2 missing and none read"]
  expect texts([(0, false), (600, true), (1200, false)])
    == ["1 missing before 2027-01-15T08:10:00", "1 missing since 2027-01-15T08:10:00"]
}

test "a clock that goes back leaves a gap of unknown length" {
  expect texts([(600, true), (0, true), (600, true)]) == [
    "an unknown number missing between 2027-01-15T08:10:00 and 2027-01-15T08:00:00 (the clock went back)",
  ]
}

test "a clock that keeps leaping to and fro can't overflow the count" {
  // This is where some 17 million leaps from 1970 to 2099 and back had left it.
  silence = Silence { missed: (1 << 56) - 10, clock_went_back: true }
  var tracker = Tracker { last_time: 4_102_444_799, silences: [silence] }
  for index in 0..2 {
    record = Record { time: if index % 2 == 0 { 0 } else { 4_102_444_799 }, has_reading: [false] }
    tracker.add(record, 1, (_, _) => panic("there's no reading to end the gap"))
  }

  expect tracker.open_gap(0)?.text()
    == "an unknown number missing and none read (the clock went back)"
}

test "whatever the clock does, a count is no more than the seconds and the records" (
  times: List<Seconds>,
) {
  var tracker = Tracker { last_time: none, silences: [Silence {}] }
  for time in times {
    tracker.add(Record { time, has_reading: [false] }, 1, (_, _) => panic("there's no reading"))
    expect tracker.silences[0].missed <= time + times.size
  }
}

type Slot = reading | no_value | no_record

test "the gaps hold just the slots that have no reading" (middle: List<Slot>) {
  slots = [Slot.reading] + middle + [Slot.reading]
  var records = List<(Int, Bool)>(), missed = List<Int>()
  for index, slot in slots {
    if slot != :no_record { records.push((index * 600, slot == :reading)) }
    if slot != :reading { missed.push(index) }
  }

  var listed = List<Int>()
  for gap in gaps_in(records) {
    (some(since), some(until)) = (gap.silence.since, gap.until) else panic("an open gap")
    expect gap.silence.missed == (until - since) / 600 - 1 > 0
    for index in (since - start) / 600 + 1..(until - start) / 600 { listed.push(index) }
  }

  expect listed == missed
}
