// Finds where the records in a glued line begin. It counts every way that power cuts could have
// made the line, and gives an answer only if there's just one. The order of the timestamps isn't
// used, since a power cut may reset the logger's clock.
part proofs/divisions

import ./description { Description }
import ./lines
import ./stumps
import ./values

// In `one`, a stump lies between each two starts. Before the first there are only scraps, or the
// remains of a line that zeros wrote over. From the last on there's a whole line, or nothing.
pub type Division = one(starts: List<Size>) | several | impossible

// Whether a timestamp, a separator and then a start of the values lie between `from` and `to`.
pub spec fn is_stump(description: Description, text: [u8], from: Int, to: Int) -> Bool {
  values_at = from + description.time.width + 1
  0 <= from
    and values_at <= to <= text.size
    and lines.begins_record(description, text[from..])
    and stumps.read_values_before_scraps(description, 0, text[values_at..to]) is not none
}

pub spec fn ends_in_whole_line(description: Description, text: [u8], from: Int) -> Bool {
  0 <= from <= text.size and (from == text.size or lines.spells_line(description, text[from..]))
}

// The ways to divide what's left. If there's one, it goes on at the candidate numbered `next`.
type Ways = zero | one(next: Size) | several

fn Ways.plus(self, other: Ways) -> Ways {
  match (self, other) {
    (:zero, _) => other
    (_, :zero) => self
    else => :several
  }
}

fn Ways.by_way_of(self, next: Size) -> Ways {
  if self is :one(_) { :one(next) } else { self }
}

// A place where a record or a header may begin, or where the text ends with no newline.
type Candidate { at: Size, is_final: Bool, ways: Ways }

fn find_candidates(description: Description, text: [u8]) -> List<Candidate> {
  claim are_placed(description, text, result)

  var candidates = List<Candidate>()
  for at in 0..=text.size {
    rest = text[at..]
    is_final = if rest.is_empty() {
      not text.ends_with("\n")
    } else {
      lines.is_whole(description, rest)
    }

    if is_final or lines.leading_time(description, rest) is not none {
      candidates.push(Candidate { at, is_final, ways: :zero })
    }
  }

  candidates
}

// Counts the ways to end a stump whose values begin after the timestamp of the candidate numbered
// `index`, with the sensor numbered `first`.
fn ways_to_end(
  description: Description,
  text: [u8],
  candidates: [Candidate],
  index: Size,
  first: Size,
) -> Ways {
  proved require are_placed(description, text, candidates)
  proved require index < candidates.size and not candidates[index].is_final
  claim leads_on(candidates, result)
  claim if first == 0 { is_linked(description, text, candidates, index, result) }

  head_size = description.time.width + 1
  from = candidates[index].at + head_size
  var ways = Ways.zero
  for next in index + 1..candidates.size {
    candidate = candidates[next]
    if candidate.at < from { continue }

    // Each candidate has a separator, so past a record's worth there are only scraps. Those are
    // slow to read again and again, and there's no need to for a candidate that leads nowhere.
    if candidate.ways is :zero and next - index > description.sensors.size { continue }
    if stumps.read_values_before_scraps(description, first, text[from..candidate.at]) is not none {
      ways = ways.plus(candidate.ways.by_way_of(next))
    }

    // More ways can't change that, and a long line may have a great many.
    if ways is :several { break }

    // The stump can only go on if this timestamp may be part of it, or of its scraps.
    if candidate.is_final { continue }
    through_timestamp = text[from..candidate.at + head_size]
    if stumps.read_values_before_scraps(description, first, through_timestamp) is none { break }
  }

  ways
}

// Whether a stump that begins at `start` has too many separators to go on as far as `end`.
fn is_out_of_reach(description: Description, text: [u8], start: Size, end: Size) -> Bool {
  values = text.slice(start + description.time.width + 1, end) else return false
  values.split(description.separator).get(description.sensors.size) is not none
}

// After zeros, the text may begin anywhere in a line. So what looks like its first timestamp may
// also be the end of a value. Returns the sensors whose values could then come next.
fn sensors_after(description: Description, timestamp: [u8]) -> List<Size> {
  last_field = timestamp.cut_last(description.separator).1 else timestamp
  var sensors = List<Size>()
  for next in 1..description.sensors.size {
    places = description.sensors[next - 1].places
    if values.could_end_value(last_field, places, description.missing) { sensors.push(next) }
  }

  sensors
}

// Whether all of `text` could be the end of one record, though it seems to have a timestamp.
fn could_end_record(description: Description, text: [u8], first: Candidate) -> Bool {
  if first.is_final { return false }
  from = first.at + description.time.width + 1
  fields =
    (lines.without_ending(text[from..]) else return false).split(description.separator).list()
  sensors_after(description, text[first.at..from - 1]).any(next => {
    sensors = description.sensors[next..]
    sensors.size == fields.size and every index, field in fields {
      values.is_value(field, sensors[index].places, description.missing)
    }
  })
}

fn ways_to_begin_after_zeros(
  description: Description,
  text: [u8],
  candidates: [Candidate],
) -> Ways {
  proved require are_placed(description, text, candidates)
  claim leads_on(candidates, result)

  first = candidates.first() else return :zero
  var ways = first.ways.by_way_of(0)
  if first.is_final { return ways }

  // It isn't a timestamp either if its separator comes from a scrap, as of the header "1,2,3".
  head = text[first.at..first.at + description.time.width + 1]
  if stumps.earliest_cut(description, head) < head.size { return :several }

  for sensor in sensors_after(description, head[..description.time.width]) {
    ways = ways.plus(ways_to_end(description, text, candidates, 0, first: sensor))
  }

  ways
}

fn ways_to_begin(description: Description, text: [u8], candidates: [Candidate]) -> Ways {
  proved require are_placed(description, text, candidates)
  claim leads_on(candidates, result)

  var ways = Ways.zero
  for index, candidate in candidates {
    if candidate.ways is :zero { continue }

    // If more than scraps come before this candidate, they come before all the later ones too.
    if stumps.earliest_cut(description, text[..candidate.at]) > 0 { break }
    ways = ways.plus(candidate.ways.by_way_of(index))
    if ways is :several { break }
  }

  ways
}

// `text` has no zeros in it, and no newline except at its end.
pub fn divide(description: Description, text: [u8], follows_zeros: Bool) -> Division {
  claim if result is :one(starts) {
    starts.size > 0
      and ends_in_whole_line(description, text, starts[starts.size - 1])
      and every i in 1..starts.size { is_stump(description, text, starts[i - 1], starts[i]) }
  }

  var candidates = find_candidates(description, text)
  if follows_zeros and candidates.is_empty() { return :one([text.size]) }

  // To lead anywhere, a stump has to reach a candidate that does, or the scraps just before one.
  var nearest_end = text.size
  for index in reverse 0..candidates.size {
    invariant are_placed(description, text, candidates)
    invariant every i in index..candidates.size {
      is_linked(description, text, candidates, i, candidates[i].ways)
    }

    at = candidates[index].at
    candidates[index].ways = if candidates[index].is_final {
      :one(candidates.size)
    } else if is_out_of_reach(description, text, at, nearest_end) {
      :zero
    } else {
      ways_to_end(description, text, candidates, index, first: 0)
    }

    if candidates[index].ways is not :zero and at <= nearest_end {
      nearest_end = stumps.earliest_cut(description, text[..at])
    }
  }

  var ways = if follows_zeros {
    ways_to_begin_after_zeros(description, text, candidates)
  } else {
    ways_to_begin(description, text, candidates)
  }

  if follows_zeros and could_end_record(description, text, candidates[0]) {
    return if ways is :zero { :one([text.size]) } else { :several }
  }

  if ways is :zero { return :impossible }
  if ways is :several { return :several }
  var starts = List<Size>()
  while ways is :one(next) and candidates.get(next) is some(candidate) {
    invariant every i in 1..starts.size { is_stump(description, text, starts[i - 1], starts[i]) }
    invariant ways is :one(to)
      and if to < candidates.size {
        candidates[to].ways is :one(_)
          and (starts.is_empty()
            or is_stump(description, text, starts[starts.size - 1], candidates[to].at))
      } else {
        starts.size > 0 and ends_in_whole_line(description, text, starts[starts.size - 1])
      }

    starts.push(candidate.at)
    ways = candidate.ways
  }

  :one(starts)
}
