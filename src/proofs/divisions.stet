// What's known of the candidates while a line is divided.
part of divisions

spec fn are_placed(description: Description, text: [u8], candidates: [Candidate]) -> Bool {
  every candidate in candidates {
    candidate.at <= text.size
      and if candidate.is_final {
        ends_in_whole_line(description, text, candidate.at)
      } else {
        lines.begins_record(description, text[candidate.at..])
      }
  }
}

// If there's one way, it goes on at a candidate that has one way too.
spec fn leads_on(candidates: [Candidate], ways: Ways) -> Bool {
  if ways is :one(next) {
    next < candidates.size and candidates[next].ways is :one(_)
  } else {
    true
  }
}

// Whether `ways` is right for the candidate numbered `index`, if it's one way.
spec fn is_linked(
  description: Description,
  text: [u8],
  candidates: [Candidate],
  index: Int,
  ways: Ways,
) -> Bool {
  if not (0 <= index < candidates.size) { return false }
  :one(next) = ways else return true
  if candidates[index].is_final { return next == candidates.size }
  index < next
    and leads_on(candidates, ways)
    and is_stump(description, text, candidates[index].at, candidates[next].at)
}
