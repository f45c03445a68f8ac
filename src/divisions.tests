import ./samples { counters, counters_json, described, forest }

test "a glued line divides at its timestamps" {
  text = "2027-01-15T08:00,12.32027-01-15T08:10,12.34,5.6,72027-01-15T08:20,12.34,5.6,7\n"
  expect divide(forest(), text, false) == :one([0, 21, 49])
}

test "a header may follow a stump, and scraps may come first" {
  expect divide(forest(), "2027-01-15T08:00,12.3time,air,soil,rain\n", false) == :one([0, 21])
  expect divide(forest(), "time,a2027-02027-01-15T08:00,1", false) == :one([12, 30])
}

test "the count of fields tells a timestamp from a large value" {
  expect divide(counters(), "1800000000,51800000600,7,8\n", false) == :one([0, 12])
}

test "without a newline to count from, the same line has two divisions" {
  expect divide(counters(), "1800000000,51800000600,7", false) == :several
  expect divide(counters(), "1800000000,51800000600,71800001200,1,2\n", false) == :several
}

test "no power cut leaves a short line with a newline, or letters in a number" {
  text = each("2027-01-15T08:00,12.34\n", "2027-01-15T08:00,1x2027-01-15T08:10,12.34,5.6,7\n", "x")
  expect divide(forest(), text, false) == :impossible
}

test "after zeros, the text may begin in the middle of a line" {
  expect divide(forest(), "4,5.6,7\n", true) == :one([8])
  expect divide(forest(), "4,5.2027-01-15T08:00,12.34,5.6,7\n", true) == :one([4])
  expect divide(forest(), "2027-01-15T08:00,12.3", true) == :one([0, 21])
  expect divide(counters(), "1800000000,7", true) == :several
  expect divide(counters(), "1800000000,7,", true) == :one([0, 13])
}

test "after zeros, a count that looks like a timestamp may run on to the end of its line" {
  expect divide(counters(), "800000000,1800000600,7\n", true) == :one([23])
  expect divide(counters(), "1800000600,7x\n", true) == :impossible

  // Here that's one way, and a stump with a header after it is another.
  numbered = described(counters_json.replace(`"time":`, `"header": ["0"], "time":`))
  expect divide(numbered, "1800000600,70\n", true) == :several
}

test "a cut number and a scrap of a header don't pass for a timestamp" {
  channels = described(
    `{"time": "unix", "interval_seconds": 60, "header": ["0,1"], "sensors": [{"name": "1", "places": 2}]}`
  )
  expect divide(channels, "1800000000,1800000060,1800000120,1.25\n", false) == :several
  expect divide(channels, "1800000060,1800000120,1.25\n", true) == :several
}

// What follows is a slow model for `counters`, which tries a power cut after every byte.

fn model_is_digits(text: Str) -> Bool { text.bytes.all(byte => '0' <= byte <= '9') }

fn model_is_record(text: Str) -> Bool {
  [time, wind, rain] = text.split(',').list() else return false
  time.size == 10
    and time[0] is '1' | '2'
    and wind != ""
    and rain != ""
    and model_is_digits(time + wind + rain)
}

fn model_is_cut_record(text: Str) -> Bool {
  if text.size <= 10 { return model_is_record("{text.pad_end(10, '0')},0,0") }
  ["0", "0,0"].any(ending => model_is_record(text + ending))
}

// Returns each list of places where records could begin.
fn model_divisions(text: Str) -> List<List<Size>> {
  var from = List.filled(text.size + 1, List<List<Size>>())
  if not text.ends_with("\n") { from[text.size] = [[text.size]] }
  for start in reverse 0..text.size {
    if text[start..].strip_suffix("\n") is some(line) and model_is_record(line) {
      from[start].push([start])
    }

    for end in start + 1..=text.size {
      if not model_is_cut_record(text[start..end]) { continue }
      first: List<Size> = if text[start..end].has(',') { [start] } else { [] }
      for rest in copy from[end] { from[start].push_unique(first + rest) }
    }
  }

  from[0]
}

table Token | text: Str {
  head      | "1800000000,"
  time      | "1800000600"
  scrap     | "18"
  digit     | "7"
  value     | "5,"
}

test "the divisions are those that the model finds" (tokens: List<Token>) {
  middle = tokens.first_items(7).map(token => token.text).join("")
  text = each("", "1800000000,") + middle + each("", "\n", "1800001200,3,4\n")
  expected = match model_divisions(text) {
    [] => Division.impossible
    [starts] => Division.one(starts)
    else => Division.several
  }

  expect divide(counters(), text, false) == expected
}
