const heading = `{"old_size":30,"old_crc32":1,"new_size":22,"new_crc32":2}`
const zeros = `{"line":1,"offset":10,"reason":"zeros","removed":{"zeros":3},"added":""}`
const oops = `{"line":1,"offset":13,"reason":"unreadable","removed":{"text":"oops\n"},"added":""}`

fn history_of(texts: [Str]) -> History {
  var history = History.new()
  for index, text in texts { history.add(index + 1, text) }
  history.check_complete()
  history
}

test "only the lines that need a person wait" {
  expect history_of([]).waiting_count() == 0
  expect history_of([heading, zeros, oops, heading, zeros, oops]).waiting_count() == 2
}

test "entries that are missing, repeated or out of order aren't understood" {
  expect history_of([zeros, oops]) fails Damaged { line: 1 }
  expect history_of([heading, zeros]) fails Damaged { line: 1 }
  expect history_of([heading, zeros, oops, oops]) fails Damaged { line: 4 }
  expect history_of([heading, oops, zeros]) fails Damaged { line: 3 }
}

test "an entry that no repair would write isn't understood" {
  entry = each(
    "checked by Ann",
    "",
    Text(oops[..40]),
    oops.replace("13", "26"),
    oops.replace("unreadable", "lost"),
    oops.replace(`"added":""`, `"added":"1"`),
    oops.replace(`"added"`, `"by":"Ann","added"`),
    oops.replace(`"text":"oops\n"`, `"hex":"oopsoopsoo"`),
  )
  expect history_of([heading, zeros, entry]) fails Damaged { line: 3 }
}

test "a line follows zeros only if its own repair removed them just before it" {
  expect history_of([heading, zeros, oops]).lines[0].follows_zeros
  expect not history_of([heading, zeros, oops.replace("13", "14")]).lines[0].follows_zeros
  apart = history_of([heading.replace("22", "27"), zeros, heading.replace("22", "25"), oops])
  expect not apart.lines[0].follows_zeros
}

test "only a line that waits can be dismissed" {
  dismissal = `{"dismissed":1}`
  expect history_of([heading, zeros, oops, dismissal]).waiting_count() == 0
  expect history_of([heading, zeros, oops, dismissal, dismissal]) fails Damaged { line: 5 }
  expect history_of([dismissal, heading, zeros, oops]) fails Damaged { line: 1 }
}
