import ./side_file { Fragment }

type Small = Int where 0 <= it <= 12
type BlockSize = Int where 1 <= it <= 5

// After `kept` bytes, `removed` bytes give way to `added` ones.
data Cut { kept: Small, removed: Small, added: Small }
data Round { appended: List<u8>, cuts: List<Cut> }

// Makes those of the cuts that fit in the log, and returns their section.
fn rewrite(edit log: List<u8>, cuts: [Cut]) -> Section {
  var rewritten = List<u8>(), splices = List<Splice>(), at = 0
  for cut in cuts {
    offset = at + cut.kept
    removed = log.slice(offset, offset + cut.removed) else continue
    added = "+".repeat(cut.added)
    splices.push(Splice { offset, removed: Fragment.of(removed), added })
    rewritten.extend(concat([log[at..offset], added]))
    at = offset + cut.removed
  }

  rewritten.extend(log[at..])
  found = Extent { size: log.size, crc32: crc.crc32(0, log) }
  left = Extent { size: rewritten.size, crc32: crc.crc32(0, rewritten) }
  log = rewritten
  Section { line: 1, found, left, splices }
}

test "any appends and rewritings are undone" (rounds: List<Round>, block_size: BlockSize) {
  var log = List<u8>(), written = List<u8>(), sections = List<Section>()
  for round in rounds {
    log.extend(round.appended)
    written.extend(round.appended)
    sections.push(rewrite(edit log, round.cuts))
  }

  rewound = rewind(log + "end".bytes, sections, block_size)
  expect rewound.lost_count == 0 and rewound.parts.flatten() == written + "end".bytes
}

test "an edit loses the sections up to it, and no later one" {
  var log = copy "abcdefghijkl".bytes, sections = List<Section>()
  (edited_after, at) = (each(1..=3), each(0..9))
  for count in 1..=3 {
    sections.push(rewrite(edit log, [Cut { kept: 9 - count, removed: 2, added: 1 }]))
    if count == edited_after { log[at] = '?' }
  }

  expect rewind(log, sections, block_size: 2).lost_count == edited_after
}

test "a section that was altered isn't taken for an edit of the log" {
  var log = copy "abcdef".bytes
  var section = rewrite(edit log, [Cut { kept: 2, removed: 2, added: 1 }])
  section.splices[0] = each(
    Splice { offset: 2, removed: :text("cx"), added: "+" },
    Splice { offset: 2, removed: :text("cd"), added: "-" },
    Splice { offset: 3, removed: :text("cd"), added: "+" },
  )
  expect rewind(log, [section]) fails Damaged { line: 1 }
}

// CRC-32 comes round again after 2^32 - 1 zeros, so a real log could have had that many more.
type Extra = Int where 1 <= it <= 1 << 55 and it % 0xffff_ffff != 0

test "whatever a section removed, it's damaged once that's said to be a longer run of zeros" (
  rounds: List<Round>,
  choice: u8,
  extra: Extra,
  block_size: BlockSize,
) {
  var log = List<u8>(), sections = List<Section>()
  for round in rounds {
    log.extend(round.appended)
    sections.push(rewrite(edit log, round.cuts))
  }

  for index, section in sections {
    if section.splices.is_empty() { continue }
    var altered = copy sections, at = Int(choice) % section.splices.size
    altered[index].line = 2
    altered[index].found.size += extra
    altered[index].splices[at].removed = :zeros(section.splices[at].removed.size() + extra)
    for edit splice in altered[index].splices[at + 1..] { splice.offset += extra }
    expect rewind(log, altered, block_size) fails Damaged { line: 2 }
  }
}
