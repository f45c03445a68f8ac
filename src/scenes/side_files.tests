// Reading the side file, for `original` and `pending`, and refusing one that's damaged.
import server/scenarios { CommandResult, run_command, write_file }
import ../main {
  append, damaged, data_files, describe, dismiss_command, expect_refusal, first, fitting_command,
  gaps_command, later, no_gaps, original_command, pending_command, remove_file, repair_command,
  repaired, second, side_text, typed_command, with_described, with_log, with_nan, with_repaired,
}
import ../samples { Sample, counters_sample, forest_sample, plain_sample }

test "original prints what the logger wrote, before and after each repair" with scenarios {
  with_log(damaged, () => {
    var written = Text(damaged)
    for more in ["", with_nan, "2027-01-15T09:00,1.", second] {
      append(more)
      written += more
      expect run_command(original_command) == CommandResult { stdout: written }
      expect run_command(repair_command).exit_code == 0
      expect run_command(original_command) == CommandResult { stdout: written }
    }
  })
}

test "original refuses once the log was rotated or edited, even after more repairs" with scenarios {
  with_repaired(damaged, () => {
    write_file("data/log", each("", repaired.replace("1.25", "1.26")))
    expect_refusal(original_command, "rotated or edited")
    append("{later}2027")
    expect run_command(repair_command).exit_code == 0
    expect_refusal(original_command, "rotated or edited")
  })
}

test "pending lists the lines that wait, and those that fit another description" with scenarios {
  with_log(first, () => {
    expect run_command(pending_command) == CommandResult { stdout: "nothing waits\n" }
    append("{with_nan}\0\02027-01-15T08:20,1.2,3.5,0\n2027")
    _ = run_command("{repair_command} --force")
    describe("nan.json", Sample { ..forest_sample, missing: ["nan"] })
    before = data_files()
    expect run_command("pending nan.json data/log") == CommandResult {
      stdout: """
        1 unreadable \{"text":"2027-01-15T08:10,nan,3.6,1\\n"} (fits now)
        2 unreadable \{"text":"2027-01-15T08:20,1.2,3.5,0\\n"}

        """,
    }

    expect data_files() == before
  })
}

test "a line whose log was rotated, edited or removed has lost its place, and never fits"
    with scenarios {
  with_repaired(first + with_nan, () => {
    describe("forest.json", Sample { ..forest_sample, missing: ["nan"] })
    match each("", later, none) {
      some(log) => write_file("data/log", log)
      none => remove_file("data/log")
    }

    expect run_command(pending_command).stdout.ends_with("3.6,1\\n\"} (place lost)\n")
    expect run_command(fitting_command) == CommandResult { stdout: "nothing fits\n" }
    expect_refusal(typed_command, "only be dismissed", "2027-01-15T08:10,nan,3.6,1")
    expect run_command(dismiss_command) == CommandResult { stdout: "dismissed 1\n" }
    expect run_command(pending_command).stdout == "nothing waits\n"
  })
}

test "a side file of an older version is read, and only its lines before a rotation are lost"
    with scenarios {
  with_described(counters_sample, "1799999400,4,4\n", () => {
    write_file(
      "data/log.removed",
      """
        \{"old_size":33,"old_crc32":3032989484,"new_size":30,"new_crc32":4289514088}
        \{"line":2,"offset":15,"reason":"unreadable","removed":\{"hex":"ffff0a"},"added":""}
        \{"old_size":39,"old_crc32":3516010544,"new_size":15,"new_crc32":2632262140}
        \{"line":2,"offset":15,"reason":"two_divisions","removed":\{"text":"1800000000,51800000600,7"},"added":""}

        """,
    )
    expect run_command(pending_command) == CommandResult {
      stdout: """
        1 unreadable \{"hex":"ffff0a"} (place lost)
        2 two_divisions \{"text":"1800000000,51800000600,7"}

        """,
    }
  })
}

test "a side file that can't be read or understood stops neither gaps nor a repair" with scenarios {
  with_log(first, () => {
    write_file(each("data/log.removed", "data/log.removed/notes"), "checked by Ann\n")
    result = run_command(gaps_command)
    expect result.exit_code == 0 and result.stdout == no_gaps
    expect result.stderr.contains("lines may be waiting")
    expect run_command(repair_command).exit_code == 0
  })
}

test "a side file that can't be understood is refused" with scenarios {
  with_repaired("{first}{with_nan}2027", () => {
    side = side_text()
    write_file(
      "data/log.removed",
      each("checked by Ann\n{side}", Text(side[..side.size - 9]), side.replace("nan", "1.3")),
    )
    command = each(original_command, pending_command, fitting_command, dismiss_command)
    expect_refusal(command, "can't be understood")
  })
}

test "a count of zeros that was raised with its old size isn't understood" with scenarios {
  with_described(plain_sample, "2027-01-15 08:00,1.25,0\n", () => {
    write_file(
      "data/log.removed",
      """
        \{"old_size":900000000000027,"old_crc32":2652392464,"new_size":24,"new_crc32":3540153}
        \{"line":2,"offset":24,"reason":"zeros","removed":\{"zeros":900000000000003},"added":""}

        """,
    )
    command = each(original_command, pending_command, fitting_command, dismiss_command)
    expect_refusal(command, "can't be understood, at its line 1")
  })
}

const decimal_digits = ascii_set("0123456789")

// Adds `amount` to the sizes, offsets and counts that have these positions among the side file's.
fn with_raised(side: Str, positions: [Int], amount: Int) -> Text {
  var parts = List<Text>(), position = 0
  for part in side.split_text(`":`) {
    is_size = ["_size", "offset", "zeros"].any(name => (parts.last() else "").ends_with(name))
    if is_size { position += 1 }
    if is_size and positions.has(position) {
      end = part.skip(0, decimal_digits)
      parts.push("{(part[..end].to_int() else panic("not a size")) + amount}{part[end..]}")
    } else {
      parts.push(part)
    }
  }

  parts.join(`":`)
}

test "whichever sizes in a side file are raised together, it's refused and nothing crashes"
    with scenarios {
  with_repaired("{first}{with_nan}\0\0", () => {
    append("\0{later}\0\0\0")
    expect run_command(repair_command).exit_code == 0
    side = side_text()
    count = 11
    expect with_raised(side, [count], 1) != side and with_raised(side, [count + 1], 1) == side
    amount = each(1, 900_000_000_000_000)
    for one in 1..=count {
      for two in one..=count {
        for three in two..=count {
          write_file("data/log.removed", with_raised(side, [one, two, three], amount))

          // A raised new size can't be told from a log that was cut since.
          result = run_command(original_command)
          expect result.exit_code == 1 and result.stdout == ""
          expect result.stderr.contains("can't be understood") or result.stderr.contains("edited")
        }
      }
    }
  })
}
