// Going on from the checkpoint, and doing without one.
import file_details
import server/scenarios { CommandResult, main_host, read_file, run_command, write_file }
import ../main {
  append, damaged, data_files, first, gap_list, log_bytes, original_bytes, repair_command, repaired,
  with_described, with_log, with_repaired,
}
import ../samples { Sample, forest_sample, plain_sample }

test "a repair starts at the verified position, and ends the gaps that were open" with scenarios {
  with_repaired(damaged, () => {
    append("2027-01-15T09:00,1.80,3.9,2\n2027")
    expect run_command(repair_command).stdout == """
      examined 32 bytes from offset 132
      line 7: scrap: 4 bytes removed
      air: no new gaps
      soil: no new gaps
      rain: 1 missing between 2027-01-15T08:40:00 and 2027-01-15T09:00:00

      """
  })
}

test "the whole log is examined if the checkpoint no longer holds" with scenarios {
  with_repaired(damaged, () => {
    (path, contents) = each(
      ("data/log", Text(first)),
      ("data/log", repaired.replace("1.25", "\0\0\0\0")),
      ("data/log.verified", "\0\0"),
      ("forest.json", Sample { ..forest_sample, interval_seconds: 60 }.source()),
    )
    write_file(path, contents)
    expect run_command(repair_command).stdout.contains(" bytes from offset 0\n")
    expect not log_bytes().has(0)
    expect run_command(repair_command).stdout.starts_with("examined 0 bytes")
  })
}

test "an older version's checkpoint keeps its position, but not its counts of repeats"
    with scenarios {
  times = ["08:00,1.25,0", "08:00,NA,0", "08:10,NA,NA", "08:10,NA,NA", "08:20,1.40,0"]
  with_log(times.map(rest => "2027-01-15 {rest}\n").join(""), () => {
    // The seal covers the description's very bytes, so both are as that version had them.
    write_file(
      "forest.json",
      """
        \{"time": "YYYY-MM-DD hh:mm", "interval_seconds": 600,
         "sensors": [\{"name": "air", "places": 2}, \{"name": "rain", "places": 0}]}
        """,
    )
    write_file(
      "data/log.verified",
      `{"checkpoint":{"extent":{"size":92,"crc32":1905955578},"line_count":4,"tracker":`
        + `{"last_time":1800000600,"silences":[{"since":1800000000,"missed":3,`
        + `"clock_went_back":false},{"since":1800000000,"missed":2,"clock_went_back":false}]}},`
        + `"seal":2518287224}`,
    )
    expect run_command(repair_command) == CommandResult {
      stdout: """
        examined 24 bytes from offset 92
        nothing to repair
        air: 1 missing between 2027-01-15T08:00:00 and 2027-01-15T08:20:00
        rain: 1 missing between 2027-01-15T08:00:00 and 2027-01-15T08:20:00

        """,
    }
  })
}

test "an older version's checkpoint leaves no gap if one of its repeats had the reading"
    with scenarios {
  times = ["08:00,1.25,0", "08:10,NA,NA", "08:10,NA,1", "08:10,NA,NA", "08:20,1.30,0"]

  // This seal was made with the very bytes that the sample has.
  with_described(plain_sample, times.map(rest => "2027-01-15 {rest}\n").join(""), () => {
    write_file(
      "data/log.verified",
      `{"checkpoint":{"extent":{"size":92,"crc32":1598663811},"line_count":4,"tracker":`
        + `{"last_time":1800000600,"silences":[{"since":1800000000,"missed":3,`
        + `"clock_went_back":false},{"since":1800000600,"missed":1,"clock_went_back":false}]}},`
        + `"seal":1301518444}`
        + "\n",
    )
    expect run_command(repair_command) == CommandResult {
      stdout: """
        examined 24 bytes from offset 92
        nothing to repair
        air: 1 missing between 2027-01-15T08:00:00 and 2027-01-15T08:20:00
        rain: no new gaps

        """,
    }
  })
}

test "a checkpoint that can't be read doesn't keep the logger from starting" with scenarios {
  with_log(damaged, () => {
    write_file("data/log.verified", "")
    main_host().run_function(() => file_details.chmod("data/log.verified", 0))
    result = run_command(repair_command)
    expect result.exit_code == 0 and result.stderr.contains("examining the whole log")
    expect read_file("data/log") == repaired
    expect run_command(repair_command).stdout.starts_with("examined 0 bytes")
  })
}

test "a folder in the checkpoint's way only costs time, and no draft is left" with scenarios {
  (log, in_the_way) =
    (each(repaired, damaged), each("data/log.verified/notes", "data/log.verified.mend-draft/notes"))
  with_log(log, () => {
    write_file(in_the_way, "mine")
    for _ in 0..2 {
      result = run_command(repair_command)
      expect result.exit_code == 0 and result.stderr.contains("the verified position wasn't saved")
      expect result.stdout.contains(" bytes from offset 0\n") and result.stdout.ends_with(gap_list)
      expect read_file("data/log") == repaired and original_bytes() == log.bytes
      expect data_files().keys().filter(name => name.contains("verified")) == [in_the_way]
    }
  })
}

test "a sound log on a full disk lets the logger start" with scenarios {
  with_log(repaired, () => {
    main_host().edit_disk(disk => disk.free_bytes = 0)
    result = run_command(repair_command)
    expect result.exit_code == 0 and result.stderr.contains("the verified position wasn't saved")
    expect read_file("data/log") == repaired and data_files().keys() == ["data/log"]
  })
}
