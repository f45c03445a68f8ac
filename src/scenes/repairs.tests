// What a repair does to the log and its side file, and what a dry run foretells.
import file_details
import server/scenarios { CommandResult, main_host, read_file, run_command, write_file }
import ../main {
  append, damaged, data_files, first, gap_list, gaps_command, header, later, log_bytes,
  original_bytes, repair_command, repaired, side_text, summary, with_described, with_log,
  with_repaired,
}
import ../samples { Sample, counters_sample, plain_sample, unix_sample }

test "a repair mends the log, keeps what it removed and lists the gaps" with scenarios {
  with_log(damaged, () => {
    expect run_command(repair_command) == CommandResult { stdout: summary + gap_list }
    expect read_file("data/log") == repaired
    expect original_bytes() == damaged.bytes
  })
}

test "a second repair changes nothing" with scenarios {
  with_repaired(damaged, () => {
    before = data_files()
    expect run_command(repair_command).stdout
      .starts_with("examined 0 bytes from offset 132\nnothing to repair\n")
    expect data_files() == before
  })
}

test "a line with two divisions is set aside, and the logger may go on" with scenarios {
  with_described(counters_sample, "1800000000,1,2\n1800000600,51800001200,7", () => {
    expect run_command(repair_command) == CommandResult {
      stdout: "examined 39 bytes from offset 0\nline 2: two divisions: 24 bytes set aside for a person\nwind: no gaps\nrain: no gaps\n",
    }

    expect read_file("data/log") == "1800000000,1,2\n"
    expect side_text().contains(`{"text":"1800000600,51800001200,7"}`)
  })
}

test "only the line with two divisions is set aside, and it leaves no gap at the log's end"
    with scenarios {
  sample = Sample { ..counters_sample, sensors: [("gusts", 0), ("rain", 0)] }
  with_described(sample, "1800000000,3,0\n1800000600,4,1\n1800001200,61800001800,2", () => {
    expect run_command(repair_command) == CommandResult {
      stdout: """
        examined 54 bytes from offset 0
        line 3: two divisions: 24 bytes set aside for a person
        gusts: no gaps
        rain: no gaps

        """,
    }
  })
}

test "a log may have its own time format, separator and line ending" with scenarios {
  sample = Sample {
    ..plain_sample,
    time: "DD.MM.YYYY hh:mm",
    separator: ";",
    line_ending: :crlf,
    header: ["time;air;rain"],
  }

  log = """
    time;air;rain
    15.01.2027 08:00;1.25;0

    15.01.2015.01.2027 08:20;1.35;1
    15.01.2027 08:30;1.45;\0\0\0\05;2
    15.01.2027 08:50;1.55;3

    """
  report = """
    examined 131 bytes from offset 0
    line 3: blank: 2 bytes removed
    line 3: scrap: 8 bytes removed
    line 4: cut short: 1 byte removed
    line 5: zeros: 4 bytes removed
    line 5: headless: 5 bytes removed
    air: 1 missing between 2027-01-15T08:00:00 and 2027-01-15T08:20:00
    air: 1 missing between 2027-01-15T08:30:00 and 2027-01-15T08:50:00
    rain: 1 missing between 2027-01-15T08:00:00 and 2027-01-15T08:20:00
    rain: 2 missing between 2027-01-15T08:20:00 and 2027-01-15T08:50:00

    """
  with_described(sample, log.replace("\n", "\r\n"), () => {
    expect run_command("{repair_command} --dry-run")
      == CommandResult { stdout: "dry run: nothing was changed\n{report}" }
    expect run_command(repair_command) == CommandResult { stdout: report }
  })
}

test "markers may be numbers or empty, and a repair writes the first" with scenarios {
  whole = "2027-01-15 08:00,41,3.5\n2027-01-15 08:10,,-9999\n2027-01-15 08:20,NA,\n"
  log = "{whole}2027-01-15 08:30,4\0\0\02027-01-15 08:40,43,2.0\n"
  sample = Sample {
    ..plain_sample,
    sensors: [("snow", 0), ("wind", 1)],
    missing: ["-9999", "", "NA"],
  }

  with_described(sample, log, () => {
    expect run_command(repair_command) == CommandResult {
      stdout: """
        examined 114 bytes from offset 0
        line 4: cut short: 2 bytes removed
        line 5: zeros: 3 bytes removed
        snow: 3 missing between 2027-01-15T08:00:00 and 2027-01-15T08:40:00
        wind: 3 missing between 2027-01-15T08:00:00 and 2027-01-15T08:40:00

        """,
    }

    expect read_file("data/log") == "{whole}2027-01-15 08:30,-9999,-9999\n2027-01-15 08:40,43,2.0\n"
    expect run_command(repair_command) == CommandResult {
      stdout: """
        examined 0 bytes from offset 122
        nothing to repair
        snow: no new gaps
        wind: no new gaps

        """,
    }
  })
}

test "a time that's a digit short borrows one from the stump before it" with scenarios {
  with_described(unix_sample, "1800000000,1.25,0\n1800000600,1.35,1946684842,1.45,2\n", () => {
    expect run_command(repair_command).exit_code == 0
    expect read_file("data/log") == "1800000000,1.25,0\n1800000600,1.35,NA\n1946684842,1.45,2\n"
  })
}

test "the logger may start if it has no log yet, but not if it has no folder" with scenarios {
  with_log("", () => {
    expect run_command("repair forest.json data/new")
      == CommandResult { stdout: "there's no log yet\n" }
    expect data_files().keys() == ["data/log"]
    expect run_command("repair forest.json unmounted/log").exit_code == 1
  })
}

test "a side file that a person left without a newline is still added to" with scenarios {
  with_log(damaged, () => {
    write_file("data/log.removed", "checked by Ann")
    _ = run_command(repair_command)
    expect side_text().starts_with("checked by Ann\n\{")
  })
}

type Write = line | part_of_line(size: u8) | zeros | noise(List<u8>) | restart

test "over many restarts, every byte that was written can be rebuilt" (writes: List<Write>)
    with scenarios {
  with_repaired(header + first, () => {
    var written = log_bytes()
    for write in writes.first_items(12) + [Write.restart] {
      bytes = match write {
        :line => copy later.bytes
        :part_of_line(size) => copy later.bytes[..Int(size) % later.size]
        :zeros => List.filled(5, u8(0))
        :noise(noise) => noise
        :restart => List<u8>()
      }

      written.extend(bytes)
      append(bytes)
      if write is :restart { expect run_command(repair_command).exit_code == 0 }
    }

    expect original_bytes() == written
  })
}

test "a dry run gives the same report, and changes nothing" with scenarios {
  with_log(damaged, () => {
    before = data_files()
    expect run_command("{repair_command} --dry-run")
      == CommandResult { stdout: "dry run: nothing was changed\n{summary}{gap_list}" }
    expect data_files() == before
  })
}

type Entry = good_line | garbage | stump | header | restart
type Entries = List<Entry> where it.size <= 6

fn waiting_line() -> Text {
  count = (read_file("data/log.removed") else "").count(`"unreadable"`)
  if count == 0 { "" } else { "waiting for a person: {count}\n" }
}

test "a dry run and gaps foretell what the repair does" (entries: Entries, is_link: Bool)
    with scenarios {
  with_log("", () => {
    for entry in entries {
      match entry {
        :good_line => append(first)
        :garbage => append("oops\n")
        :stump => append(later[..22])
        :header => append(header)
        :restart => _ = run_command(repair_command)
      }
    }

    main_host().run_function(() => file_details.make_symlink("log", at: "data/link"))
    command =
      (if is_link { "repair forest.json data/link" } else { repair_command }) + each("", " --force")
    gaps = run_command(gaps_command)
    waited = waiting_line()
    dry_run = run_command("{command} --dry-run")
    result = run_command(command)
    notice = if result.exit_code == 0 { "dry run: nothing was changed\n" } else { "" }
    expect dry_run == CommandResult { ..result, stdout: notice + result.stdout }

    if command == repair_command {
      expect gaps.exit_code == result.exit_code

      // Only the count of waiting lines may differ, since the repair may have added to them.
      gap_text = gaps.stdout.trim_suffix(waited)
      expect run_command(gaps_command)
        == CommandResult { ..gaps, stdout: gap_text + waiting_line() }
    }
  })
}
