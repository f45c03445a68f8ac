// The gaps that the commands list.
import server/scenarios { CommandResult, read_file, run_command, write_file }
import ../main {
  append, damaged, expect_refusal, first, gap_list, gaps_command, has_only_glued_lines, header,
  log_bytes, no_gaps, repair_command, with_described, with_log, with_nan, with_repaired,
  wrong_description,
}
import ../samples { Sample, plain_sample }

test "gaps lists what will be missing, and changes nothing" with scenarios {
  with_log(damaged, () => {
    expect run_command(gaps_command) == CommandResult { stdout: gap_list }
    expect read_file("data/log") == damaged

    write_file("data/log", first)
    expect run_command(gaps_command).stdout == no_gaps
  })
}

test "gaps fails if there's no log" with scenarios {
  with_log("", () => {
    expect run_command("gaps forest.json data/x")
      == CommandResult { exit_code: 1, stderr: "logmend: \"data/x\": no such file or folder\n" }
  })
}

test "gaps ends with the count of lines that wait, so that no gaps can't hide them" with scenarios {
  with_repaired("{first}{with_nan}oops\n2027", () => {
    expect run_command(gaps_command)
      == CommandResult { stdout: "{no_gaps}waiting for a person: 2\n" }
  })
}

test "a gap may be open at either end, or of unknown length if the clock went back" with scenarios {
  log = """
    2027-01-15 08:00,NA,0,NA
    2027-01-15 08:10,1.25,0,NA
    2027-01-15 07:00,1.30,1,NA
    2027-01-15 07:10,1.35,NA,NA

    """
  with_described(
    Sample { ..plain_sample, sensors: [("air", 2), ("rain", 0), ("snow", 0)] },
    log,
    () => {
      expect run_command(gaps_command) == CommandResult {
        stdout: """
          air: 1 missing before 2027-01-15T08:10:00
          air: an unknown number missing between 2027-01-15T08:10:00 and 2027-01-15T07:00:00 (the clock went back)
          rain: an unknown number missing between 2027-01-15T08:10:00 and 2027-01-15T07:00:00 (the clock went back)
          rain: 1 missing since 2027-01-15T07:00:00
          snow: an unknown number missing and none read (the clock went back)

          """,
      }
    },
  )
}

test "a record that's written again after its stump leaves no gap" with scenarios {
  log = """
    2027-01-15 08:00,1.25,0
    2027-01-15 08:10,1.32027-01-15 08:10,1.35,1
    2027-01-15 08:20,1.40,0
    2027-01-15 08:20,NA,NA
    2027-01-15 08:30,NA,2
    2027-01-15 08:30,NA,NA
    2027-01-15 08:50,1.50,NA
    2027-01-15 08:50,1.55,3

    """
  gaps = """
    air: 2 missing between 2027-01-15T08:20:00 and 2027-01-15T08:50:00
    rain: 1 missing between 2027-01-15T08:30:00 and 2027-01-15T08:50:00

    """
  with_described(plain_sample, log, () => {
    expect run_command(gaps_command) == CommandResult { stdout: gaps }
    expect run_command(repair_command).stdout.ends_with("removed\n{gaps}")
    expect read_file("data/log") == log.replace(",1.32027", ",NA,NA\n2027")
  })
}

test "nor does it if a restart comes between the two" with scenarios {
  with_described(plain_sample, "2027-01-15 08:00,1.25,0\n2027-01-15 08:10,1.3", () => {
    expect run_command(repair_command).stdout.contains("air: 1 missing since")
    append("2027-01-15 08:10,1.35,1\n")
    expect run_command(repair_command).stdout
      == "examined 24 bytes from offset 47\nnothing to repair\nair: no new gaps\nrain: no new gaps\n"
  })
}

type Event = record(has_air: Bool) | outage | cut(size: u8) | clock_reset | restart
type Events = List<Event> where it.size <= 16

// Returns the report's lines for the gaps that have ended, or else for those that are still open.
fn gap_lines(report: Str, are_open: Bool) -> List<Text> {
  report.lines()
    .filter(line => line.contains(" missing "))
    .filter(line => (line.contains(" since ") or line.contains("none read")) == are_open)
    .map(line => Text(line))
}

test "over many restarts, the reports list the same gaps as the whole log does" (events: Events)
    with scenarios {
  with_log(header, () => {
    var minute = 0, ended = List<Text>(), verified = 0
    for event in events + [Event.restart] {
      minute = if event is :clock_reset { 0 } else { minute + 10 }
      air = if event is :record(false) { "NA" } else { "1.25" }
      line = "2027-01-15T{(minute / 60).zero_pad(2)}:{(minute % 60).zero_pad(2)},{air},3.5,7\n"
      match event {
        :record(_) => append(line)
        :cut(size) => append(line[..Int(size) % line.size])
        :outage | :clock_reset => {}
        :restart => {
          is_refused = verified == 0 and has_only_glued_lines(log_bytes())
          if is_refused { expect_refusal(repair_command, wrong_description) }
          report = run_command(repair_command + if is_refused { " --force" } else { "" }).stdout
          expect report.contains(" from offset {verified}\n")
          if log_bytes().contains(",1.25") or log_bytes().contains(",3.5") {
            verified = log_bytes().size
          }

          ended.append(gap_lines(report, are_open: false))

          whole = run_command(gaps_command).stdout
          expect ended.sorted() == gap_lines(whole, are_open: false).sorted()
          expect gap_lines(report, are_open: true) == gap_lines(whole, are_open: true)
        }
      }
    }
  })
}
