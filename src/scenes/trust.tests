// Refusing a description that the log doesn't seem to fit, and trusting one that has fitted it.
import server/scenarios { CommandResult, read_file, run_command, write_file }
import ../loggers { Logger, TimeStyle, with_places }
import ../main {
  append, describe, expect_refusal, first, fitting_command, gaps_command, has_only_glued_lines,
  header, later, log_bytes, original_bytes, original_command, pending_command, remove_file,
  repair_command, repaired, second, with_described, with_log, with_repaired, wrong_description,
}
import ../samples { Sample, forest_sample, plain_sample, unix_sample, wrong_sample }

test "the wrong description doesn't empty the log, unless it's forced to" with scenarios {
  with_log(repaired, () => {
    if each(true, false) { _ = run_command(repair_command) }
    describe("forest.json", wrong_sample)
    expect_refusal(repair_command, wrong_description)

    expect run_command("{repair_command} --force").exit_code == 0
    expect read_file("data/log") == header and original_bytes() == repaired.bytes
  })
}

test "a forced repair lists each line that it sets aside" with scenarios {
  sample = Sample { ..plain_sample, sensors: [("air", 3), ("rain", 0)] }
  with_described(sample, "2027-01-15 08:00,1.25,0\n2027-01-15 08:10,1.35,1\n", () => {
    expect run_command("{repair_command} --force") == CommandResult {
      stdout: """
        examined 48 bytes from offset 0
        line 1: unreadable: 24 bytes set aside for a person
        line 1: unreadable: 24 bytes set aside for a person
        air: no gaps
        rain: no gaps

        """,
    }
  })
}

test "a log that the description doesn't fit isn't said to have no gaps" with scenarios {
  with_described(wrong_sample, first + later, () => {
    expect_refusal(each(gaps_command, "{repair_command} --dry-run"), wrong_description)
  })
}

test "a wrong time doesn't rewrite every timestamp" with scenarios {
  (sample, log) = each(
    (unix_sample, "1801500000000,1.25,0\n1801500600000,1.35,1\n1801501200000,1.45,2\n"),
    (plain_sample, "2027-01-15 08:00,2027-01-15 08:10,1.25,0\n".repeat(2)),
    (
      Sample { ..plain_sample, time: "hh:mm DD.MM.YYYY" },
      "08:00:00 15.01.2027,1.25,0\n09:00:00 15.01.2027,1.35,1\n",
    ),
  )
  with_described(sample, log, () => expect_refusal(repair_command, wrong_description))
}

test "a wrong time doesn't empty a log that has a zero after each line" with scenarios {
  booting = Sample { ..plain_sample, header: ["# boot"] }
  log = "# boot\n\02027-01-15 08:00,1.25,0\n\02027-01-15 08:10,1.35,1\n\0"
  with_described(Sample { ..booting, time: "YYYY-MM-DDThh:mm" }, log, () => {
    expect_refusal(repair_command, wrong_description)

    describe("forest.json", booting)
    expect run_command(repair_command) == CommandResult {
      stdout: """
        examined 58 bytes from offset 0
        line 2: zeros: 1 byte removed
        line 3: zeros: 1 byte removed
        line 4: zeros: 1 byte removed
        air: no gaps
        rain: no gaps

        """,
    }
  })
}

test "a log in UTF-16 isn't emptied" with scenarios {
  is_big_endian = each(false, true)
  log = (first + second).bytes.flat_map(byte => if is_big_endian { [0, byte] } else { [byte, 0] })
  with_log(log, () => expect_refusal(repair_command, wrong_description))
}

// How a line of readings differs from what its description says.
type Misfit = other_time(TimeStyle) | digits_before(u16) | two_times | more_places | utf16

data MisfitLine { misfit: Misfit, follows_zeros: Bool, follows_header: Bool }

type MisfitLines = List<MisfitLine> where 2 <= it.size <= 5

fn misfit_text(logger: Logger, index: Int, misfit: Misfit) -> Text {
  timestamp = logger.timestamp(index)
  values = logger.places().map(places => with_places("125", places))
  match misfit {
    :other_time(time) if time != logger.time =>
      logger.line(Logger { ..logger, time }.timestamp(index), values)
    :other_time(_) => logger.line("{timestamp}000", values)
    :digits_before(digits) => logger.line("{digits}{timestamp}", values)
    :two_times => logger.line(timestamp, [logger.timestamp(index + 1)] + values)
    :more_places => logger.line(timestamp, logger.places().map(had => with_places("125", had + 1)))
    :utf16 => logger.line(timestamp, values).char_list().map(char => "{char}\0").join("")
  }
}

test "a new description never changes a log with several lines of readings, if none fits it" (
  logger: Logger,
  misfits: MisfitLines,
) with scenarios {
  var log = ""
  for index, line in misfits {
    if line.follows_header { log += logger.header_line() }
    if line.follows_zeros { log += "\0" }
    log += misfit_text(logger, index, line.misfit)
  }

  with_described(logger.sample(), log, () => {
    for command in [repair_command, "{repair_command} --dry-run", gaps_command, fitting_command] {
      expect_refusal(command, wrong_description)
    }

    expect run_command("{repair_command} --force").exit_code == 0
    expect run_command(original_command).stdout == log
  })
}

test "one record of only markers lifts the refusal of a log whose other lines are all glued"
    with scenarios {
  glued = """
    2027-01-15 08:00,1.22027-01-15 08:10,1.25,0
    2027-01-15 08:20,1.2027-01-15 08:30,1.35,0

    """
  with_described(plain_sample, glued, () => {
    expect_refusal(repair_command, wrong_description)

    write_file("data/log", "2027-01-15 07:50,NA,NA\n{glued}")
    expect run_command(repair_command) == CommandResult {
      stdout: """
        examined 110 bytes from offset 0
        line 2: cut short: 4 bytes removed
        line 4: cut short: 3 bytes removed
        air: 2 missing before 2027-01-15T08:10:00
        air: 1 missing between 2027-01-15T08:10:00 and 2027-01-15T08:30:00
        rain: 2 missing before 2027-01-15T08:10:00
        rain: 1 missing between 2027-01-15T08:10:00 and 2027-01-15T08:30:00

        """,
    }
  })
}

test "a header doesn't vouch for the wrong description" with scenarios {
  with_described(wrong_sample, header, () => {
    expect run_command(repair_command).exit_code == 0
    append(first + later)
    expect_refusal(repair_command, wrong_description)
  })
}

type Output = header | record | no_readings | stump(size: u8) | restart
type Outputs = List<Output> where it.size <= 10

test "a description that fits none of the readings never takes one out of the log" (
  outputs: Outputs,
) with scenarios {
  with_described(wrong_sample, "", () => {
    for output in outputs + [Output.restart] {
      match output {
        :header => append(header)
        :record => append(first)
        :no_readings => append("2027-01-15T08:10,NA,NA,NA\n")
        :stump(size) => append(later[..Int(size) % 21])
        :restart => {
          // Without a record, all of it fits, and the logger has to be able to start. The exception
          // is several lines that were all glued to stumps, which look just like misfits.
          if log_bytes().contains(first) or has_only_glued_lines(log_bytes()) {
            expect_refusal(repair_command, wrong_description)
          } else {
            expect run_command(repair_command).exit_code == 0
          }
        }
      }
    }
  })
}

test "garbage doesn't stop a repair once the description has fitted the log" with scenarios {
  with_repaired(first, () => {
    append("a\nb\nc\n")
    expect run_command(repair_command).exit_code == 0
    expect read_file("data/log") == first
  })
}

test "one line can't tell, and a trusted description goes ahead whatever follows" with scenarios {
  line = "1801500000000,1.25,0\n"
  with_described(unix_sample, line, () => {
    expect run_command(repair_command).exit_code == 0
    write_file("data/log", line + line)
    for command in [gaps_command, "{repair_command} --dry-run", fitting_command, repair_command] {
      expect run_command(command).exit_code == 0
    }
  })
}

test "an edit of the description, or the checkpoint's loss, makes it new again" with scenarios {
  with_repaired(first, () => {
    append("ERR\nERR\n")
    expect run_command("{repair_command} --dry-run").exit_code == 0
    if each(true, false) {
      write_file("forest.json", "{forest_sample.source()}\n")
    } else {
      remove_file("data/log.verified")
    }

    expect_refusal(repair_command, wrong_description)
  })
}

test "a new column sets the old records aside, and they can then only be typed" with scenarios {
  with_described(plain_sample, "2027-02-01 00:00,0.75,0\n2027-02-01 00:10,0.70,2\n", () => {
    expect run_command(repair_command).exit_code == 0
    describe("wider.json", Sample {
      ..plain_sample,
      sensors: [("air", 2), ("rain", 0), ("wind", 0)],
    })

    append("2027-02-01 00:20,0.65,0,7\n")
    expect_refusal("repair wider.json data/log", wrong_description)
    append("2027-02-01 00:30,0.60,0,8\n")
    expect run_command("repair wider.json data/log").exit_code == 0

    expect run_command(pending_command).stdout.count("(fits now)") == 2
    expect_refusal(fitting_command, wrong_description)
    expect run_command("restore wider.json data/log 1", "2027-02-01 00:00,0.75,0,NA").exit_code == 0
  })
}
