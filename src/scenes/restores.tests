// Putting set-aside lines back, and dismissing them.
import file_details
import io
import server/scenarios { CommandResult, main_host, read_file, run_command, write_file }
import ../main {
  append, data_files, describe, dismiss_command, expect_refusal, first, fitting_command,
  gaps_command, header, later, no_gaps, original_command, pending_command, repair_command,
  repair_wrongly, second, side_text, start_logger, typed_command, with_described, with_log,
  with_marker, with_nan, with_repaired, wrong_description,
}
import ../samples { Sample, forest_sample, plain_sample }

test "what a wrong description set aside goes back as the right one would have left it"
    with scenarios {
  with_log("{header}{first}2027-01-15T08:10,1.35,3.{later}oops\n", () => {
    repair_wrongly()
    append("2027-01-15T09:00,1.")
    written = run_command(original_command)
    expect run_command(fitting_command) == CommandResult { stdout: "restored 1\nrestored 2\n" }
    expect read_file("data/log")
      == "{header}{first}2027-01-15T08:10,1.35,NA,NA\n{later}2027-01-15T09:00,1."
    expect run_command(original_command) == written
    expect run_command(pending_command).stdout == "3 unreadable \{\"text\":\"oops\\n\"}\n"

    before = data_files()
    expect run_command(fitting_command) == CommandResult { stdout: "nothing fits\n" }
    expect data_files() == before
  })
}

test "lines go back in the logger's order, and are reported in their own" with scenarios {
  with_repaired(later + with_nan + first, () => {
    repair_wrongly()
    describe("forest.json", Sample { ..forest_sample, missing: ["nan"] })
    expect run_command(fitting_command).stdout == "restored 1\nrestored 2\nrestored 3\n"
    expect read_file("data/log") == later + with_nan + first
  })
}

test "a restore refuses a wrong description, a writer and a user who isn't the owner"
    with scenarios {
  with_log(first, () => {
    repair_wrongly()
    append(second)
    expect_refusal("restore wrong.json data/log --fitting", wrong_description)

    var logger: io.File? = start_logger()
    expect_refusal(fitting_command, "another program is writing")
    main_host().run_function(() => {
      _ = logger.take()
      file_details.chmod("data/log", 0o644)
      file_details.chmod("data/log.removed", 0o644)
      file_details.chmod("data", 0o777)
    })

    main_host().edit_disk(disk => disk.user = 1001)
    expect_refusal(fitting_command, "run as its owner")
  })
}

test "typed records go back in a line's stead, once" with scenarios {
  with_repaired(first + with_nan + later, () => {
    input = each(Text(with_marker), Text(with_marker.trim()), with_marker.replace("\n", "\r\n"))
    expect run_command(typed_command, input) == CommandResult { stdout: "restored 1\n" }
    expect read_file("data/log") == first + with_marker + later
    expect_refusal(typed_command, "no line", input)
    expect run_command(repair_command).stdout.contains("nothing to repair")
    expect run_command(original_command).stdout == first + with_nan + later
  })
}

test "bad records and numbers are refused" with scenarios {
  with_repaired(first + with_nan, () => {
    for input in ["", "\n", with_nan, header, with_marker + "\n"] {
      expect_refusal(typed_command, "whole records", input)
    }

    expect_refusal(typed_command, "whole records", [255])
    expect_refusal(typed_command, "aren't all in", second)
    for number in [-1, 0, 2] {
      expect_refusal("restore forest.json data/log {number}", "no line", with_marker)
    }

    for rest in ["", "1 --fitting", "one"] {
      expect run_command("restore forest.json data/log {rest}", with_marker).exit_code == 2
    }
  })
}

test "a typed restore ends the wait, even if it leaves out a good record" with scenarios {
  with_repaired(first + with_nan.trim() + later, () => {
    expect run_command(typed_command, with_marker) == CommandResult { stdout: "restored 1\n" }
    expect read_file("data/log") == first + with_marker
    expect run_command(pending_command).stdout == "nothing waits\n"
  })
}

test "a line fits once its marker is listed, and any listed one may be typed" with scenarios {
  log = """
    2027-01-15 08:00,1.25,0
    2027-01-15 08:10,nan,1
    2027-01-15 08:20,9.9E+37,NA
    2027-01-15 08:30,-12.50,NaN
    2027-01-15 08:40,nan,12027-01-15 08:50,1.40,2
    2027-01-15 09:00,ovf,3
    2027-01-15 09:10,1.50,nan

    """
  with_described(Sample { ..plain_sample, missing: ["NA", "nan", "9.9E+37"] }, log, () => {
    describe("wider.json", Sample { ..plain_sample, missing: ["NA", "nan", "9.9E+37", "ovf"] })
    expect run_command(repair_command) == CommandResult {
      stdout: """
        examined 198 bytes from offset 0
        line 4: unreadable: 28 bytes set aside for a person
        line 4: cut short: 2 bytes removed
        line 6: unreadable: 23 bytes set aside for a person
        air: 4 missing between 2027-01-15T08:00:00 and 2027-01-15T08:50:00
        air: 1 missing between 2027-01-15T08:50:00 and 2027-01-15T09:10:00
        rain: 3 missing between 2027-01-15T08:10:00 and 2027-01-15T08:50:00
        rain: 2 missing since 2027-01-15T08:50:00

        """,
    }

    expect_refusal(typed_command, "aren't all in", "2027-01-15 08:30,12.50,nan\n")
    expect run_command(typed_command, "2027-01-15 08:30,-12.50,9.9E+37\n")
      == CommandResult { stdout: "restored 1\n" }
    expect run_command(fitting_command) == CommandResult { stdout: "nothing fits\n" }
    expect run_command("pending wider.json data/log").stdout.ends_with(" (fits now)\n")
    expect run_command("restore wider.json data/log --fitting")
      == CommandResult { stdout: "restored 2\n" }
    expect run_command("gaps wider.json data/log") == CommandResult {
      stdout: """
        air: 2 missing between 2027-01-15T08:00:00 and 2027-01-15T08:30:00
        air: 1 missing between 2027-01-15T08:30:00 and 2027-01-15T08:50:00
        air: 1 missing between 2027-01-15T08:50:00 and 2027-01-15T09:10:00
        rain: 3 missing between 2027-01-15T08:10:00 and 2027-01-15T08:50:00
        rain: 1 missing since 2027-01-15T09:00:00

        """,
    }

    expect read_file("data/log") == log.replace("NaN", "9.9E+37").replace(",12027", ",NA\n2027")
    expect run_command(original_command).stdout == log
  })
}

test "a dismissal ends one line's wait, once, while the logger runs" with scenarios {
  with_repaired("{first}one\ntwo\n", () => {
    append("2027")
    logger = start_logger()
    side = side_text()
    expect run_command(dismiss_command) == CommandResult { stdout: "dismissed 1\n" }
    expect read_file("data/log.removed") == "{side}\{\"dismissed\":1}\n"
    expect read_file("data/log") == "{first}2027" and logger.stat().size == first.size + 4

    expect run_command(pending_command).stdout == "2 unreadable \{\"text\":\"two\\n\"}\n"
    expect run_command(gaps_command).stdout == "{no_gaps}waiting for a person: 1\n"
    expect run_command(original_command).stdout == "{first}one\ntwo\n2027"
    for number in [-1, 0, 1, 3] { expect_refusal("dismiss data/log {number}", "no line") }
  })
}

test "a dismissed line isn't restored, and a restored one can't be dismissed" with scenarios {
  with_log(first + second, () => {
    repair_wrongly()
    expect run_command(dismiss_command).exit_code == 0
    expect run_command(fitting_command).stdout == "restored 2\n"
    expect read_file("data/log") == second
    expect_refusal("dismiss data/log 2", "no line")
  })
}

test "the lines of an older version's side file are restored and dismissed" with scenarios {
  kept = [
    "08:00,1.25,0\n", "08:20,1.40,0\n", "08:40,1.50,0\n", "08:50,NA,NA\n", "09:00,1.60,2\n",
    "09:20,1.70,0\n", "09:30,1.75,1",
  ]
  booting = Sample { ..plain_sample, header: ["# boot"] }
  with_described(booting, kept.map(line => "2027-01-15 {line}").join(""), () => {
    write_file(
      "data/log.removed",
      """
        \{"old_size":145,"old_crc32":3302062432,"new_size":95,"new_crc32":972749512}
        \{"line":2,"offset":24,"reason":"unreadable","removed":\{"text":"2027-01-15 08:10,nan,1\\n"},"added":""}
        \{"line":3,"offset":71,"reason":"unreadable","removed":\{"text":"2027-01-15 08:30,1.45,1# boot\\n"},"added":""}
        \{"line":4,"offset":141,"reason":"cut_short","removed":\{"text":",1.5"},"added":",NA,NA\\n"}
        \{"old_size":175,"old_crc32":2020263402,"new_size":143,"new_crc32":3055692667}
        \{"line":6,"offset":119,"reason":"unreadable","removed":\{"text":"ERR card\\n"},"added":""}
        \{"line":6,"offset":128,"reason":"unreadable","removed":\{"text":"2027-01-15 09:10,ovf,3\\n"},"added":""}

        """,
    )

    expect run_command(pending_command) == CommandResult {
      stdout: """
        1 unreadable \{"text":"2027-01-15 08:10,nan,1\\n"}
        2 unreadable \{"text":"2027-01-15 08:30,1.45,1# boot\\n"} (fits now)
        3 unreadable \{"text":"ERR card\\n"}
        4 unreadable \{"text":"2027-01-15 09:10,ovf,3\\n"}

        """,
    }

    expect_refusal(typed_command, "aren't all in", "2027-01-15 08:10,1.30,1\n")
    expect run_command(typed_command, "2027-01-15 08:10,NA,1\n")
      == CommandResult { stdout: "restored 1\n" }
    expect run_command(fitting_command) == CommandResult { stdout: "restored 2\n" }
    expect run_command("dismiss data/log 3") == CommandResult { stdout: "dismissed 3\n" }
    expect run_command(gaps_command) == CommandResult {
      stdout: """
        air: 1 missing between 2027-01-15T08:00:00 and 2027-01-15T08:20:00
        air: 1 missing between 2027-01-15T08:40:00 and 2027-01-15T09:00:00
        air: 1 missing between 2027-01-15T09:00:00 and 2027-01-15T09:20:00
        rain: 1 missing between 2027-01-15T08:20:00 and 2027-01-15T08:40:00
        rain: 1 missing between 2027-01-15T08:40:00 and 2027-01-15T09:00:00
        rain: 1 missing between 2027-01-15T09:00:00 and 2027-01-15T09:20:00
        rain: 1 missing since 2027-01-15T09:20:00
        waiting for a person: 1

        """,
    }

    expect run_command(original_command) == CommandResult {
      stdout: """
        2027-01-15 08:00,1.25,0
        2027-01-15 08:10,nan,1
        2027-01-15 08:20,1.40,0
        2027-01-15 08:30,1.45,1# boot
        2027-01-15 08:40,1.50,0
        2027-01-15 08:50,1.52027-01-15 09:00,1.60,2
        ERR card
        2027-01-15 09:10,ovf,3
        2027-01-15 09:20,1.70,0
        2027-01-15 09:30,1.75,1
        """,
    }
  })
}
