// Commands that run beside each other, or beside the logger.
import server/scenarios { check_concurrent, read_file, run_command }
import ../main {
  append, append_in_place, check_either_order, damaged, data_files, dismiss_command, expect_refusal,
  first, fitting_command, gaps_command, interrupt_anywhere, later, original_bytes, original_command,
  pending_command, read_commands, repair_command, repair_wrongly, repaired, start_logger,
  typed_command, with_log, with_marker, with_nan, with_repaired,
}

test "two commands at once act as if one ran after the other" with scenarios {
  other = each(repair_command, gaps_command)
  with_log(damaged, () => { check_either_order(repair_command, other) })
}

test "a restore takes turns with any other command" with scenarios {
  with_log(first + later, () => {
    repair_wrongly()
    append("2027")
    other = each([repair_command, fitting_command, dismiss_command] + read_commands)
    check_either_order(fitting_command, other)
  })
}

test "a dismissal takes turns with a repair and with other dismissals" with scenarios {
  with_repaired("{first}one\ntwo\n", () => {
    append("three\n")
    other = each(repair_command, dismiss_command, "dismiss data/log 2", pending_command)
    check_concurrent(dismiss_command, other)
  })
}

test "of two people who restore or dismiss one line at once, just one does" with scenarios {
  with_repaired(first + with_nan, () => {
    other = each(typed_command, dismiss_command)
    check_concurrent(typed_command, other, first_input: with_marker, second_input: with_marker)
  })
}

test "a log that's open for writing is refused, even if it needs no repair" with scenarios {
  with_log(repaired, () => {
    logger = start_logger()
    expect_refusal(repair_command, "another program is writing")
    expect logger.name == "data/log"
  })
}

test "a logger that opens the log while the drafts are written keeps its file" with scenarios {
  with_log(damaged, () => {
    (result, opened) = interrupt_anywhere(repair_command, () => {
      is_too_late =
        read_file("data/log.removed.mend-next") is not none or read_file("data/log") == repaired
      (start_logger(), is_too_late)
    })

    if opened is some((_, false)) {
      expect result.exit_code == 1 and result.stderr.contains("another program is writing")
      expect read_file("data/log") == damaged and data_files().keys() == ["data/log"]
    }
  })
}

test "a line that's appended at any point of a repair isn't lost" with scenarios {
  with_log(damaged, () => {
    (result, appended) = interrupt_anywhere(repair_command, () => append_in_place(later))
    expect result.exit_code == 0 or result.stderr.contains("another program is writing")
    expect run_command(repair_command).exit_code == 0
    expect original_bytes() == concat([damaged, if appended is none { "" } else { later }])
  })
}

test "a line that's appended at any point of a restore isn't lost" with scenarios {
  with_log(first, () => {
    repair_wrongly()
    (result, appended) = interrupt_anywhere(fitting_command, () => append_in_place(later))
    late = if appended is none { "" } else { later }
    expect result.exit_code == 0 or result.stderr.contains("another program is writing")
    expect read_file("data/log") == (if result.exit_code == 0 { first } else { "" }) + late
    expect run_command(original_command).stdout == first + late
  })
}
