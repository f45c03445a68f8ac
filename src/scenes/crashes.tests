// A kill, a power cut or a failing disk during a command, and the run that follows it.
import server/scenarios {
  CommandResult, check_all_or_nothing, check_concurrent, main_host, power_loss, read_file,
  run_command, write_file,
}
import ../main {
  append, damaged, data_files, dismiss_command, expect_refusal, first, fitting_command,
  gaps_command, original_bytes, original_command, pending_command, read_commands, remove_file,
  rename_file, repair_command, repair_wrongly, repaired, second, side_text, typed_command,
  with_described, with_log, with_marker, with_nan, with_repaired,
}
import ../samples { plain_sample }

test "whatever fails, no byte is lost, and the next run finishes the repair" with scenarios {
  with_repaired("{first}2027-01", () => {
    append(damaged)
    written = "{first}2027-01{damaged}"

    result = simulate(() => run_command(repair_command))
    if result.exit_code == 0 { expect read_file("data/log") == first + repaired }
    if read_file("data/log") == first + damaged {
      expect original_bytes() == written.bytes
    } else {
      expect read_file("data/log") == first + repaired
      next = "data/log.removed.mend-next"
      expect original_bytes(if read_file(next) is none { "data/log.removed" } else { next })
        == written.bytes
    }

    expect run_command(repair_command).exit_code == 0
    power_loss()
    expect read_file("data/log") == first + repaired
    expect original_bytes() == written.bytes
    expect not data_files().keys().any(name => name.contains("mend-"))
  })
}

test "whatever fails while a crash is tidied up, each fragment is kept once" with scenarios {
  with_repaired(damaged, () => {
    side = side_text()

    // This is what a crash leaves just after the log's rename, or else just before it.
    remove_file("data/log.verified")
    rename_file("data/log.removed", "data/log.removed.mend-next")

    if each(false, true) {
      write_file("data/log.mend-draft", repaired)
      write_file("data/log", damaged)
    }

    _ = simulate(() => run_command(repair_command))
    expect run_command(repair_command).exit_code == 0
    expect read_file("data/log") == repaired and read_file("data/log.removed") == side
  })
}

test "the same files come of a repair that's cut off twice" with scenarios {
  with_log(damaged, () => check_all_or_nothing(repair_command, reads: [gaps_command]))
}

test "a full disk leaves the log as it was, and no drafts" with scenarios {
  with_log(damaged, () => {
    room = each(0, repaired.size + 10)
    main_host().edit_disk(disk => disk.free_bytes = room)
    expect_refusal(repair_command, "the disk is full")
  })
}

test "the side file is read rightly during a repair, and after a crash" with scenarios {
  with_repaired("{first}oops\n", () => {
    append(with_nan)
    if each(true, false) {
      check_all_or_nothing(repair_command, reads: read_commands)
    } else {
      check_concurrent(repair_command, each(read_commands))
    }
  })
}

test "pending lists the lines of a first repair that crashed once the log was replaced"
    with scenarios {
  with_described(plain_sample, "2027-01-15 08:00,1.25,0\n2027-01-15 08:20,1.40,0\n", () => {
    write_file(
      "data/log.removed.mend-next",
      """
        \{"old_size":47,"old_crc32":1197180202,"new_size":24,"new_crc32":3540153}
        \{"line":2,"offset":24,"reason":"unreadable","removed":\{"text":"2027-01-15 08:10,nan,1\\n"},"added":""}

        """,
    )
    expect run_command(pending_command)
      == CommandResult { stdout: "1 unreadable \{\"text\":\"2027-01-15 08:10,nan,1\\n\"}\n" }
  })
}

test "a restore happens whole or not at all" with scenarios {
  with_log(first + second, () => {
    repair_wrongly()
    command = each(fitting_command, "restore forest.json data/log 2")
    check_all_or_nothing(command, input: second, reads: read_commands)
  })
}

test "a dismissal happens whole or not at all" with scenarios {
  with_repaired(first + with_nan, () => {
    check_all_or_nothing(dismiss_command, reads: read_commands)
  })
}

test "a restore finishes a repair that a crash left, unless it's refused" with scenarios {
  with_repaired(first + with_nan, () => {
    rename_file("data/log.removed", "data/log.removed.mend-next")
    expect_refusal(typed_command, "aren't all in", second)
    expect run_command(typed_command, with_marker).exit_code == 0
    expect run_command(original_command).stdout == first + with_nan
  })
}

test "a dismissal finishes a repair that a crash left, unless it's refused" with scenarios {
  with_repaired(first + with_nan, () => {
    rename_file("data/log.removed", "data/log.removed.mend-next")
    expect_refusal("dismiss data/log 2", "no line")
    expect run_command(dismiss_command).exit_code == 0
    expect run_command(repair_command).exit_code == 0
    expect run_command(pending_command).stdout == "nothing waits\n"
    expect run_command(original_command).stdout == first + with_nan
  })
}
