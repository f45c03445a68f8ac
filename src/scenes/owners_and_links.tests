// Users who don't own the files, and symbolic links in their place.
import file_details
import io
import server/scenarios { main_host, read_file, write_file }
import ../main {
  damaged, data_files, dismiss_command, expect_refusal, first, fitting_command, interrupt_anywhere,
  later, original_command, pending_command, repair_command, with_log, with_nan, with_repaired,
}

test "a user who would take over the log is refused" with scenarios {
  with_log(damaged, () => {
    main_host().run_function(() => {
      file_details.chown("data/log", 1000, 1000)
      file_details.chmod("data", 0o777)
    })

    main_host().edit_disk(disk => disk.user = 1001)
    expect_refusal(repair_command, "run as its owner")
  })
}

test "a user who would take over the side file can't dismiss a line" with scenarios {
  with_repaired(first + with_nan, () => {
    main_host().run_function(() => {
      file_details.chmod("data/log", 0o644)
      file_details.chmod("data/log.removed", 0o644)
      file_details.chmod("data", 0o777)
    })

    main_host().edit_disk(disk => disk.user = 1001)
    expect_refusal(dismiss_command, "run as its owner")
  })
}

test "a link in place of the side file is refused" with scenarios {
  with_log(damaged, () => {
    write_file("private/notes", "secret\n")
    main_host().run_function(() => {
      file_details.make_symlink("../private/notes", at: "data/log.removed")
    })

    expect_refusal(repair_command, "symbolic link")
  })
}

test "a link isn't taken for a log that has no side file, and nor is a mistyped name"
    with scenarios {
  with_repaired(first + with_nan, () => {
    main_host().run_function(() => file_details.make_symlink("log", at: "data/link"))
    command = each(original_command, pending_command, fitting_command, dismiss_command)
    expect_refusal(command.replace("data/log", "data/link"), "symbolic link")
    expect_refusal(command.replace("data/log", "data/lgo"), "no such file")
  })
}

test "no link that's planted during a repair has another file copied or changed" with scenarios {
  name = each(
    "log",
    "log.mend-draft",
    "log.removed",
    "log.removed.mend-draft",
    "log.removed.mend-next",
    "log.verified",
    "log.verified.mend-draft",
  )
  with_log(damaged, () => {
    write_file("private/notes", "secret\n")
    main_host().run_function(() => file_details.make_hard_link("data/log", at: "old"))
    _ = interrupt_anywhere(repair_command, () => main_host().run_function(() => {
      // Bytes that come late to the old log are added to whatever has its name.
      if name == "log" { file_details.append("old", later, 0o644) }
      io.remove("data/{name}")
      file_details.make_symlink("../private/notes", at: "data/{name}")
    }))

    expect read_file("private/notes") == "secret\n"
    expect not data_files().any((_, contents) => contents.contains("secret"))
  })
}
