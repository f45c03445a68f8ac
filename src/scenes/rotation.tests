// Rotating a log after a crash, so that the crash's files belong to another log.
import io
import server/scenarios {
  CommandResult, check_concurrent, main_host, power_loss, read_file, run_command, write_file,
}
import ../main {
  append, damaged, data_files, describe, dismiss_command, expect_refusal, first, fitting_command,
  interrupt_anywhere, later, original_command, read_commands, remove_file, rename_file,
  repair_command, repaired, typed_command, with_described, with_log, with_marker, with_nan,
  with_repaired, wrong_description,
}
import ../samples { plain_sample, unix_sample }

const new_log = "2027-02-01 00:00,0.75,0\n2027-02-01 00:10,0.70,2\n"
const restored_log = "2027-01-15 08:00,1.25,0\n2027-01-15 08:10,NA,1\n"

// The next side file of the restore that made `restored_log`.
const old_entries = """
  \{"old_size":47,"old_crc32":1197180202,"new_size":24,"new_crc32":3540153}
  \{"line":2,"offset":24,"reason":"unreadable","removed":\{"text":"2027-01-15 08:10,nan,1\\n"},"added":""}
  \{"old_size":24,"old_crc32":3540153,"new_size":46,"new_crc32":3131734382}
  \{"restored":1,"offset":24,"added":"2027-01-15 08:10,NA,1\\n"}

  """

test "a new log doesn't get the entries that a crash left of the old one" with scenarios {
  with_described(plain_sample, new_log, () => {
    write_file("data/log.removed.mend-next", old_entries)
    result = run_command(repair_command)
    expect result.exit_code == 0
    expect result.stdout
      == "examined 48 bytes from offset 0\nnothing to repair\nair: no gaps\nrain: no gaps\n"
    expect run_command(original_command) == CommandResult { stdout: new_log }
  })
}

test "the draft of a log that was rotated doesn't keep the logger from starting" with scenarios {
  with_described(plain_sample, "", () => {
    remove_file("data/log")
    write_file("data/log.mend-draft", restored_log)
    write_file("data/log.removed.mend-next", old_entries)
    result = run_command(repair_command)
    expect result.exit_code == 0 and result.stdout == "there's no log yet\n"
  })
}

test "a draft is kept if the log is gone" with scenarios {
  with_log("", () => {
    write_file("data/lost.mend-draft", repaired)
    expect run_command("repair forest.json data/lost").stderr.contains("data/lost.kept-1.draft")
    expect read_file("data/lost.kept-1.draft") == repaired
  })
}

type Crashing = first_repair | later_repair | restore | dismissal

// Cuts the power at each of the job's file operations, and then rotates the log and its side file.
fn crash_and_rotate(job: Crashing) {
  write_file("data/log", first + with_nan)
  if job != :first_repair { expect run_command(repair_command).exit_code == 0 }
  append("2027")
  command = match job {
    :first_repair | :later_repair => repair_command
    :restore => typed_command
    :dismissal => dismiss_command
  }

  _ = interrupt_anywhere(command, () => power_loss(), with_marker)
  rename_file("data/log", "old")
  if read_file("data/log.removed") is not none { rename_file("data/log.removed", "old.removed") }
}

// Returns the files in the log's folder that aren't its own.
fn kept_files() -> Map<Text, List<u8>> {
  var files = data_files()
  for name in ["data/log", "data/log.removed", "data/log.verified"] { _ = files.swap_remove(name) }
  files
}

test "whatever a crash left of a rotated log, the next log is treated as in an empty folder"
    with scenarios {
  set_time_limit(120s)
  with_log("", () => {
    crash_and_rotate(each(Crashing.all))
    main_host().run_function(() => io.make_folders("clean"))
    next_log: Text? = each(none, "{later}oops\n2027")
    if next_log is some(log) {
      for path in ["data/log", "clean/log"] { write_file(path, log) }
    }

    // A draft beside a log is from a run that changed nothing, so its files are just dropped.
    var left = kept_files()
    if left.has("data/log.mend-draft") {
      if next_log is not none { left.clear() }
    } else {
      left.retain((name, _) => name == "data/log.removed.mend-next")
    }

    var warnings = ""
    for command in read_commands + [dismiss_command, repair_command] + read_commands {
      (result, clean) = (run_command(command), run_command(command.replace("data/", "clean/")))
      expect result.exit_code == clean.exit_code and result.stdout == clean.stdout
      if command == repair_command { warnings = result.stderr }
    }

    var kept = kept_files()
    _ = kept.swap_remove("data/log.verified.mend-draft")  // This stays until a checkpoint is saved.
    expect kept.values().sorted() == left.values().sorted()
    expect kept.all((name, _) => warnings.contains(name) and not name.contains(".mend-"))
  })
}

// Leaves each file of a crash, with `text` and its own name in it, and no log.
fn leave_all_files(text: Str) {
  remove_file("data/log")
  for name in ["mend-draft", "removed.mend-draft", "removed.mend-next", "verified.mend-draft"] {
    write_file("data/log.{name}", "{text} {name}")
  }
}

test "no later crash or run overwrites or deletes the files that were kept" with scenarios {
  with_log("", () => {
    write_file("data/log.kept-2.draft", "mine")
    for round in ["one", "two"] {
      leave_all_files(round)
      expect run_command(repair_command).exit_code == 0
      write_file("data/log", damaged)
      expect run_command(repair_command).exit_code == 0
    }

    expect kept_files().map((name, bytes) => "{name}: {bytes.utf8_lossy()}").sorted() == [
      "data/log.kept-1.draft: one mend-draft",
      "data/log.kept-1.entries: one removed.mend-next",
      "data/log.kept-1.partial: one removed.mend-draft",
      "data/log.kept-1.position: one verified.mend-draft",
      "data/log.kept-2.draft: mine",
      "data/log.kept-3.draft: two mend-draft",
      "data/log.kept-3.entries: two removed.mend-next",
      "data/log.kept-3.partial: two removed.mend-draft",
      "data/log.kept-3.position: two verified.mend-draft",
    ]
  })
}

test "whatever fails while another log's files are moved, each is kept once" with scenarios {
  with_repaired(first + with_nan, () => {
    side = read_file("data/log.removed")
    leave_all_files("old")
    left = kept_files().values().sorted()
    command = each(repair_command, fitting_command, dismiss_command)
    _ = simulate(() => run_command(command))
    expect run_command(repair_command).exit_code == 0
    power_loss()
    expect kept_files().values().sorted() == left
    expect kept_files().keys().all(name => name.contains(".kept-"))
    expect read_file("data/log.removed")?.trim_suffix("\{\"dismissed\":1}\n") == side
  })
}

test "entries are another log's just if there's no side file, and the log isn't what they left"
    with scenarios {
  (log, is_what_they_left) = each(
    (Text(restored_log), true),
    ("{restored_log}{new_log}", true),
    (Text(restored_log[..24]), false),
    (restored_log.replace("1.25", "1.26"), false),
    (Text(""), false),
  )
  with_described(plain_sample, log, () => {
    entries = each("", "checked by Ann\n") + old_entries
    write_file("data/log.removed.mend-next", entries)
    has_side_file = each(false, true)
    if has_side_file { write_file("data/log.removed", "") }
    result = run_command(each(repair_command, fitting_command))
    if result.exit_code != 0 {
      expect result.stderr.contains("can't be understood") and entries != old_entries
      expect run_command(repair_command).exit_code == 0
    }

    is_its_own = has_side_file or is_what_they_left
    expect read_file(if is_its_own { "data/log.removed" } else { "data/log.kept-1.entries" })
      == entries
    expect kept_files().size == if is_its_own { 0 } else { 1 }
  })
}

test "a refusal leaves another log's entries alone, and no command that reads takes them"
    with scenarios {
  with_described(unix_sample, new_log, () => {
    write_file("data/log.removed.mend-next", old_entries)
    for command in [repair_command, fitting_command] { expect_refusal(command, wrong_description) }
    describe("forest.json", plain_sample)
    check_concurrent(repair_command, each([repair_command] + read_commands))
  })
}

test "the entries that were kept make a rotated log whole again" with scenarios {
  with_described(plain_sample, new_log, () => {
    write_file("data/old", restored_log)
    write_file("data/log.removed.mend-next", old_entries)
    _ = run_command(repair_command)
    rename_file("data/log.kept-1.entries", "data/old.removed")
    expect run_command("original data/old").stdout == restored_log.replace("NA", "nan")
    expect_refusal("restore forest.json data/old 1", "no line", "2027-01-15 08:10,NA,1")
  })
}
