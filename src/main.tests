// These tests run the real main on a simulated machine.
import crc
import file_details
import io
import json
import sim
import server/scenarios {
  CommandResult, check_concurrent, main_host, power_loss, read_file, read_file_bytes, run_command,
  write_file,
}
import ./samples { Sample, forest_sample, plain_sample, unix_sample, wrong_sample }
import ./side_file { Change, Heading }

pub const repair_command = "repair forest.json data/log"
pub const gaps_command = "gaps forest.json data/log"
pub const pending_command = "pending forest.json data/log"
pub const fitting_command = "restore forest.json data/log --fitting"
pub const typed_command = "restore forest.json data/log 1"
pub const dismiss_command = "dismiss data/log 1"
pub const original_command = "original data/log"
pub const read_commands: List<Text> = [pending_command, original_command, gaps_command]

// Lines of the forest's log.
pub const header = "time,air,soil,rain\n"
pub const first = "2027-01-15T08:00,1.25,3.5,0\n"
pub const second = "2027-01-15T08:10,1.35,3.6,1\n"
pub const with_nan = "2027-01-15T08:10,nan,3.6,1\n"
pub const with_marker = "2027-01-15T08:10,NA,3.6,1\n"
pub const later = "2027-01-15T08:40,1.50,3.7,4\n"

// A log after some power cuts, and what a repair leaves and prints.
pub const damaged =
  "{header}{first}2027-01-15T08:10,1.35,3.{later}\0\0\02027-01-15T08:50,1.75,3.8,1"

pub const repaired = """
  {header}{first}2027-01-15T08:10,1.35,NA,NA
  {later}2027-01-15T08:50,1.75,3.8,NA

  """

pub const summary = """
  examined 129 bytes from offset 0
  line 3: cut short: 3 bytes removed
  line 5: zeros: 3 bytes removed
  line 5: cut short: 2 bytes removed

  """

pub const gap_list = """
  air: 2 missing between 2027-01-15T08:10:00 and 2027-01-15T08:40:00
  soil: 3 missing between 2027-01-15T08:00:00 and 2027-01-15T08:40:00
  rain: 3 missing between 2027-01-15T08:00:00 and 2027-01-15T08:40:00
  rain: 1 missing since 2027-01-15T08:40:00

  """

pub const wrong_description = "most lines don't fit the description"
pub const no_gaps = "air: no gaps\nsoil: no gaps\nrain: no gaps\n"

// Runs the scene with the description in forest.json, and the log in data/log.
pub fn with_described(sample: Sample, log: [u8], scene: fn()) {
  source = sample.source()
  files: [(Str, [u8])] = [("forest.json", source), ("data/log", log)]
  scenarios.run(main, autostart: false, files: files, scene)
}

pub fn with_log(log: [u8], scene: fn()) { with_described(forest_sample, log, scene) }

// Runs the scene once `log` has been repaired, even if most of it is unreadable.
pub fn with_repaired(log: [u8], scene: fn()) {
  with_log(log, () => {
    expect run_command("{repair_command} --force").exit_code == 0
    scene()
  })
}

pub fn describe(file: Str, sample: Sample) { write_file(file, sample.source()) }

// Forces a repair that sets aside each of the forest's readings.
pub fn repair_wrongly() {
  describe("wrong.json", wrong_sample)
  expect run_command("repair wrong.json data/log --force").exit_code == 0
}

// What this adds to the log survives a power cut.
pub fn append(bytes: [u8]) { write_file("data/log", concat([log_bytes(), bytes])) }

// Appends as a running logger does, to the very file that a command may have open.
pub fn append_in_place(bytes: [u8]) {
  main_host().run_function(() => file_details.append("data/log", bytes, 0o644))
}

// The log is open for writing until the result is dropped.
pub fn start_logger() -> io.File { main_host().run_function(() => io.open_to_write("data/log")) }

pub fn remove_file(path: Path) { main_host().run_function(() => io.remove(path)) }

pub fn rename_file(from: Path, to: Path) { main_host().run_function(() => io.rename(from, to)) }

pub fn log_bytes() -> List<u8> { read_file_bytes("data/log") else panic("there's no log") }

pub fn side_text() -> Text {
  read_file("data/log.removed") else panic("there's no side file")
}

// Returns each file in the log's folder, with its contents.
pub fn data_files() -> Map<Text, List<u8>> {
  var files = main_host().edit_disk(disk => disk.files)
  files.retain((name, _) => name.starts_with("data/"))
  files
}

// Undoes the side file's repairs, last first, to get all that the logger wrote.
pub fn original_bytes(side_path: Str = "data/log.removed") -> List<u8> {
  var sections = List<(Heading, List<Change>)>(), log = log_bytes()
  for line in (read_file(side_path) else "").lines() {
    if json.try_decode<Heading>(line) is some(heading) {
      sections.push((heading, []))
    } else {
      sections[sections.size - 1].1.push(json.decode<Change>(line))
    }
  }

  for (heading, changes) in sections.reversed() {
    expect crc.crc32(0, log[..heading.new_size]) == heading.new_crc32
    for change in changes {
      end = change.offset + change.added.size
      expect log[change.offset..end] == change.added.bytes
      removed = change.removed.bytes() else panic("bad hex")
      log = concat([log[..change.offset], removed, log[end..]])
    }

    expect crc.crc32(0, log[..heading.old_size]) == heading.old_crc32
  }

  log
}

// The command has to exit with 1, say `why` and change nothing.
pub fn expect_refusal(command: Str, why: Str, input: [u8] = []) {
  before = data_files()
  result = run_command(command, input)
  expect result.exit_code == 1 and result.stdout == "" and result.stderr.contains(why)
  expect data_files() == before
}

pub fn check_either_order(one: Str, other: Str) {
  if each(true, false) { check_concurrent(one, other) } else { check_concurrent(other, one) }
}

// Runs the command, and calls `interruption` just before that one of its file operations. Its
// result is none if the command ended sooner.
pub fn interrupt_at<T>(
  operation: Int,
  command: Str,
  input: [u8],
  interruption: concurrent fn() -> T,
) -> (CommandResult, T?) {
  sim.pause_at_file_operation(operation, 1m, () => run_command(command, input), _ => interruption())
}

const past_last_operation = 160

// Like `interrupt_at`, but the test is run once for each of the command's file operations.
pub fn interrupt_anywhere<T>(
  command: Str,
  interruption: concurrent fn() -> T,
  input: [u8] = [],
) -> (CommandResult, T?) {
  operation = each(1..=past_last_operation)
  (result, outcome) = interrupt_at(operation, command, input, interruption)
  if operation == past_last_operation { expect outcome is none }  // So none was left out.
  (result, outcome)
}

test "a mistake in the command or the description exits with 2" with scenarios {
  with_log(damaged, () => {
    result = run_command(each("", "gaps forest.json", "gaps none.json data/log", "gaps data/log x"))
    expect result.exit_code == 2 and result.stdout == "" and result.stderr != ""
  })
}

test "a draft is kept if the log is gone" with scenarios {
  with_log("", () => {
    write_file("data/lost.mend-draft", repaired)
    expect run_command("repair forest.json data/lost").stderr.contains("data/lost.kept-1.draft")
    expect read_file("data/lost.kept-1.draft") == repaired
  })
}

// Whether the log has two or more finished lines besides its headers, and each follows a stump.
pub fn has_only_glued_lines(log: [u8]) -> Bool {
  finished = log[..(log.find_last('\n') else 0)].utf8_lossy()
  others = finished.lines().filter(line => line != header.trim())
  others.size >= 2
    and others.all(line => line.ends_with(header.trim()) or line.find_last('T') != 10)
}

// What follows is about several markers for a missing value.

test "a mistake in the list of markers exits with 2" with scenarios {
  missing: List<Text> = each(["NA", "nan", "NA"], [], ["NA", "n,a"])
  with_described(Sample { ..plain_sample, missing }, "2027-01-15 08:00,1.25,0\n", () => {
    result = run_command(repair_command)
    expect result.exit_code == 2 and result.stdout == "" and result.stderr.contains("missing")
  })
}

// What follows is about rotating a log after a crash.

const new_log = "2027-02-01 00:00,0.75,0\n2027-02-01 00:10,0.70,2\n"
const restored_log = "2027-01-15 08:00,1.25,0\n2027-01-15 08:10,NA,1\n"

// The next side file of the restore that made `restored_log`.
const old_entries = """
  \{"old_size":47,"old_crc32":1197180202,"new_size":24,"new_crc32":3540153}
  \{"line":2,"offset":24,"reason":"unreadable","removed":\{"text":"2027-01-15 08:10,nan,1\\n"},"added":""}
  \{"old_size":24,"old_crc32":3540153,"new_size":46,"new_crc32":3131734382}
  \{"restored":1,"offset":24,"added":"2027-01-15 08:10,NA,1\\n"}

  """

test "a new log doesn't get the entries that a crash left of the old one" with scenarios {
  with_described(plain_sample, new_log, () => {
    write_file("data/log.removed.mend-next", old_entries)
    result = run_command(repair_command)
    expect result.exit_code == 0
    expect result.stdout
      == "examined 48 bytes from offset 0\nnothing to repair\nair: no gaps\nrain: no gaps\n"
    expect run_command(original_command) == CommandResult { stdout: new_log }
  })
}

test "the draft of a log that was rotated doesn't keep the logger from starting" with scenarios {
  with_described(plain_sample, "", () => {
    remove_file("data/log")
    write_file("data/log.mend-draft", restored_log)
    write_file("data/log.removed.mend-next", old_entries)
    result = run_command(repair_command)
    expect result.exit_code == 0 and result.stdout == "there's no log yet\n"
  })
}

type Crashing = first_repair | later_repair | restore | dismissal

// Cuts the power at each of the job's file operations, and then rotates the log and its side file.
fn crash_and_rotate(job: Crashing) {
  write_file("data/log", first + with_nan)
  if job != :first_repair { expect run_command(repair_command).exit_code == 0 }
  append("2027")
  command = match job {
    :first_repair | :later_repair => repair_command
    :restore => typed_command
    :dismissal => dismiss_command
  }

  _ = interrupt_anywhere(command, () => power_loss(), with_marker)
  rename_file("data/log", "old")
  if read_file("data/log.removed") is not none { rename_file("data/log.removed", "old.removed") }
}

// Returns the files in the log's folder that aren't its own.
fn kept_files() -> Map<Text, List<u8>> {
  var files = data_files()
  for name in ["data/log", "data/log.removed", "data/log.verified"] { _ = files.swap_remove(name) }
  files
}

test "whatever a crash left of a rotated log, the next log is treated as in an empty folder"
    with scenarios {
  set_time_limit(120s)
  with_log("", () => {
    crash_and_rotate(each(Crashing.all))
    main_host().run_function(() => io.make_folders("clean"))
    next_log: Text? = each(none, "{later}oops\n2027")
    if next_log is some(log) {
      for path in ["data/log", "clean/log"] { write_file(path, log) }
    }

    // A draft beside a log is from a run that changed nothing, so its files are just dropped.
    var left = kept_files()
    if left.has("data/log.mend-draft") {
      if next_log is not none { left.clear() }
    } else {
      left.retain((name, _) => name == "data/log.removed.mend-next")
    }

    var warnings = ""
    for command in read_commands + [dismiss_command, repair_command] + read_commands {
      (result, clean) = (run_command(command), run_command(command.replace("data/", "clean/")))
      expect result.exit_code == clean.exit_code and result.stdout == clean.stdout
      if command == repair_command { warnings = result.stderr }
    }

    var kept = kept_files()
    _ = kept.swap_remove("data/log.verified.mend-draft")  // This stays until a checkpoint is saved.
    expect kept.values().sorted() == left.values().sorted()
    expect kept.all((name, _) => warnings.contains(name) and not name.contains(".mend-"))
  })
}

// Leaves each file of a crash, with `text` and its own name in it, and no log.
fn leave_all_files(text: Str) {
  remove_file("data/log")
  for name in ["mend-draft", "removed.mend-draft", "removed.mend-next", "verified.mend-draft"] {
    write_file("data/log.{name}", "{text} {name}")
  }
}

test "no later crash or run overwrites or deletes the files that were kept" with scenarios {
  with_log("", () => {
    write_file("data/log.kept-2.draft", "mine")
    for round in ["one", "two"] {
      leave_all_files(round)
      expect run_command(repair_command).exit_code == 0
      write_file("data/log", damaged)
      expect run_command(repair_command).exit_code == 0
    }

    expect kept_files().map((name, bytes) => "{name}: {bytes.utf8_lossy()}").sorted() == [
      "data/log.kept-1.draft: one mend-draft",
      "data/log.kept-1.entries: one removed.mend-next",
      "data/log.kept-1.partial: one removed.mend-draft",
      "data/log.kept-1.position: one verified.mend-draft",
      "data/log.kept-2.draft: mine",
      "data/log.kept-3.draft: two mend-draft",
      "data/log.kept-3.entries: two removed.mend-next",
      "data/log.kept-3.partial: two removed.mend-draft",
      "data/log.kept-3.position: two verified.mend-draft",
    ]
  })
}

test "whatever fails while another log's files are moved, each is kept once" with scenarios {
  with_repaired(first + with_nan, () => {
    side = read_file("data/log.removed")
    leave_all_files("old")
    left = kept_files().values().sorted()
    command = each(repair_command, fitting_command, dismiss_command)
    _ = simulate(() => run_command(command))
    expect run_command(repair_command).exit_code == 0
    power_loss()
    expect kept_files().values().sorted() == left
    expect kept_files().keys().all(name => name.contains(".kept-"))
    expect read_file("data/log.removed")?.trim_suffix("\{\"dismissed\":1}\n") == side
  })
}

test "entries are another log's just if there's no side file, and the log isn't what they left"
    with scenarios {
  (log, is_what_they_left) = each(
    (Text(restored_log), true),
    ("{restored_log}{new_log}", true),
    (Text(restored_log[..24]), false),
    (restored_log.replace("1.25", "1.26"), false),
    (Text(""), false),
  )
  with_described(plain_sample, log, () => {
    entries = each("", "checked by Ann\n") + old_entries
    write_file("data/log.removed.mend-next", entries)
    has_side_file = each(false, true)
    if has_side_file { write_file("data/log.removed", "") }
    result = run_command(each(repair_command, fitting_command))
    if result.exit_code != 0 {
      expect result.stderr.contains("can't be understood") and entries != old_entries
      expect run_command(repair_command).exit_code == 0
    }

    is_its_own = has_side_file or is_what_they_left
    expect read_file(if is_its_own { "data/log.removed" } else { "data/log.kept-1.entries" })
      == entries
    expect kept_files().size == if is_its_own { 0 } else { 1 }
  })
}

test "a refusal leaves another log's entries alone, and no command that reads takes them"
    with scenarios {
  with_described(unix_sample, new_log, () => {
    write_file("data/log.removed.mend-next", old_entries)
    for command in [repair_command, fitting_command] { expect_refusal(command, wrong_description) }
    describe("forest.json", plain_sample)
    check_concurrent(repair_command, each([repair_command] + read_commands))
  })
}

test "the entries that were kept make a rotated log whole again" with scenarios {
  with_described(plain_sample, new_log, () => {
    write_file("data/old", restored_log)
    write_file("data/log.removed.mend-next", old_entries)
    _ = run_command(repair_command)
    rename_file("data/log.kept-1.entries", "data/old.removed")
    expect run_command("original data/old").stdout == restored_log.replace("NA", "nan")
    expect_refusal("restore forest.json data/old 1", "no line", "2027-01-15 08:10,NA,1")
  })
}
