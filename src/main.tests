// Runs the real main on a simulated machine. This file has the helpers that the tests in
// src/scenes/ share, and the tests of the command line itself.
import crc
import file_details
import io
import json
import sim
import server/scenarios {
  CommandResult, check_concurrent, main_host, read_file, read_file_bytes, run_command, write_file,
}
import ./samples { Sample, forest_sample, plain_sample, wrong_sample }
import ./side_file { Change }

pub const repair_command = "repair forest.json data/log"
pub const gaps_command = "gaps forest.json data/log"
pub const pending_command = "pending forest.json data/log"
pub const fitting_command = "restore forest.json data/log --fitting"
pub const typed_command = "restore forest.json data/log 1"
pub const dismiss_command = "dismiss data/log 1"
pub const original_command = "original data/log"
pub const read_commands: List<Text> = [pending_command, original_command, gaps_command]

// Lines of the forest's log.
pub const header = "time,air,soil,rain\n"
pub const first = "2027-01-15T08:00,1.25,3.5,0\n"
pub const second = "2027-01-15T08:10,1.35,3.6,1\n"
pub const with_nan = "2027-01-15T08:10,nan,3.6,1\n"
pub const with_marker = "2027-01-15T08:10,NA,3.6,1\n"
pub const later = "2027-01-15T08:40,1.50,3.7,4\n"

// A log after some power cuts, and what a repair leaves and prints.
pub const damaged =
  "{header}{first}2027-01-15T08:10,1.35,3.{later}\0\0\02027-01-15T08:50,1.75,3.8,1"

pub const repaired = """
  {header}{first}2027-01-15T08:10,1.35,NA,NA
  {later}2027-01-15T08:50,1.75,3.8,NA

  """

pub const summary = """
  examined 129 bytes from offset 0
  line 3: cut short: 3 bytes removed
  line 5: zeros: 3 bytes removed
  line 5: cut short: 2 bytes removed

  """

pub const gap_list = """
  air: 2 missing between 2027-01-15T08:10:00 and 2027-01-15T08:40:00
  soil: 3 missing between 2027-01-15T08:00:00 and 2027-01-15T08:40:00
  rain: 3 missing between 2027-01-15T08:00:00 and 2027-01-15T08:40:00
  rain: 1 missing since 2027-01-15T08:40:00

  """

pub const wrong_description = "most lines don't fit the description"
pub const no_gaps = "air: no gaps\nsoil: no gaps\nrain: no gaps\n"

// Runs the scene with the description in forest.json, and the log in data/log.
pub fn with_described(sample: Sample, log: [u8], scene: fn()) {
  source = sample.source()
  files: [(Str, [u8])] = [("forest.json", source), ("data/log", log)]
  scenarios.run(main, autostart: false, files: files, scene)
}

pub fn with_log(log: [u8], scene: fn()) { with_described(forest_sample, log, scene) }

// Runs the scene once `log` has been repaired, even if most of it is unreadable.
pub fn with_repaired(log: [u8], scene: fn()) {
  with_log(log, () => {
    expect run_command("{repair_command} --force").exit_code == 0
    scene()
  })
}

pub fn describe(file: Str, sample: Sample) { write_file(file, sample.source()) }

// Forces a repair that sets aside each of the forest's readings.
pub fn repair_wrongly() {
  describe("wrong.json", wrong_sample)
  expect run_command("repair wrong.json data/log --force").exit_code == 0
}

// What this adds to the log survives a power cut.
pub fn append(bytes: [u8]) { write_file("data/log", concat([log_bytes(), bytes])) }

// Appends as a running logger does, to the very file that a command may have open.
pub fn append_in_place(bytes: [u8]) {
  main_host().run_function(() => file_details.append("data/log", bytes, 0o644))
}

// The log is open for writing until the result is dropped.
pub fn start_logger() -> io.File { main_host().run_function(() => io.open_to_write("data/log")) }

pub fn remove_file(path: Path) { main_host().run_function(() => io.remove(path)) }

pub fn rename_file(from: Path, to: Path) { main_host().run_function(() => io.rename(from, to)) }

pub fn log_bytes() -> List<u8> { read_file_bytes("data/log") else panic("there's no log") }

pub fn side_text() -> Text {
  read_file("data/log.removed") else panic("there's no side file")
}

// Returns each file in the log's folder, with its contents.
pub fn data_files() -> Map<Text, List<u8>> {
  var files = main_host().edit_disk(disk => disk.files)
  files.retain((name, _) => name.starts_with("data/"))
  files
}

data Heading is json.Json { old_size: Size, old_crc32: u32, new_size: Size, new_crc32: u32 }

// Undoes the side file's repairs, last first, to get all that the logger wrote. It's a model of
// `original`, so it mustn't use the program's own rewinding.
pub fn original_bytes(side_path: Str = "data/log.removed") -> List<u8> {
  var sections = List<(Heading, List<Change>)>(), log = log_bytes()
  for line in (read_file(side_path) else "").lines() {
    if json.try_decode<Heading>(line) is some(heading) {
      sections.push((heading, []))
    } else {
      sections[sections.size - 1].1.push(json.decode<Change>(line))
    }
  }

  for (heading, changes) in sections.reversed() {
    expect crc.crc32(0, log[..heading.new_size]) == heading.new_crc32
    for change in changes {
      end = change.offset + change.added.size
      expect log[change.offset..end] == change.added.bytes
      removed = change.removed.bytes() else panic("bad hex")
      log = concat([log[..change.offset], removed, log[end..]])
    }

    expect crc.crc32(0, log[..heading.old_size]) == heading.old_crc32
  }

  log
}

// Whether the log has two or more finished lines besides its headers, and each follows a stump.
pub fn has_only_glued_lines(log: [u8]) -> Bool {
  finished = log[..(log.find_last('\n') else 0)].utf8_lossy()
  others = finished.lines().filter(line => line != header.trim())
  others.size >= 2
    and others.all(line => line.ends_with(header.trim()) or line.find_last('T') != 10)
}

// The command has to exit with 1, say `why` and change nothing.
pub fn expect_refusal(command: Str, why: Str, input: [u8] = []) {
  before = data_files()
  result = run_command(command, input)
  expect result.exit_code == 1 and result.stdout == "" and result.stderr.contains(why)
  expect data_files() == before
}

// Checks that the commands can run at once, whichever of them is paused for the other.
pub fn check_either_order(one: Str, other: Str) {
  if each(true, false) { check_concurrent(one, other) } else { check_concurrent(other, one) }
}

// Runs the command, and calls `interruption` just before that one of its file operations. Its
// result is none if the command ended sooner.
pub fn interrupt_at<T>(
  operation: Int,
  command: Str,
  input: [u8],
  interruption: concurrent fn() -> T,
) -> (CommandResult, T?) {
  sim.pause_at_file_operation(operation, 1m, () => run_command(command, input), _ => interruption())
}

const past_last_operation = 160

// Like `interrupt_at`, but the test is run once for each of the command's file operations.
pub fn interrupt_anywhere<T>(
  command: Str,
  interruption: concurrent fn() -> T,
  input: [u8] = [],
) -> (CommandResult, T?) {
  operation = each(1..=past_last_operation)
  (result, outcome) = interrupt_at(operation, command, input, interruption)
  if operation == past_last_operation { expect outcome is none }  // So none was left out.
  (result, outcome)
}

test "a mistake in the command or the description exits with 2" with scenarios {
  with_log(damaged, () => {
    result = run_command(each("", "gaps forest.json", "gaps none.json data/log", "gaps data/log x"))
    expect result.exit_code == 2 and result.stdout == "" and result.stderr != ""
  })
}

test "a mistake in the list of markers exits with 2" with scenarios {
  missing: List<Text> = each(["NA", "nan", "NA"], [], ["NA", "n,a"])
  with_described(Sample { ..plain_sample, missing }, "2027-01-15 08:00,1.25,0\n", () => {
    result = run_command(repair_command)
    expect result.exit_code == 2 and result.stdout == "" and result.stderr.contains("missing")
  })
}
