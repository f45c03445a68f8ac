import cli
import io
import system
import ./description { Description }
import ./examining
import ./history
import ./no_follow
import ./output
import ./repair
import ./replacement
import ./report
import ./restoring { Request }
import ./set_aside

// The log is only replaced by the function that first saves its fragments.
claim never uses replacement.rename_over_log except [replacement.commit]

// Nothing else changes a file, but for these.
claim never uses files except [
  files.read,
  replacement.take_turn,
  replacement.settle,
  replacement.keep_strays,
  replacement.commit,
  replacement.rescue_late_bytes,
  replacement.rename_over_side,
  replacement.add_to_side_file,
  replacement.save_checkpoint,
]

// Mends a measurement log that power cuts have damaged.
type Command =
  | repair(description: cli.File, log: cli.File, RepairOptions)  // make the log safe to append to
  | gaps(description: cli.File, log: cli.File)  // list each sensor's gaps in the whole log
  | pending(description: cli.File, log: cli.File)  // list the set-aside lines that still wait
  | restore(description: cli.File, log: cli.File, RestoreOptions)  // put set-aside lines back
  | dismiss(log: cli.File, number: Int)  // end a line's wait, and leave the log alone
  | original(log: cli.File)  // print the bytes that the logger wrote

data RepairOptions {
  dry_run: Bool,  // say what a repair would do, and change nothing
  force: Bool,    // go ahead even if most lines don't fit the description
}

data RestoreOptions {
  number: Int?,   // the line to put back, as the records on standard input
  fitting: Bool,  // put back every line that fits now
} where fitting == (number is none), "give either a NUMBER or --fitting"

Command is cli.Cli
RestoreOptions is cli.Cli { number as "NUMBER" }
RepairOptions is cli.Cli

fn load(path: Path) -> Description {
  source = io.read(path) catch e { fail description.Invalid { why: "{e}" } }
  Description.parse(source)
}

fn folder_of(log: cli.File) -> Path { "{log.setting().parent_folder()}" }

fn run(command: Command) {
  // A dry run, and the commands that only print, change no file.
  claim never uses files except [files.read, repair.repair, set_aside.restore, set_aside.dismiss]
  claim before set_aside.restore(_, _, _, _) { command is :restore(_, _, _) }
  claim before set_aside.dismiss(_, _, _) { command is :dismiss(_, _) }
  claim before repair.repair(_, _, _, _) {
    command is :repair(_, _, options) and not options.dry_run
  }

  match command {
    :repair(description_file, log, options) if options.dry_run => {
      columns = load(description_file.path())
      survey = repair.preview(columns, log.path(), options.force)
      output.print_or_fail("dry run: nothing was changed\n" + report.full(columns, survey))
    }
    :repair(description_file, log, options) => {
      columns = load(description_file.path())
      repair.repair(columns, folder_of(log), log.path(), options.force)
    }
    :gaps(description_file, log) => {
      columns = load(description_file.path())
      (file, waiting_count) = set_aside.open_and_count(log.path())
      survey = examining.examine(columns, log.path(), file, :whole_log, force: false)
      output.print_or_fail(report.gap_list(columns, survey) + report.waiting_count(waiting_count))
    }
    :pending(description_file, log) => {
      output.print_or_fail(set_aside.pending(load(description_file.path()), log.path()))
    }
    :restore(description_file, log, options) => {
      columns = load(description_file.path())

      // The input is read before taking a turn, so that no repair waits for a person to type.
      request: Request = if options.number is some(number) {
        :typed(number, io.read_stdin())
      } else {
        :fitting
      }

      numbers = set_aside.restore(columns, folder_of(log), log.path(), request)
      _ = output.print_or_warn(report.restored(numbers))
    }
    :dismiss(log, number) => {
      set_aside.dismiss(folder_of(log), log.path(), number)
      _ = output.print_or_warn("dismissed {number}\n")
    }
    :original(log) => {
      parts = set_aside.original(log.path())
      io.with_stdout(add => for part in parts { add(part) })
    }
  }
}

fn complain(exit_code: u8, message: Str) -> u8 {
  io.report(exit_code, "logmend: {system.unquoted_line(message)}")
}

fn main() -> u8 {
  command = cli.read<Command>("logmend") catch e { return cli.report(e) }
  run(command) catch e {
    return match e {
      description.Invalid(invalid) => complain(2, "the description can't be used: {invalid.why}")
      examining.WrongDescription(refusal) => complain(1, "{refusal}")
      no_follow.LinkedLog(refusal) => complain(1, "{refusal}")
      replacement.Refusal(refusal) => complain(1, refusal.message)
      restoring.Refusal(refusal) => complain(1, refusal.message)
      set_aside.NoOriginal(refusal) => complain(1, "{refusal}")
      history.Damaged(damaged) => complain(1, "{damaged}")
      io.Error(error) => complain(1, "{error}")
    }
  }

  0
}
