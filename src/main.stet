import cli
import io
import system
import ./description { Description }
import ./repair
import ./replacement
import ./report

// Mends a measurement log that power cuts have damaged.
type Command =
  | repair(description: cli.File, log: cli.File)  // repair the log, so that the logger can append
  | gaps(description: cli.File, log: cli.File)    // list each sensor's gaps in the whole log

Command is cli.Cli

fn load(path: Path) -> Description {
  source = io.read(path) catch e { fail description.Invalid { why: "{e}" } }
  Description.parse(source)
}

fn run(command: Command) -> Text {
  match command {
    :repair(description_file, log) => {
      columns = load(description_file.path())
      survey = repair.repair(columns, "{log.setting().parent_folder()}", log.path())
        else return "there's no log yet\n"
      report.summary(survey) + report.gap_list(columns, survey)
    }
    :gaps(description_file, log) => {
      columns = load(description_file.path())
      report.gap_list(columns, repair.examine_all(columns, log.path()))
    }
  }
}

fn complain(exit_code: u8, message: Str) -> u8 {
  io.report(exit_code, "logmend: {system.unquoted_line(message)}")
}

fn main() -> u8 {
  command = cli.read<Command>("logmend") catch e { return cli.report(e) }
  output = run(command) catch e {
    return match e {
      description.Invalid(invalid) => complain(2, "the description can't be used: {invalid.why}")
      replacement.Refusal(refusal) => complain(1, refusal.message)
      io.Error(error) => complain(1, "{error}")
    }
  }

  io.with_stdout(add => add(output)) catch e { return complain(1, "the report was lost: {e}") }
  0
}
