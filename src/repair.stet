// Repairs a log on disk, or says what a repair would do.
import io
import ./description { Description }
import ./examining
import ./no_follow
import ./output
import ./replacement { IdleLog }
import ./report
import ./survey { Survey }

pub fn preview(description: Description, log: Path, force: Bool) -> Survey {
  examining.examine(description, log, no_follow.open_log_or_fail(log), :unverified, force)
}

// Repairs the log and prints the report. `folder` is the one that holds the log.
pub fn repair(description: Description, folder: Path, log: Path, force: Bool) {
  // The verified position never moves past gaps that nobody has been told of.
  claim before replacement.save_checkpoint(_, _) { io.write_stdout returned _ }

  // Once the log is mended, nothing keeps the logger from starting.
  claim if replacement.replace returned _ { succeeds }

  // Another log's files are out of the way before any is written that could take their names.
  claim before replacement.replace(_, _, _) { replacement.keep_strays returned _ }

  _turn = replacement.take_turn(folder)
  strays = replacement.settle(log)
  opened = IdleLog.open_no_follow_or_none(log) else {
    replacement.keep_strays(log, strays)
    _ = output.print_or_warn("there's no log yet\n")
    return
  }

  survey = examining.examine(description, log, opened.file, :unverified, force)
  replacement.keep_strays(log, strays)  // Only now, so that a refusal leaves them alone.
  if not survey.changes.is_empty() { replacement.replace(log, opened, survey.rewrite()) }
  is_reported = output.print_or_warn(report.full(description, survey))
  if is_reported and survey.is_worth_a_checkpoint() {
    // The log is sound by now, so the logger may start with or without a checkpoint.
    replacement.save_checkpoint(log, survey.repaired.encode(description)) catch e {
      Log.line("logmend: the verified position wasn't saved: {e}")
    }
  }
}
