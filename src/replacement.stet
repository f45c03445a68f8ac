// Replaces a log and adds to its side file, so that both happen or neither does.
//
// The log's draft is written first, and then the next side file. Renaming the draft over the log
// commits both. So after a crash, a next side file is to be dropped if the draft is still there,
// and put in place if it isn't.
import io
import ./side_file
import ./survey { Extent, Survey }

fn log_draft(log: Path) -> Path { "{log}.mend-draft" }

fn side(log: Path) -> Path { "{log}.removed" }

fn side_draft(log: Path) -> Path { "{log}.removed.mend-draft" }

fn next_side(log: Path) -> Path { "{log}.removed.mend-next" }

// Finishes a repair that was committed, and undoes one that wasn't.
pub fn settle(log: Path) {
  io.sync_parent(log)  // The last run may have ended between a rename and its sync.
  if io.exists(side_draft(log)) { io.remove(side_draft(log)) }
  if io.exists(log_draft(log)) {
    io.remove(next_side(log))
    io.remove(log_draft(log))
  } else if io.exists(next_side(log)) {
    io.rename(next_side(log), side(log))
  }
}

// Copies the old log with the survey's changes. Fails if that isn't what the survey expected.
fn write_log_draft(log: Path, old_log: io.File, survey: Survey) {
  var written = Extent {}, at = 0
  io.stage_with(log, at: log_draft(log), add => {
    for change in survey.changes {
      copy_range(old_log, at, change.offset, edit written, add)
      add(change.added)
      written.add(change.added)
      at = change.offset + change.removed.size()
    }

    copy_range(old_log, at, survey.found.size, edit written, add)
    if written != survey.repaired { fail old_log.error(:changed) }
  })

  io.sync_parent(log)  // A crash mustn't leave the next side file without the draft.
}

fn copy_range(
  file: io.File,
  from: Size,
  to: Size,
  edit written: Extent,
  add: fn([u8]) fails io.Error,
) {
  file.read_with(at: from, max_bytes: to - from, chunk => {
    add(chunk)
    written.add(chunk)
  })
}

// A new side file gets the log's permissions, since it holds the same data.
fn write_next_side(log: Path, survey: Survey) {
  earlier: io.File? = io.open(side(log)) catch io.Error { reason: :missing, .. } { none }
  io.stage_with(if earlier is none { log } else { side(log) }, at: side_draft(log), add => {
    var ends_with_newline = true
    if earlier is some(file) {
      file.read_with(chunk => {
        add(chunk)
        ends_with_newline = chunk.ends_with("\n")
      })
    }

    if not ends_with_newline { add("\n") }
    add(side_file.section(survey.heading(), survey.changes))
  })

  io.rename(side_draft(log), next_side(log))
}

fn commit(log: Path, old_log: io.File, survey: Survey) {
  // The log is never replaced until its new version and the removed fragments are on the disk.
  claim before rename_over_log(_) { write_log_draft returned _ and write_next_side returned _ }

  write_log_draft(log, old_log, survey)
  write_next_side(log, survey)
  rename_over_log(log)
}

fn rename_over_log(log: Path) { io.rename(log_draft(log), log) }

// `old_log` is the file that was surveyed. The caller has settled any earlier repair.
pub fn replace(log: Path, old_log: io.File, survey: Survey) {
  commit(log, old_log, survey) catch e {
    // The drafts may be what filled the disk. If they can't be removed now, the next run tries.
    settle(log) catch _ {}
    fail e
  }

  settle(log)
}
