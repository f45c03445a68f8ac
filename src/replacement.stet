// Replaces a log and adds to its side file, so that both happen or neither does. This is the only
// module that changes files.
//
// The log's draft is written first, and then the next side file. Renaming the draft over the log
// commits both. src/crashes.stet tells from what's left how far a run got.
part recovery

import file_details
import io
import ./crashes
import ./extents { Extent }
import ./file_names { Leftover, leftover }
import ./no_follow
import ./rewrites { Rewrite }

pub table Refusal | message: Str {
  being_written   | "another program is writing to the log, so stop it and try again"
  written_late    | "another program is writing to the log, so stop it and try again"
  not_the_owner   | "the log's owner and permissions can't be kept, so run as its owner or as root"
}

// This never opens a link's target, even for an instant. But it opens the folder to edit, so it
// can't be in src/no_follow.stet, which the commands that only read use too.
fn open_no_follow_or_fail(path: Path) -> io.File {
  file_details.with_parent(path, (folder, name) => folder.open(name))
}

// Waits for other repairs. The lock is on the folder, since one on the log would stay with the file
// that's replaced.
pub fn take_turn(folder: Path) -> io.Lock { io.lock("{folder}/") }

// A log that nobody was seen to be writing to. `stat` is from before the file was read.
pub type IdleLog { pub readonly file: io.File, stat: io.Stat }

// Refuses a log that's a link or has a writer, and returns none if there's no log.
pub fn IdleLog.open_no_follow_or_none(log: Path) -> IdleLog? {
  if io.stat_no_follow(log) is none { return none }
  file = no_follow.open_log_or_fail(log)
  stat = file.stat()
  opened = IdleLog { file, stat }
  check_undisturbed(log, opened)
  opened
}

// Linux can't always tell whether a file is open for writing, and then only a change gives it away.
fn check_undisturbed(log: Path, opened: IdleLog) {
  // It only passes if no writer was seen, and the log's name leads to the same, unchanged file.
  claim if succeeds {
    any io.is_open_for_writing(path) returned is_open { path == log and is_open != true }
  }

  claim if succeeds {
    any io.stat_no_follow(path) returned stat { path == log and stat == opened.stat }
  }

  if io.is_open_for_writing(log) == true or io.stat_no_follow(log) != opened.stat {
    fail Refusal.being_written
  }
}

// Copies the old log with its changes. Fails if that isn't what was expected.
fn write_log_draft(log: Path, old_log: io.File, rewrite: Rewrite) {
  claim if succeeds { io.stage_with returned _ and io.sync_parent returned _ }

  var written = Extent {}
  io.stage_with(log, at: leftover(log, :log_draft), add => {
    for stretch in rewrite.stretches {
      copy_range(old_log, stretch.from, stretch.to, edit written, add)
      add(stretch.added)
      written.add(stretch.added)
    }

    if written != rewrite.expected { fail old_log.error(:changed) }
  })

  io.sync_parent(log)  // A crash mustn't leave the next side file without the draft.
}

fn copy_range(
  file: io.File,
  from: Size,
  to: Size,
  edit written: Extent,
  add: fn([u8]) fails io.Error,
) {
  file.read_with(at: from, max_bytes: to - from, chunk => {
    add(chunk)
    written.add(chunk)
  })
}

// Otherwise the logger might be unable to append to the new log, or its user to repair it.
fn check_permissions_kept(draft_path: Path, old_file: io.File) {
  was = file_details.metadata_of(old_file)
  draft = file_details.metadata_of(open_no_follow_or_fail(draft_path))
  if (draft.user, draft.group, draft.mode & 0o777) != (was.user, was.group, was.mode & 0o777) {
    fail Refusal.not_the_owner
  }
}

// A new side file gets the log's permissions, since it holds the same data.
fn write_side_draft(log: Path, entries: Str) {
  claim if succeeds { io.stage_with returned _ }

  side = file_names.side(log)
  earlier: io.File? = open_no_follow_or_fail(side) catch io.Error { reason: :missing, .. } { none }
  io.stage_with(if earlier is none { log } else { side }, at: leftover(log, :side_draft), add => {
    var ends_with_newline = true
    if earlier is some(file) {
      file.read_with(chunk => {
        add(chunk)
        ends_with_newline = chunk.ends_with("\n")
      })
    }

    if not ends_with_newline { add("\n") }
    add(entries)
  })
}

fn write_next_side(log: Path, entries: Str) {
  claim if succeeds { io.stage_with returned _ and io.rename returned _ }

  write_side_draft(log, entries)
  io.rename(leftover(log, :side_draft), leftover(log, :next_side))
}

fn commit(log: Path, old_log: IdleLog, rewrite: Rewrite) {
  // The log is never replaced until its new version and the removed fragments are written, and it
  // has been checked for a writer.
  claim before rename_over_log(_) {
    write_log_draft returned _ and write_next_side returned _ and check_undisturbed returned _
  }

  // That check is of the log that was surveyed. It comes after the drafts, which may take minutes,
  // and nothing else touches a file between it and the rename.
  claim before check_undisturbed(path, opened) {
    path == log
      and opened.stat == old_log.stat
      and write_log_draft returned _
      and write_next_side returned _
  }

  claim before write_log_draft(_, _, _) { check_undisturbed never called }
  claim before check_permissions_kept(_, _) { check_undisturbed never called }
  claim before write_next_side(_, _) { check_undisturbed never called }
  claim never uses files except [
    write_log_draft,
    check_permissions_kept,
    write_next_side,
    check_undisturbed,
    rename_over_log,
  ]

  write_log_draft(log, old_log.file, rewrite)
  check_permissions_kept(leftover(log, :log_draft), old_log.file)
  write_next_side(log, rewrite.entries)
  check_undisturbed(log, old_log)
  rename_over_log(log)
}

fn rename_over_log(log: Path) { io.rename(leftover(log, :log_draft), log) }

fn rename_over_side(log: Path) { io.rename(leftover(log, :next_side), file_names.side(log)) }

// No check can rule out an append in the instant before the rename, which goes to the old file.
fn rescue_late_bytes(log: Path, old_log: IdleLog) {
  // The old file has no name now, so what's taken from it has to be made durable here.
  claim after file_details.append_in(_, _, _, _) returned _ { io.sync called }

  var late = List<u8>()
  old_log.file.read_with(at: old_log.stat.size, chunk => late.extend(chunk))
  if late.is_empty() { return }
  file_details.with_parent(log, (folder, name) => {
    file_details.append_in(folder, name, late, mode: 0o600)
  })

  io.sync(log)
  fail Refusal.written_late
}

// `old_log` is the file that was read. The caller has settled any earlier repair, and kept its
// strays. If this fails with `written_late`, the log has been replaced all the same.
pub fn replace(log: Path, old_log: IdleLog, rewrite: Rewrite) {
  {
    commit(log, old_log, rewrite)
    rescue_late_bytes(log, old_log)
  } catch e {
    // The drafts may be what filled the disk. If they can't be removed now, the next run tries.
    _ = settle(log) catch _ {}
    fail e
  }

  rename_over_side(log)
}

// Adds entries that leave the log alone. The caller has settled any earlier repair, and kept its
// strays.
pub fn add_to_side_file(log: Path, entries: Str) {
  (draft, side) = (leftover(log, :side_draft), file_names.side(log))
  {
    write_side_draft(log, entries)
    check_permissions_kept(draft, open_no_follow_or_fail(side))
    io.rename(draft, side)
  } catch e {
    _ = settle(log) catch _ {}
    fail e
  }
}

// It gets the log's owner, so that a repair by root doesn't lock out the logger's own user.
pub fn save_checkpoint(log: Path, encoded: Str) {
  draft = leftover(log, :checkpoint_draft)
  if io.exists(draft) { io.remove(draft) }  // A crash left it.
  io.stage(log, encoded, at: draft)
  io.rename(draft, file_names.checkpoint(log)) catch e {
    io.remove(draft) catch _ {}
    fail e
  }
}
