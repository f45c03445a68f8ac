// Tidies up after a crash. It's a part of replacement, so that only one module changes files.
part of replacement

// Finishes a repair that was committed, and undoes one that wasn't. Returns the strays, which it
// leaves alone.
pub fn settle(log: Path) -> List<Leftover> {
  io.sync_parent(log)  // The last run may have ended between a rename and its sync.
  if crashes.has_stray_draft(log) {
    return Leftover.all.filter(each => io.exists(leftover(log, each)))
  }

  side_draft = leftover(log, :side_draft)
  if io.exists(side_draft) { io.remove(side_draft) }
  match crashes.outcome(log) {
    :finished => {}
    :uncommitted => {
      io.remove(leftover(log, :next_side))  // This is first, or it would look committed.
      io.remove(leftover(log, :log_draft))
    }
    :committed => rename_over_side(log)
    :committed_to_other => return [:next_side]
  }

  []
}

// Moves the strays to names that no run uses. A draft may even be the only copy of its log, since
// on FAT a power cut during a rename can lose the name that it was replacing.
pub fn keep_strays(log: Path, strays: [Leftover]) {
  // Nothing is overwritten or deleted.
  claim never uses files except [files.read, io.rename_new]

  if strays.is_empty() { return }
  var number = 1
  while Leftover.all.any(each => io.exists(file_names.kept(log, each, number))) { number += 1 }
  for stray in strays {
    (path, kept_path) = (leftover(log, stray), file_names.kept(log, stray, number))
    io.rename_new(path, kept_path)
    Log.line("logmend: a crash left {path} of another log, so it's kept as {kept_path}")
  }
}
