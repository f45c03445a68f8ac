// The names of the files beside a log.

pub fn side(log: Path) -> Path { "{log}.removed" }

pub fn checkpoint(log: Path) -> Path { "{log}.verified" }

// The files that a run writes and then renames, so that only a crash leaves them. Strays are moved
// in this order, and the log's draft has to be last, since the next side file would look committed
// without it.
pub table Leftover | kept_ending: Str {
  checkpoint_draft | "position"
  side_draft       | "partial"
  next_side        | "entries"
  log_draft        | "draft"
}

pub fn leftover(log: Path, which: Leftover) -> Path {
  match which {
    :checkpoint_draft => "{log}.verified.mend-draft"
    :side_draft => "{log}.removed.mend-draft"
    :next_side => "{log}.removed.mend-next"
    :log_draft => "{log}.mend-draft"
  }
}

// Where a leftover is kept if it's a stray, which belongs to another log.
pub fn kept(log: Path, which: Leftover, number: Size) -> Path {
  "{log}.kept-{number}.{which.kept_ending}"
}
