// What a side file says: each time that the log was rewritten, and the lines that were set aside.
import ./extents { Extent }
import ./mending { Reason }
import ./side_file { Change, Entry, Fragment, Restoration }

// The side file can't be understood, because of its entry on this line.
pub data Damaged { line: Size }

pub Damaged is Shown {
  fn text(self) -> LogLine { "the side file can't be understood, at its line {@line}" }
}

// Lines that were set aside are numbered from 1, in the side file's order.
pub type Purpose = mends | sets_aside(number: Size) | restores(number: Size)

// At byte `offset` of the old log, `removed` gave way to `added`.
pub data Splice { offset: Size, removed: Fragment, added: Text, purpose: Purpose = :mends }

pub fn Splice.end(self) -> Int { @offset + @removed.size() }

// One rewriting, which `found` one log and `left` another. Its heading is on `line` of the side
// file, and its splices are in order.
pub data Section { line: Size, found: Extent, left: Extent, splices: List<Splice> = [] }

// Whether the splices make a log of the old size into one of the new.
fn Section.adds_up(self) -> Bool {
  growth = @splices.sum(splice => splice.added.size - splice.removed.size())
  @found.size + growth == @left.size
}

pub type State = waiting | restored | dismissed

// A line that was set aside for a person.
pub data Line { reason: Reason, removed: Fragment, follows_zeros: Bool, state: State = :waiting }

pub fn Line.bytes(self) -> List<u8> {
  @removed.bytes() else panic("a history has only fragments that read back")
}

pub type History { pub readonly sections: List<Section> = [], pub readonly lines: List<Line> = [] }

pub fn History.new() -> History { History {} }

// `text` is the side file's next line, and `line` is its number.
pub fn History.add(edit self, line: Size, text: [u8]) {
  // A line keeps its number, and once its wait has ended, it stays as it is.
  claim @lines.size >= (old @lines).size
  claim every index, was in old @lines {
    @lines[index].removed == was.removed
      and (was.state == :waiting or @lines[index].state == was.state)
  }

  // Only a line that waits can be restored or dismissed, so none is both, or restored twice.
  claim if succeeds and Entry.read(text) is some(:restoration(entry)) {
    (old self).is_waiting(entry.restored) and @lines[entry.restored - 1].state == :restored
  }

  claim if succeeds and Entry.read(text) is some(:dismissal(entry)) {
    (old self).is_waiting(entry.dismissed) and @lines[entry.dismissed - 1].state == :dismissed
  }

  is_understood = match Entry.read(text) else fail Damaged { line } {
    :heading(found, left) => {
      @sections.push(Section { line, found, left })
      true
    }
    :change(change) => @add_change(change)
    :restoration(Restoration { restored, offset, added }) => @end_wait(restored, :restored)
      and @add_splice(Splice { offset, removed: :text(""), added, purpose: :restores(restored) })
    :dismissal(dismissal) => @end_wait(dismissal.dismissed, :dismissed)
  }

  if not is_understood { fail Damaged { line } }
}

pub fn History.is_waiting(self, number: Int) -> Bool {
  1 <= number <= @lines.size and @lines[number - 1].state == :waiting
}

fn History.end_wait(edit self, number: Size, state: State) -> Bool {
  if not @is_waiting(number) { return false }
  @lines[number - 1].state = state
  true
}

fn History.add_change(edit self, change: Change) -> Bool {
  var splice = Splice { offset: change.offset, removed: change.removed, added: change.added }
  if change.reason.needs_a_person {
    if splice.added != "" { return false }
    follows_zeros = @sections.last() is some(section)
      and section.splices.last() is some(previous)
      and previous.removed is :zeros(_)
      and previous.end() == splice.offset
    @lines.push(Line { reason: change.reason, removed: change.removed, follows_zeros })
    splice.purpose = :sets_aside(@lines.size)
  }

  @add_splice(splice)
}

fn History.add_splice(edit self, take splice: Splice) -> Bool {
  edit section = @sections.last() else return false
  free_from = section.splices.last()?.end() else 0
  if splice.offset < free_from or splice.end() > section.found.size { return false }
  if splice.removed is :hex(_) and splice.removed.bytes() is none { return false }
  section.splices.push(splice)
  true
}

// Call this after the last line, to find out if entries are missing.
pub fn History.check_complete(self) {
  for section in @sections {
    if not section.adds_up() { fail Damaged { line: section.line } }
  }
}

pub fn History.waiting_count(self) -> Size { @lines.count(line => line.state == :waiting) }
