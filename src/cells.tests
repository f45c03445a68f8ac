// A model of the commands, from README.md's words. It has no offsets or checksums. Each thing that
// the logger wrote has a cell for good, which is empty while its line is set aside.

// The places that a description gives the first sensor.
pub type Places = two | three

// A `blank` record has no reading for the first sensor, and so fits either description.
pub type Kind = fits(Places) | blank | nan | stump

type Cell { timestamp: Text, kind: Kind, is_set_aside: Bool = false }

fn Cell.text(self) -> Text {
  @timestamp + match @kind {
    :fits(:two) => ",1.25,3.5,0\n"
    :fits(:three) => ",1.250,3.5,0\n"
    :blank => ",NA,NA,NA\n"
    :nan => ",nan,3.5,0\n"
    :stump => ",1.\0\0"
  }
}

// `cell` is none once the line has lost its place.
type Line { text: Text, cell: Size?, is_waiting: Bool = true }

pub type Model {
  cells: List<Cell> = [],
  lines: List<Line> = [],
  count: Size = 0,
  written: Text = "",
  was_rewritten: Bool = false,
  is_original_lost: Bool = false,
}

pub fn Model.new() -> Model {
  var model = Model {}
  _ = model.write(:blank)  // This stays, so that the checksums always show a rotation.
  model
}

// Returns what the logger appends. The times differ, and are in no order.
pub fn Model.write(edit self, kind: Kind) -> Text {
  @count += 1
  cell = Cell { timestamp: "2027-01-15T08:{(@count * 37 % 60).zero_pad(2)}", kind }
  @cells.push(cell)
  @written += cell.text()
  cell.text()
}

// The side file stays. If there's none yet, what a crashed run did belongs to the old log.
pub fn Model.rotate(edit self, has_side_file: Bool) {
  if not has_side_file {
    @lines = []
    @was_rewritten = false
  }

  for edit line in @lines { line.cell = none }
  @is_original_lost = @was_rewritten
  @cells = []
  @written = ""
  _ = @write(:blank)
}

pub fn Model.repair(edit self, places: Places) {
  for index, edit cell in @cells {
    if cell.is_set_aside or cell.kind == :blank or cell.kind == :fits(places) { continue }
    @was_rewritten = true
    if cell.kind == :stump {
      cell.kind = :blank
    } else {
      cell.is_set_aside = true
      @lines.push(Line { text: cell.text(), cell: index })
    }
  }
}

fn Model.fits(self, line: Line, places: Places) -> Bool {
  line.is_waiting and line.cell is some(cell) and @cells[cell].kind == :fits(places)
}

// The next three return what's printed, which is nothing for a refusal.
pub fn Model.restore_fitting(edit self, places: Places) -> Text {
  var printed = ""
  for index in 0..@lines.size {
    if @fits(@lines[index], places) { printed += @restore(index + 1, :fits(places)) }
  }

  if printed == "" { "nothing fits\n" } else { printed }
}

pub fn Model.restore(edit self, number: Int, kind: Kind) -> Text {
  edit line = @lines.get(number - 1) else return ""
  cell = line.cell else return ""
  if not line.is_waiting { return "" }
  line.is_waiting = false
  @cells[cell] = Cell { timestamp: @cells[cell].timestamp, kind }
  "restored {number}\n"
}

pub fn Model.dismiss(edit self, number: Int) -> Text {
  edit line = @lines.get(number - 1) else return ""
  if not replace(edit line.is_waiting, false) { return "" }
  "dismissed {number}\n"
}

// Returns a blank record with the line's timestamp, for a person to type.
pub fn Model.blank_for(self, number: Int) -> Text {
  line = @lines.get(number - 1) else return ""
  Cell { timestamp: line.text[..16], kind: :blank }.text()
}

// The log, and what `pending` prints with two places, and `original`.
pub data View { log: Text, pending: Text, original: Text }

pub fn Model.view(self) -> View {
  var pending = ""
  for index, line in @lines {
    if not line.is_waiting { continue }
    pending += "{index + 1} unreadable \{\"text\":\"{line.text.trim()}\\n\"}"
    if line.cell is none { pending += " (place lost)" }
    pending += if @fits(line, :two) { " (fits now)\n" } else { "\n" }
  }

  View {
    log: @cells.filter(cell => not cell.is_set_aside).map(cell => cell.text()).join(""),
    pending: if pending == "" { "nothing waits\n" } else { pending },
    original: if @is_original_lost { "" } else { @written },
  }
}
