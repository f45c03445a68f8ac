// What a log's lines say for and against its description.
import ./description { Description }
import ./lines { Record }
import ./mending { Reason }

pub type Evidence {
  // These two are about the finished lines as they were found, but for headers and blank ones.
  has_whole_record: Bool = false,
  misfit_count: Size = 0,  // of those that came before the first whole record

  // These two are about what mending made of the lines. Only a reading speaks for the description,
  // since a header or a record of only markers fits any count of decimal places.
  records_with_a_reading: Size = 0,
  unreadable_count: Size = 0,
}

pub fn Evidence.new() -> Evidence { Evidence {} }

// `line` is the log's next line as it was found, with its ending if it has one.
pub fn Evidence.add_found_line(edit self, description: Description, line: [u8]) {
  if @has_whole_record { return }  // One is enough, so the other lines needn't be read twice.
  text = lines.without_ending(line) else return

  // Only zeros may come before a header or a blank line, since each line of UTF-16 ends with one.
  start = text.find_where(byte => byte != 0) else return
  if lines.is_header(description, text[start..]) { return }

  // Zeros divide a line for certain, so a record that follows the last of them is whole.
  (before_zero, after_zero) = text.cut_last(0)
  if lines.read_record(description, after_zero else before_zero) is none {
    @misfit_count += 1
  } else {
    @has_whole_record = true
  }
}

pub fn Evidence.add_kept_record(edit self, record: Record) {
  if record.has_reading.has(true) { @records_with_a_reading += 1 }
}

pub fn Evidence.add_removal(edit self, reason: Reason) {
  if reason == :unreadable { @unreadable_count += 1 }
}

// Whether the description seems to be at fault, and not the log.
pub fn Evidence.doubts_description(self) -> Bool { @is_mostly_unreadable() or @has_only_misfits() }

fn Evidence.is_mostly_unreadable(self) -> Bool { @unreadable_count > @records_with_a_reading }

// A line that doesn't fit can pass for one that a power cut damaged, and then isn't unreadable. One
// such line tells nothing, but power cuts seldom damage every line.
fn Evidence.has_only_misfits(self) -> Bool { not @has_whole_record and @misfit_count >= 2 }

// Whether the description has fitted well enough to be trusted from now on.
pub fn Evidence.earns_trust(self) -> Bool { @records_with_a_reading > 0 }
