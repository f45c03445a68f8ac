// Examines a log on disk.
import file_details
import io
import streams
import system
import ./description { Description }
import ./survey { Survey }

fn read_into(edit survey: Survey, description: Description, file: io.File) {
  var input = file.reader(), lines = streams.LineReader.new(system.no_limit)
  while lines.next(() => input.next()) catch streams.LineTooLong(_) {
    panic("lines have no limit")
  } {
    survey.add(description, lines.line_with_ending())
  }
}

pub fn examine_all(description: Description, log: Path) -> Survey {
  var survey = Survey.new(description)
  read_into(edit survey, description, file_details.open_regular_file(log))
  survey
}
