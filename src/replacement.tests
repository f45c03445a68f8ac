import system { FakeDisk }
import ./checkpoints { Checkpoint }
import ./samples { counters }
import ./survey { Survey }

with Fs, Disk, FileInfo, FileControl = FakeDisk.new()

test "a draft is refused if the bytes that are copied aren't those that were surveyed" {
  line = "1800000000,5,6\n"
  var survey = Survey.new(Checkpoint.at_start(counters()))
  survey.add(counters(), line)
  survey.add(counters(), "18")

  Fs.write_file("log", "{line}18")
  write_log_draft("log", io.open("log"), survey.rewrite())
  expect io.read_text("log.mend-draft") == line
  io.remove("log.mend-draft")

  Fs.write_file("log", each("1800000000,5,7\n18", "1800000000,5"))
  expect write_log_draft("log", io.open("log"), survey.rewrite()) fails io.Error {
    reason: :changed,
    ..,
  }

  expect not io.exists("log.mend-draft")
}
