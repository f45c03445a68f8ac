import ./checkpoints { Checkpoint }
import ./description { LineEnding }
import ./samples { forest }
import ./survey { Survey }

// What a finished line says of a description.
type Verdict = fits | misfit | nothing

const record = "2027-01-15T08:00,1.25,3.5,0"

table Shape         | text: Str                      | verdict: Verdict {
  whole             | record                         | :fits
  markers           | "2027-01-15T08:00,NA,NA,NA"    | :fits
  after_zeros       | "2027\0x\0\0{record}"          | :fits
  header            | "time,air,soil,rain"           | :nothing
  blank             | ""                             | :nothing
  after_a_scrap     | "2027{record}"                 | :misfit
  after_a_stump     | "{record}{record}"             | :misfit
  glued_after_zeros | "x\02027{record}"              | :misfit
  before_zeros      | "{record}\0"                   | :misfit
  stump_and_header  | "{record}\0time,air,soil,rain" | :misfit
  garbage           | "oops"                         | :misfit
}

data Finished { shape: Shape, follows_zeros: Bool, ending: LineEnding }

type FinishedLines = List<Finished> where it.size <= 5

test "a log has only misfits just if two or more lines count, and none is a whole record" (
  finished: FinishedLines,
  unfinished: Shape,
) {
  var survey = Survey.new(Checkpoint.at_start(forest()))
  for line in finished {
    zeros = if line.follows_zeros { "\0\0" } else { "" }
    survey.add(forest(), "{zeros}{line.shape.text}{line.ending.text}")
  }

  survey.add(forest(), unfinished.text)
  verdicts = finished.map(line => line.shape.verdict)
  expect survey.evidence.has_only_misfits()
    == (verdicts.count(verdict => verdict == :misfit) >= 2 and not verdicts.has(:fits))
}
