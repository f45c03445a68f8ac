// What the commands print.
import ./description { Description }
import ./survey { Survey }

pub fn gap_list(description: Description, survey: Survey) -> Text {
  no_gaps = if survey.start == 0 { "no gaps" } else { "no new gaps" }
  var text = ""
  for index, sensor in description.sensors {
    gaps = survey.gaps_of(index)
    if gaps.is_empty() { text += "{sensor.name}: {no_gaps}\n" }
    for gap in gaps { text += "{sensor.name}: {gap.text()}\n" }
  }

  text
}

fn summary(survey: Survey) -> Text {
  examined = (survey.found.size - survey.start).with_noun("byte", "bytes")
  var text = "examined {examined} from offset {survey.start}\n"
  if survey.changes.is_empty() { text += "nothing to repair\n" }
  for change in survey.changes {
    action = if change.reason.needs_a_person { "set aside for a person" } else { "removed" }
    size = change.removed.size().with_noun("byte", "bytes")
    text += "line {change.line}: {change.reason.name.replace("_", " ")}: {size} {action}\n"
  }

  text
}

pub fn full(description: Description, survey: Survey) -> Text {
  summary(survey) + gap_list(description, survey)
}

pub fn waiting_count(count: Size) -> Text {
  if count == 0 { "" } else { "waiting for a person: {count}\n" }
}

pub fn restored(numbers: [Size]) -> Text {
  if numbers.is_empty() { return "nothing fits\n" }
  numbers.sorted().map(number => "restored {number}\n").join("")
}
