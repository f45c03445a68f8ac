// What the commands print.
import ./description { Description }
import ./survey { Survey }

pub fn gap_list(description: Description, survey: Survey) -> Text {
  var text = ""
  for index, sensor in description.sensors {
    gaps = survey.gaps_of(index)
    if gaps.is_empty() { text += "{sensor.name}: no gaps\n" }
    for gap in gaps { text += "{sensor.name}: {gap.text()}\n" }
  }

  text
}

pub fn summary(survey: Survey) -> Text {
  if survey.changes.is_empty() { return "nothing to repair\n" }
  var text = ""
  for change in survey.changes {
    action = if change.reason.needs_a_person { "set aside for a person" } else { "removed" }
    size = change.removed.size().with_noun("byte", "bytes")
    text += "line {change.line}: {change.reason.name.replace("_", " ")}: {size} {action}\n"
  }

  text
}
