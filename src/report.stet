// What the commands print.
import ./description { Description }
import ./survey { Survey }

pub fn gap_list(description: Description, survey: Survey) -> Text {
  var text = ""
  for index, sensor in description.sensors {
    gaps = survey.gaps_of(index)
    if gaps.is_empty() { text += "{sensor.name}: no gaps\n" }
    for gap in gaps { text += "{sensor.name}: {gap.text()}\n" }
  }

  text
}
