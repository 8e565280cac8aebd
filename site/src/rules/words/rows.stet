// How each reading is listed, in the table and in the copied report.
import fields
import ../entry { Standing }
import ../logbook { Run }
import ../meter { Meter }
import ../rates { Rate }
import ../survey { Survey }
import ./phrases { arrangement, by_scale, seconds }

// `flow` is zero if the reading has no rate, and `label` is its standing in words.
pub data Row {
  number: Int,
  valves: Text,
  seen: Text,
  flow: Int,
  flow_text: Text,
  standing: Standing,
  label: Text,
}

pub Row is fields.Fields

pub fn rows(survey: Survey) -> List<Row> {
  survey.entries.map(entry => Row {
    number: entry.number(),
    valves: arrangement(entry.wet, survey),
    seen: observation(entry.run),
    flow: entry.rate?.flow else 0,
    flow_text: describe_rate(entry.rate, survey.meter),
    standing: entry.standing,
    label: entry.label(),
  })
}

fn observation(run: Run) -> Text {
  if run.still_ms is some(ms) { return "Still for {seconds(ms)}{by_scale(run.scale)}" }
  if run.has_moved { return "Needle moved" }
  noun = run.scale.noun()
  marks = rates.counted_marks(run)
  struck = run.marks().count(mark => mark.is_struck)
  var parts = List<Text>()
  if not marks.is_empty() {
    of_a_turn = if run.scale == :whole_turns { "" } else { " of a turn" }
    parts.push("{marks.size.with_noun(noun, "{noun}s")}{of_a_turn} in {seconds(marks.sum())}")
  }

  if struck > 0 { parts.push("{struck.with_noun(noun, "{noun}s")} struck out") }
  if parts.is_empty() { "No whole {noun}" } else { parts.join(", ") }
}

fn describe_rate(rate: Rate?, meter: Meter) -> Text {
  known = rate else return "no rate"
  if known.flow == 0 {
    "under {meter.describe_flow(known.range.high, :ceiling)}"
  } else {
    meter.describe_flow(known.flow, :half_up)
  }
}
