// Words a plan for the engineers who read it.
import unicode
import ./plan { Plan }
import ./records { Tail }
import ./sampler { Finding }

pub fn text(week: Plan) -> Text {
  lines: List<Text> = [
    "Inspection plan for the interval starting {week.date}",
    "",
    "Fleet: {week.fleet.size} aircraft",
    "Required sample: {required_sample(week)}",
    "Escalation: {escalation_status(week)}",
    "",
    "Inspect {week.sample.size} aircraft:",
    schedule(week),
  ]

  lines.join("\n")
}

fn required_sample(week: Plan) -> Text {
  size = plan.required_size(week.percent, week.fleet.size)
  share = "{week.percent.text().without_trailing_zeros()}% of the fleet, rounded up"
  if week.escalation is :open(_, _) {
    "{week.fleet.size} (the whole fleet; normally {size}, which is {share})"
  } else {
    "{size} ({share})"
  }
}

fn escalation_status(week: Plan) -> Text {
  match week.escalation {
    :no_findings => "none open (no findings on record)"
    :open(finding, awaiting) =>
      "OPEN ({describe(finding)}; {awaiting.size} aircraft not yet inspected clean)"
    :closed(finding, day) => "none open ({describe(finding)}; fleet cleared on {day})"
  }
}

fn describe(finding: Finding) -> Text {
  "latest finding on {finding.date}, on {finding.tails.join(", ")}"
}

fn schedule(week: Plan) -> Text {
  most = plan.most_hours(week.fleet) else panic("a fleet is never empty")
  var rows: List<List<Text>> = [["Tail", "Hours since", "Last inspected", "Why"]]
  for tail in week.sample {
    standing = week.fleet.get(tail) else panic("a sample has only aircraft in the fleet")
    last: Text = if standing.last_inspected is some(date) { "{date}" } else { "never" }
    why = reason(week, tail, has_most: standing.hours_since == most)
    rows.push([tail, "{standing.hours_since}", last, why])
  }

  unicode.format_table(rows, [:left, :right])
}

fn reason(week: Plan, tail: Tail, has_most: Bool) -> Text {
  :open(_, awaiting) = week.escalation else {
    return if has_most {
      "most hours since inspection"
    } else {
      "next by hours, to fill the sample"
    }
  }

  progress = if awaiting.has(tail) { "not yet inspected clean" } else { "clean, but others aren't" }
  if has_most { "escalation: {progress}; most hours" } else { "escalation: {progress}" }
}
