// Words a plan for the engineers who read it.
import unicode
import ./plan { Plan, required_size }
import ./progress { Progress, Tally, Visit }
import ./records { Tail }
import ./sampler { Finding, Standing }
import ./standings

pub fn text(plan: Plan) -> Text {
  claim result.ends_with(
    "\n{end_of_summary(plan)}\nInspect {plan.sample.size} aircraft:\n{sample_table(plan)}"
  )

  lines: List<Text> = [
    "Inspection plan for the interval starting {plan.date}",
    "",
    summary(plan),
    end_of_summary(plan),
    "Inspect {plan.sample.size} aircraft:",
    sample_table(plan),
  ]

  lines.join("\n")
}

// The lines that both kinds of plan have below their title.
fn summary(plan: Plan) -> Text {
  lines: List<Text> = [
    "Fleet: {plan.fleet.size} aircraft",
    "Required sample: {required_sample(plan)}",
    "Escalation: {escalation_status(plan)}",
  ]

  lines.join("\n")
}

fn required_sample(plan: Plan) -> Text {
  size = required_size(plan.percent, plan.fleet.size)
  share = "{plan.percent.text().without_trailing_zeros()}% of the fleet, rounded up"
  if plan.escalation is :open(_, _) {
    "{plan.fleet.size} (the whole fleet; normally {size}, which is {share})"
  } else {
    "{size} ({share})"
  }
}

fn escalation_status(plan: Plan) -> Text {
  match plan.escalation {
    :no_findings => "none open (no findings on record)"
    :open(finding, awaiting) =>
      "OPEN ({describe(finding)}; {awaiting.size} aircraft not yet inspected clean)"
    :closed(finding, day) => "none open ({describe(finding)}; fleet cleared on {day})"
  }
}

fn describe(finding: Finding) -> Text {
  "latest finding on {finding.date}, on {finding.tails.join(", ")}"
}

// The line of aircraft that are away, if there are any, and then a blank line.
fn end_of_summary(plan: Plan) -> Text {
  claim if plan.away.is_empty() {
    result == ""
  } else {
    result == "Away: {away_tails(plan).join(", ")}\n"
  }

  if plan.away.is_empty() { "" } else { "Away: {away_tails(plan).join(", ")}\n" }
}

fn away_tails(plan: Plan) -> List<Tail> {
  claim result.is_sorted() and result.all_distinct(tail => tail)
  claim every tail: Tail { result.has(tail) == plan.away.has(tail) }

  plan.away.keys().sorted()
}

fn sample_table(plan: Plan) -> Text {
  claim result == unicode.format_table(sample_rows(plan), [:left, :right])

  unicode.format_table(sample_rows(plan), [:left, :right])
}

// Below its heading, the table is the sample, in order.
fn sample_rows(plan: Plan) -> List<List<Text>> {
  claim result.size == plan.sample.size + 1
  claim every at, tail in plan.sample { is_row_of(plan, tail, result[at + 1]) }

  // No aircraft is printed twice.
  claim result[1..].all_distinct(row => row.first())

  with_most = standings.tied_for_most(plan.fleet, standing => standing.hours_since.units)
  var rows: List<List<Text>> = [["Tail", "Hours since", "Last inspected", "Why"]]
  for at, tail in plan.sample {
    invariant rows.size == at + 1
      and every i in 0..at { is_row_of(plan, plan.sample[i], rows[i + 1]) }

    standing = standing_of(plan, tail)
    why = reason(plan, tail, has_most: with_most.has(tail))
    rows.push([tail, "{standing.hours_since}", last_inspected(standing), why])
  }

  rows
}

fn standing_of(plan: Plan, tail: Tail) -> Standing {
  plan.fleet.get(tail) else panic("a sample has only aircraft in the fleet")
}

fn last_inspected(standing: Standing) -> Text {
  if standing.last_inspected is some(date) { "{date}" } else { "never" }
}

spec fn is_row_of(plan: Plan, tail: Tail, row: [Text]) -> Bool {
  standing = plan.fleet.get(tail) else return false
  has_most = every _, other in plan.fleet { other.hours_since <= standing.hours_since }
  row.size == 4
    and row[0] == tail
    and row[1] == "{standing.hours_since}"
    and (if standing.last_inspected is some(date) { row[2] == "{date}" } else { row[2] == "never" })
    and is_true_reason(plan, tail, has_most, row[3])
}

// A reason mentions the most hours, an escalation or a wait for this aircraft just if that's so.
spec fn is_true_reason(plan: Plan, tail: Tail, has_most: Bool, why: Text) -> Bool {
  is_awaited = plan.escalation is :open(_, awaiting) and awaiting.has(tail)
  (why.starts_with("most hours") or why.ends_with("most hours")) == has_most
    and why.starts_with("escalation") == (plan.escalation is :open(_, _))
    and why.starts_with("escalation: not yet inspected clean") == is_awaited
}

fn reason(plan: Plan, tail: Tail, has_most: Bool) -> Text {
  claim is_true_reason(plan, tail, has_most, result)

  :open(_, awaiting) = plan.escalation else {
    return if has_most {
      "most hours since inspection"
    } else {
      "next by hours, to fill the sample"
    }
  }

  status = if awaiting.has(tail) { "not yet inspected clean" } else { "clean, but others aren't" }
  why: Text = if has_most { "escalation: {status}; most hours" } else { "escalation: {status}" }
  prove why["escalation: ".size] == status[0]  // This letter tells the two kinds apart.
  why
}

pub fn interval_text(progress: Progress) -> Text {
  claim result.ends_with(
    "\n{end_of_summary(progress.basis)}\n{done_section(progress)}\n{visits_section(progress)}"
  )

  (plan, interval) = (progress.basis, progress.interval)
  lines: List<Text> = [
    "Inspection plan on {plan.date} for the interval {interval.first} to {interval.last}",
    "",
    summary(plan),
    "Previous interval: {previous_status(progress.previous)}",
    end_of_summary(plan),
    done_section(progress),
    visits_section(progress),
  ]

  lines.join("\n")
}

fn previous_status(tally: Tally) -> Text {
  warning = if tally.inspected < tally.required { ", SHORT" } else { "" }
  "{tally.inspected} inspected (normal sample {tally.required}){warning}"
}

fn done_section(progress: Progress) -> Text {
  claim progress.done.is_empty()
    or result.ends_with(unicode.format_table(done_rows(progress), [:left]))

  title = "Done in this interval: {progress.done.size} aircraft\n"
  if progress.done.is_empty() { return title }
  title + unicode.format_table(done_rows(progress), [:left])
}

fn done_rows(progress: Progress) -> List<List<Text>> {
  claim result.size == progress.done.size + 1
  claim every at, tail in progress.done { result[at + 1].first() == tail }

  var rows: List<List<Text>> = [["Tail", "Last inspected"]]
  for tail in progress.done {
    rows.push([tail, last_inspected(standing_of(progress.basis, tail))])
  }

  rows
}

fn visits_section(progress: Progress) -> Text {
  claim progress.to_inspect.is_empty()
    or result.ends_with(unicode.format_table(visit_rows(progress), [:left, :right]))

  if progress.to_inspect.is_empty() { return "Nothing left to inspect in this interval.\n" }
  title = "Inspect {progress.to_inspect.size} aircraft:\n"
  title + unicode.format_table(visit_rows(progress), [:left, :right])
}

fn visit_rows(progress: Progress) -> List<List<Text>> {
  claim result.size == progress.to_inspect.size + 1
  claim every at, visit in progress.to_inspect {
    shows_visit(progress.basis, visit, result[at + 1])
  }

  var rows: List<List<Text>> = [["Tail", "Hours since", "Last inspected", "Due", "Why"]]
  for visit in progress.to_inspect { rows.push(visit_row(progress.basis, visit)) }
  rows
}

spec fn shows_visit(plan: Plan, visit: Visit, row: [Text]) -> Bool {
  row.size == 5
    and row[0] == visit.tail
    and plan.fleet.get(visit.tail) is some(standing)
    and row[1] == "{standing.hours_since}"
    and (if standing.last_inspected is some(date) { row[2] == "{date}" } else { row[2] == "never" })
    and if visit.due < plan.date {
      row[3] == "{visit.due} OVERDUE"
    } else {
      row[3] == "{visit.due}"
    }
}

fn visit_row(plan: Plan, visit: Visit) -> List<Text> {
  claim shows_visit(plan, visit, result)

  standing = standing_of(plan, visit.tail)
  due: Text = if visit.due < plan.date { "{visit.due} OVERDUE" } else { "{visit.due}" }
  why = reason(plan, visit.tail, visit.has_most)
  [visit.tail, "{standing.hours_since}", last_inspected(standing), due, why]
}
