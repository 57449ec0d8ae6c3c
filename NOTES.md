# Notes

## Open questions
The spec leaves these open. In each, the planner takes the reading that inspects more.

- **Is an aircraft that's already been inspected clean scheduled again while an escalation is open?** Yes, since the spec says every aircraft, until the whole fleet is clean. The plan shows which ones the escalation still waits for.
- **Does a second finding start the escalation over?** Yes. Only clean inspections after the latest finding count.
- **Does a clean inspection on the day of a finding count?** No. Results have no time of day, so it may have come first.
- **What if several aircraft tie for the most hours?** All of them are sampled, even if that's more than the required size, and even if they tie at zero.
- **How long is an interval?** The planner doesn't know. It plans the one that starts on the planning date, and prints no due date. So a finding reaches the schedule at the next run: run it again as soon as there's one.

## Rules that must always hold
1. The aircraft with the most hours since its last inspection is always in the sample.
2. The sample is never smaller than the required percentage of the fleet, rounded up.
3. No tail number is in the sample twice, and each one is in the fleet.
4. After any finding, every aircraft is scheduled, until the whole fleet has been inspected clean.
5. Records that are damaged or contradict each other give an error, and never a plan.
