import ./helpers { day }

fn span(today: Str, start: Str, days: Days) -> Text {
  found = Interval.holding(day(today), day(start), days) else return "none"
  "{found.first} to {found.last}"
}

test "intervals run back to back, before and after the start" {
  start = each("2026-11-01", "2026-02-01", "2027-01-31", "2027-05-02")
  expect span("2026-10-31", start, 91) == "2026-08-02 to 2026-10-31"
  expect span(each("2026-11-01", "2027-01-30"), start, 91) == "2026-11-01 to 2027-01-30"
  expect span("2027-01-31", start, 91) == "2027-01-31 to 2027-05-01"
}

expect span("2028-02-29", "0000-01-01", 1) == "2028-02-29 to 2028-02-29"
expect span("2027-01-07", "2027-01-08", 3660) == "2016-12-31 to 2027-01-07"
expect span("9999-12-31", "9999-12-30", 2) == "9999-12-30 to 9999-12-31"
expect span("9999-12-31", "9999-12-31", 2) == "none"
expect span("0000-01-01", "0000-01-02", 2) == "none"

fn winter() -> Interval {
  Interval.holding(day("2027-01-07"), day("2026-11-01"), 91) else panic("it's in range")
}

test "a day's deadline is the last day of its own interval" {
  expect winter().deadline_for(day(each("2026-11-01", "2027-01-30"))) == day("2027-01-30")
  expect winter().deadline_for(day(each("2026-08-02", "2026-10-31"))) == day("2026-10-31")
  expect winter().deadline_for(day("2026-08-01")) == day("2026-08-01")
}

test "the previous interval ends the day before this one starts" {
  expect winter().previous_has(day(each("2026-08-02", "2026-10-31")))
  expect not winter().previous_has(day(each("2026-08-01", "2026-11-01")))
}
