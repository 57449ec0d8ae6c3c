// Intervals are all of one length, and run back to back.
import time { Date }

pub type Days = Int where 1 <= it <= 3660

// It includes both its first day and its last.
pub type Interval { pub readonly first: Date, pub readonly last: Date, pub readonly days: Days }
  claim @last.day_number() - @first.day_number() + 1 == @days

// The interval that holds `day`, where `start` is the first day of any one of them. Returns none if
// it runs outside the years 0 to 9999.
pub fn Interval.holding(day: Date, start: Date, days: Days) -> Interval? {
  claim if result is some(found) {
    found.first <= day <= found.last
      and found.days == days
      and (found.first.day_number() - start.day_number()) % days == 0
  }

  first = try day.plus_days(-(day.day_number() - start.day_number()).floor_mod(days))
  Interval { first, last: try first.plus_days(days - 1), days }
}

// The last day of the interval that holds `day`, which is this one or an earlier one.
pub fn Interval.deadline_for(self, day: Date) -> Date {
  require day <= @last
  claim 0 <= result.day_number() - day.day_number() < @days
  claim (@last.day_number() - result.day_number()) % @days == 0
  claim if day < @first { result < @first } else { result == @last }

  days_left = (@last.day_number() - day.day_number()).floor_mod(@days)
  day.plus_days(days_left) else panic("it's no later than this interval's last day")
}

pub fn Interval.previous_has(self, day: Date) -> Bool {
  0 < @first.day_number() - day.day_number() <= @days
}
