// fleetplan FLEET HOURS RESULTS --percent N [--date DATE] [--start DATE --days N] [--away TAIL]...
import cli
import io
import system
import time { Date }
import zone
import ./absences
import ./interval { Days, Interval }
import ./plan { Percent, Plan }
import ./progress { Progress }
import ./records { Records, Tail }
import ./report

// Prints which aircraft must be inspected in the coming interval, and why.
data Options {
  fleet: cli.File,    // CSV: tail, and optionally joined and left
  hours: cli.File,    // CSV: tail, hours
  results: cli.File,  // CSV: tail, date, hours, result (clean or finding)
  percent: Percent,   // the share of the fleet to sample
  date: Date?,        // the planning date, if it isn't today
  start: Date?,       // plan by intervals, one of which starts on this day
  days: Days?,        // the length of an interval
  away: List<Text>,   // pass over this aircraft, unless the sampling rules require it
} where (start is none) == (days is none), "--start and --days go together"

Options is cli.Cli {
  fleet as "FLEET",
  hours as "HOURS",
  results as "RESULTS",
  percent as "--percent N",
  date as "--date DATE",
  start as "--start DATE",
  days as "--days N",
  away as "--away TAIL"
}

data Failure { exit_code: u8, message: Text } where exit_code != 0

// This goes by the local calendar, as the results do. In UTC, today's could be in the future.
fn today() -> Date {
  local = zone.local(system.time_zone()) catch e { fail Failure { exit_code: 2, message: "{e}" } }
  local.to_local(Clock.now()).date
}

fn read(file: cli.File) -> Text {
  io.read_text(file.path()) catch e { fail Failure { exit_code: 2, message: "{e}" } }
}

fn chosen_interval(options: Options, date: Date) -> Interval? {
  (some(start), some(days)) = (options.start, options.days) else return none
  message = "--start and --days give an interval that runs outside the years 0 to 9999"
  Interval.holding(date, start, days) else fail Failure { exit_code: 2, message }
}

fn plan_text(records: Records, percent: Percent, interval: Interval?, away: Set<Tail>) -> Text {
  current = interval else return report.text(Plan.make(records, percent, away))
  report.interval_text(Progress.make(records, percent, current, away))
}

spec fn is_given(options: Options, away: Set<Tail>) -> Bool {
  every tail: Tail {
    away.has(tail) == any written in options.away { tail == written.upper_ascii() }
  }
}

fn run(options: Options) {
  // Nothing is printed but the report of a checked plan, made from these files and options.
  claim never uses Stdout except [io.write_stdout]
  claim io.write_stdout.calls.size <= 1
  claim if succeeds { io.write_stdout returned _ }
  claim before io.write_stdout(printed) {
    any Records.read(date, fleet, hours, results) returned loaded {
      (options.date == date or options.date is none and today returned date)
        and read(options.fleet) returned fleet
        and read(options.hours) returned hours
        and read(options.results) returned results
        and if options.start is some(start) and options.days is some(days) {
          any Progress.make(records, percent, interval, away) returned made {
            printed == report.interval_text(made).bytes
              and identical(loaded, records)
              and percent == options.percent
              and is_given(options, away)
              and Interval.holding(date, start, days) == interval
          }
        } else {
          any Plan.make(records, percent, away) returned checked {
            printed == report.text(checked).bytes
              and identical(loaded, records)
              and percent == options.percent
              and is_given(options, away)
          }
        }
    }
  }

  date = options.date else today()
  interval = chosen_interval(options, date)
  (fleet, hours, results) = (read(options.fleet), read(options.hours), read(options.results))
  records = Records.read(date, fleet, hours, results) catch e {
    fail Failure { exit_code: 1, message: "{e.source.title}: {e.message}" }
  }

  away = absences.find(records, options.away) catch e {
    fail Failure { exit_code: 2, message: "--away: \"{e.tail}\" isn't in the fleet now" }
  }

  text = plan_text(records, options.percent, interval, away) catch e {
    fail Failure { exit_code: 4, message: "the sampling module is at fault: {e.message}" }
  }

  io.write_stdout(text) catch e {
    fail Failure { exit_code: 3, message: "the plan is incomplete: {e}" }
  }
}

pub fn main() -> u8 {
  // Apart from the help, only `run` prints, and exit code 0 means that it printed a whole plan.
  claim never uses Stdout except [run, cli.read, cli.report]
  claim run.calls.size <= 1
  claim before run(given) { cli.read<Options> returned given }
  claim if result == 0 { run returned _ or cli.read<Options> failed _ }

  options = cli.read<Options>("fleetplan") catch e { return cli.report(e) }
  run(options) catch failure {
    return io.report(failure.exit_code, "fleetplan: {system.unquoted_line(failure.message)}")
  }

  0
}
