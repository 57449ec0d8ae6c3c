// Turns the text of each CSV file into rows, and refuses a file that's damaged.
import csv
import time { Date }
import ./records { Aircraft, FlightHours, Inspection, Outcome }

pub table Source | title: Str {
  fleet          | "fleet list"
  hours          | "flight hours"
  results        | "inspection results"
}

pub data BadRecords { source: Source, message: Text }

// A row of a file, with where it came from.
pub data Row<T> { source: Source, line: Size, value: T }

pub fn Row.error(self, message: Str) -> BadRecords {
  BadRecords { source: @source, message: "line {@line}: {message}" }
}

pub fn fleet_rows(text: Str) -> List<Row<Aircraft>> {
  read_rows<Aircraft>(:fleet, text, optional: ["joined", "left"])
}

pub fn hours_rows(text: Str) -> List<Row<FlightHours>> { read_rows<FlightHours>(:hours, text) }

pub fn result_rows(text: Str) -> List<Row<Inspection>> { read_rows<Inspection>(:results, text) }

fn read_rows<T: csv.Csv + Owned>(source: Source, text: Str, optional: [Str] = []) -> List<Row<T>> {
  parse_rows<T>(source, text, optional) catch e {
    fail match e {
      BadRecords(bad) => bad
      else => BadRecords { source, message: "{e}" }
    }
  }
}

fn parse_rows<T: csv.Csv + Owned>(source: Source, text: Str, optional: [Str]) -> List<Row<T>> {
  columns = csv.column_names<T>()
  strict = csv.repair(text, ',', csv.Leniency { trim_around_quotes: true })
  header = Header.read(strict)
  numbered = number_extra_columns(strict, header, columns)
  var reader = csv.named_reader(numbered, ',')
  check_quotes(source, header.line, header.headings)
  reader.rename_columns(column_name)

  // This is checked even with no rows, or an export that failed would read as "no findings".
  for column in columns {
    if not reader.names.has(column) and not optional.has(column) {
      fail BadRecords { source, message: "there's no column named {column}" }
    }
  }

  header.check_optional_columns(source, optional)
  if source == :results { header.check_holds_no_row(source) }

  options = csv.RecordOptions { allow_missing: optional, trim_cells: true }
  var rows = List<Row<T>>()
  while reader.next() {
    check_quotes(source, reader.line, reader.row)
    rows.push(Row { source, line: reader.line, value: reader.decode<T>(options) })
  }

  rows
}

fn column_name(heading: Str) -> Text { heading.trim().lower_ascii() }

// A file's first row, as it was written. An empty file has no headings.
data Header { line: Size, row_number: Size, headings: List<Text> }

fn Header.read(text: Str) -> Header {
  var reader = csv.reader(text, ',')
  _ = reader.next()
  Header { line: reader.line, row_number: reader.row_number, headings: reader.row }
}

// An optional column isn't missed, so one whose heading only looks right would pass for an extra.
fn Header.check_optional_columns(self, source: Source, optional: [Str]) {
  for heading in @headings {
    meant = column_name(printable_part(heading))
    if optional.has(meant) and column_name(heading) != meant {
      problem = "the heading of the column {meant} has a character outside printable ASCII"
      fail BadRecords { source, message: "line {@line}: {problem}, such as a no-break space" }
    }
  }
}

fn printable_part(text: Str) -> Text {
  var printable = ""
  for letter in text.chars {
    if letter is ' '..='~' { printable.push_char(letter) }
  }

  printable
}

// If a file's line breaks are lost, its rows read as extra columns.
fn Header.check_holds_no_row(self, source: Source) {
  date = @headings.first_where(heading => is_date(heading)) else return
  problem = "the header seems to hold a row, since {date.trim()} is a date"
  fail BadRecords { source, message: "line {@line}: {problem}" }
}

// The reader refuses any heading that's repeated, but that only matters for a column that's read.
fn number_extra_columns(take text: Text, header: Header, columns: [Text]) -> Text {
  var changes = List<csv.Change>()
  for at, heading in header.headings {
    if columns.has(column_name(heading)) { continue }
    changes.push(:set(header.row_number, at, "{at}: {heading}"))
  }

  if changes.is_empty() { return text }
  csv.with_changes(text, csv.Writer.for_programs(','), changes)
}

// Two stray quotes, such as ditto marks, are valid CSV for one cell that holds the rows between
// them. A remark may really have several lines, so this only refuses lines that could be rows.
fn check_quotes(source: Source, line: Size, cells: [Text]) {
  if not cells.any(cell => cell.has('\n')) { return }

  joined = cells.join(",")
  lines = joined.split('\n').list()
  hides_row = lines[1..].any(later => {
    later.split(',').count() >= cells.size and (source != :results or has_date_or_result(later))
  })

  if hides_row and lines[0].split(',').count() >= cells.size {
    problem = "a quoted cell runs on into what looks like another row"
    advice = "remove a stray quote, or put the cell on one line"
    fail BadRecords { source, message: "line {line}: {problem} ({advice})" }
  }
}

fn has_date_or_result(line: Str) -> Bool {
  line.split(',').any(cell => {
    is_date(cell) or Outcome.from_name(cell.trim().lower_ascii()) is not none
  })
}

data DateCell { date: Date }

DateCell is csv.Csv

// This asks the CSV reader, which accepts more forms of date than `Date.read` does. Asking is slow,
// but they all begin with the plain form.
fn is_date(cell: Str) -> Bool {
  text = cell.trim()
  if Date.read(text.first_bytes("YYYY-MM-DD".size)) is none { return false }
  quoted = text.replace(`"`, `""`)
  _ = csv.decode<DateCell>("date\n\"{quoted}\"", ',') catch _ { return false }
  true
}
