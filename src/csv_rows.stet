// Turns the text of each CSV file into rows, and refuses a file that's damaged.
import csv
import time { Date }
import ./records { Aircraft, FlightHours, Inspection, Outcome }

pub table Source | title: Str {
  fleet          | "fleet list"
  hours          | "flight hours"
  results        | "inspection results"
}

pub data BadRecords { source: Source, message: Text }

// A row of a file, with where it came from.
pub data Row<T> { source: Source, line: Size, value: T }

pub fn Row.error(self, message: Str) -> BadRecords { error_at(@source, @line, message) }

fn error_at(source: Source, line: Size, message: Str) -> BadRecords {
  BadRecords { source, message: "line {line}: {message}" }
}

// What sets one file apart from the others. From `read_rows` on, the code treats all three alike.
data Layout {
  source: Source,
  optional_columns: List<Text> = [],

  // Says what's wrong with a header that has the right columns, if anything is.
  header_problem: fn([Text]) -> Text? = no_problem,

  // Whether a line inside a quoted cell may be a swallowed row, given that it has a row's commas.
  could_be_row: fn(Str) -> Bool = any_line,
}

fn no_problem(_headings: [Text]) -> Text? { none }

fn any_line(_line: Str) -> Bool { true }

pub fn fleet_rows(text: Str) -> List<Row<Aircraft>> {
  read_rows<Aircraft>(text, Layout { source: :fleet, optional_columns: ["joined", "left"] })
}

pub fn hours_rows(text: Str) -> List<Row<FlightHours>> {
  read_rows<FlightHours>(text, Layout { source: :hours })
}

pub fn result_rows(text: Str) -> List<Row<Inspection>> {
  layout = Layout {
    source: :results,
    header_problem: date_in_header,
    could_be_row: has_date_or_result,
  }

  read_rows<Inspection>(text, layout)
}

// If the results' line breaks are lost, their rows read as extra columns.
fn date_in_header(headings: [Text]) -> Text? {
  date = try headings.first_where(heading => is_date(heading))
  "the header seems to hold a row, since {date.trim()} is a date"
}

// Results often have remarks of several lines, so commas alone don't make a line a row.
fn has_date_or_result(line: Str) -> Bool {
  line.split(',').any(cell => {
    is_date(cell) or Outcome.from_name(cell.trim().lower_ascii()) is not none
  })
}

data DateCell { date: Date }

DateCell is csv.Csv

// This asks the CSV reader, which accepts more forms of date than `Date.read` does. Asking is slow,
// but they all begin with the plain form.
fn is_date(cell: Str) -> Bool {
  text = cell.trim()
  if Date.read(text.first_bytes("YYYY-MM-DD".size)) is none { return false }
  quoted = text.replace(`"`, `""`)
  _ = csv.decode<DateCell>("date\n\"{quoted}\"", ',') catch _ { return false }
  true
}

fn read_rows<T: csv.Csv + Owned>(text: Str, layout: Layout) -> List<Row<T>> {
  parse_rows<T>(text, layout) catch e {
    fail match e {
      BadRecords(bad) => bad
      else => BadRecords { source: layout.source, message: "{e}" }
    }
  }
}

fn parse_rows<T: csv.Csv + Owned>(text: Str, layout: Layout) -> List<Row<T>> {
  columns = csv.column_names<T>()
  strict = csv.repair(text, ',', csv.Leniency { trim_around_quotes: true })
  header = Header.read(strict)
  numbered = number_extra_columns(strict, header, columns)
  var reader = csv.named_reader(numbered, ',')

  // A user only sees the first refusal, so the order of these checks matters.
  check_quotes(layout, header.line, header.headings)
  reader.rename_columns(column_name)
  check_required_columns(layout, columns, reader.names)
  check_optional_columns(layout, header)
  if layout.header_problem(header.headings) is some(problem) {
    fail error_at(layout.source, header.line, problem)
  }

  optional = layout.optional_columns.map(column => column[..])
  options = csv.RecordOptions { allow_missing: optional, trim_cells: true }
  var rows = List<Row<T>>()
  while reader.next() {
    check_quotes(layout, reader.line, reader.row)
    rows.push(Row { source: layout.source, line: reader.line, value: reader.decode<T>(options) })
  }

  rows
}

fn column_name(heading: Str) -> Text { heading.trim().lower_ascii() }

// A file's first row, as it was written. An empty file has no headings.
data Header { line: Size, row_number: Size, headings: List<Text> }

fn Header.read(text: Str) -> Header {
  var reader = csv.reader(text, ',')
  _ = reader.next()
  Header { line: reader.line, row_number: reader.row_number, headings: reader.row }
}

// This is checked even with no rows, or an export that failed would read as "no findings".
fn check_required_columns(layout: Layout, columns: [Text], found: [Text]) {
  for column in columns {
    if not found.has(column) and not layout.optional_columns.has(column) {
      fail BadRecords { source: layout.source, message: "there's no column named {column}" }
    }
  }
}

// An optional column isn't missed, so one whose heading only looks right would pass for an extra.
fn check_optional_columns(layout: Layout, header: Header) {
  for heading in header.headings {
    meant = column_name(printable_part(heading))
    if layout.optional_columns.has(meant) and column_name(heading) != meant {
      problem = "the heading of the column {meant} has a character outside printable ASCII"
      fail error_at(layout.source, header.line, "{problem}, such as a no-break space")
    }
  }
}

fn printable_part(text: Str) -> Text {
  var printable = ""
  for letter in text.chars {
    if letter is ' '..='~' { printable.push_char(letter) }
  }

  printable
}

// The reader refuses any heading that's repeated, but that only matters for a column that's read.
fn number_extra_columns(take text: Text, header: Header, columns: [Text]) -> Text {
  var changes = List<csv.Change>()
  for at, heading in header.headings {
    if columns.has(column_name(heading)) { continue }
    changes.push(:set(header.row_number, at, "{at}: {heading}"))
  }

  if changes.is_empty() { return text }
  csv.with_changes(text, csv.Writer.for_programs(','), changes)
}

// Two stray quotes, such as ditto marks, are valid CSV for one cell that holds the rows between
// them. A remark may really have several lines, so this only refuses lines that could be rows.
fn check_quotes(layout: Layout, line: Size, cells: [Text]) {
  if not cells.any(cell => cell.has('\n')) { return }

  joined = cells.join(",")
  lines = joined.split('\n').list()
  hides_row = lines[1..].any(later => {
    later.split(',').count() >= cells.size and layout.could_be_row(later)
  })

  if hides_row and lines[0].split(',').count() >= cells.size {
    problem = "a quoted cell runs on into what looks like another row"
    advice = "remove a stray quote, or put the cell on one line"
    fail error_at(layout.source, line, "{problem} ({advice})")
  }
}
