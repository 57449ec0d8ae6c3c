import ./helpers { Files, day, n1_files, runs_on }

// N1 alone, with this as the whole text of the results.
fn n1_with_results(results: Str) -> Files {
  Files { fleet: "tail\nN1", hours: "tail,hours\nN1,9", results }
}

const plain_fleet: [Text] = ["tail,joined,left", "N1,,", "N2,2026-01-01,", "N3,,2026-05-01"]
const plain_hours: [Text] = ["tail,hours", "N1,9", "N2,8", "N3,7"]

const plain_results: [Text] = [
  "tail,date,hours,result", "N1,2026-01-01,5,clean", "N2,2026-02-01,6,finding",
  "N1,2026-03-01,7,clean",
]

// `write` turns each file's lines into its text.
fn plain_files(write: fn([Text]) -> Text) -> Files {
  Files { fleet: write(plain_fleet), hours: write(plain_hours), results: write(plain_results) }
}

// However a sound file is written, it gives the same rows.

test "a spreadsheet's export is read, whatever its case, spaces and extra columns" {
  records = Files {
    fleet: "\u{feff}Type, Tail\r\nA320, n1 \r\nA321,G-ABCD\r\n",
    hours: "hours,tail\n100.25,N1\n\n0,g-abcd\n",
    results: "tail,date,hours,result,remarks\nn1,2027-01-07,100.25,finding,\"crack, frame 40\"\n",
  }.read()

  expect records.fleet().keys() == ["N1", "G-ABCD"]
  expect records.hours == Map.of_pairs([("N1", 100.25), ("G-ABCD", 0)])
  expect records.inspections
    == [Inspection { tail: "N1", date: day("2027-01-07"), hours: 100.25, result: :finding }]
}

test "extra columns are ignored even if they share a name" {
  names = each("notes,notes", "Notes,notes", " , ")
  results = "tail,date,hours,result,{names}\nN1,2026-01-01,5,finding,a,b\n"
  expect n1_with_results(results).verdict() == "accepted"
}

test "spaces around a cell are ignored even if it's quoted" {
  results = "tail, date, hours, result, remarks\nN1, 2026-01-01, 5, finding, \"crack, frame 40\"\n"
  expect n1_with_results(results).verdict() == "accepted"
}

// How a cell is written, which makes no difference to what it says.
data Style { is_quoted: Bool, has_space_before: Bool, has_space_after: Bool }

fn Style.write(self, cell: Str) -> Text {
  quote = if @is_quoted { "\"" } else { "" }
  before = if @has_space_before { " " } else { "" }
  after = if @has_space_after { " " } else { "" }
  "{before}{quote}{cell}{quote}{after}"
}

table Heading | cell: Str {
  unnamed     | ""
  notes       | "notes"
  capital     | "Notes"
  wrapped     | "\"Notes\n(free text)\""
}

data Extra { heading: Heading, at: Column }

type Extras = List<Extra> where it.size <= 3

// Writes one of the plain files with these extra columns, and each of its own cells in a style.
fn restyled(lines: [Text], extras: [Extra], styles: [Style; 5]) -> Text {
  var text = "", written = 0
  for i, line in lines {
    var cells = List<Text>()
    for cell in line.split(',') {
      cells.push(styles[written % styles.size].write(cell))
      written += 1
    }

    for extra in extras {
      cells.insert(min(extra.at, cells.size), if i == 0 { extra.heading.cell } else { "x" })
    }

    text.add("{cells.join(",")}\n")
  }

  text
}

test "extra columns, quotes and spaces never change the records" (
  extras: Extras,
  styles: [Style; 5],
) {
  expect plain_files(lines => restyled(lines, extras, styles)).read()
    == plain_files(lines => lines.join("\n")).read()
}

// Damaged rows and missing columns.

test "a damaged result is refused, with its line" {
  row = each(
    "N1,2026-01-01,5,cracked",
    "N1,2026-01-01,5,",
    "N1,2026-01-01,5,find",
    "N1,2026-01-01,5",
    "N1,2026-02-30,5,clean",
    "N1,2026-01-01,-5,clean",
    "N1,2026-01-01,5.001,clean",
    "N1,2026-01-01,1e30,clean",
    ",2026-01-01,5,clean",
    "\"N1\n\",2026-01-01,5,clean",
    "\"N1,2026-01-01,5,clean",
  )

  message = n1_files(results: [row]).verdict()
  expect message.starts_with("results: ") and message.contains("line 2")
}

test "results with no header aren't taken for a clean history" {
  results = each("", "export failed\n", "N1,2026-01-01,5,finding\n")
  expect n1_with_results(results).verdict() == "results: there's no column named tail"
}

test "a header that lacks a column, or has one twice, is refused" {
  header = each(
    "tail,hours,result",
    "tail,date,result",
    "tail,date,hours",
    "tail,date,hours,result,result",
    "tail,date,hours,result, RESULT",
  )

  expect n1_with_results(header).verdict().starts_with("results: ")
}

// Stray quotes.

test "a finding that two ditto marks have made part of a cell is refused" {
  results = """
    tail,date,hours,result,inspector
    N1,2026-01-01,5,clean,Smith
    N1,2026-02-01,6,clean,"
    N2,2026-02-01,7,finding,"
    """

  files = Files { fleet: "tail\nN1\nN2", hours: "tail,hours\nN1,9\nN2,9", results }
  expect files.verdict() == "results: line 3: {runs_on}"
}

test "ditto marks don't give one aircraft the day that another left" {
  fleet = "tail,type,left\nN1,A320,\nN2,\",\nN3,\",2026-05-01\n"
  files = Files { fleet, hours: "tail,hours\nN1,9\nN2,900", results: "tail,date,hours,result" }
  expect files.verdict() == "fleet: line 3: {runs_on}"
}

test "a remark of several lines is accepted, even with many commas or a date" {
  remark = each("cracks at\nframes 40, 41, 42, 43, 44", "see the report of\n2026-01-02\n")
  results = "tail,date,hours,result,remarks\nN1,2026-01-01,5,finding,\"{remark}\"\n"
  expect n1_with_results(results).verdict() == "accepted"
}

// What a person might type in a column that the planner ignores.
table Remark | cell: Str                    | is_stray: Bool {
  empty      | ""                           | false
  quoted     | `"crack, 2"" long"`          | false
  two_lines  | "\"frame 40\r\nsee report\"" | false
  ditto      | `"`                          | true
  spaced     | ` " `                        | true
  unclosed   | `"see report, page 2`        | true
  inches     | `crack 2"`                   | true
}

// Puts another cell in each line, before the column `at`, or at the end.
fn with_column(lines: [Text], at: Size, added: [Text]) -> Text {
  var text = ""
  for i, line in lines {
    var cells = line.split(',').list()
    cells.insert(min(at, cells.size), added[i])
    text.add("{cells.join(",")}\n")
  }

  text
}

type Column = Int where 0 <= it <= 4

test "whatever an extra column holds, no row is lost or changed" (
  remarks: [Remark; 4],
  at: Column,
) {
  var files = plain_files(lines => lines.join("\n"))
  expected = files.read()
  cells: List<Text> = remarks.map(remark => remark.cell)
  match each(Source.all) {
    :fleet => files.fleet = with_column(plain_fleet, at, cells)
    :hours => files.hours = with_column(plain_hours, at, cells)
    :results => files.results = with_column(plain_results, at, cells)
  }

  records = files.read() catch _ {
    expect remarks.any(remark => remark.is_stray)
    return
  }

  expect records == expected
}

// Dates as an export or a person may write them. Which ones are accepted is for the reader to say.
table DateForm | cell: Str {
  plain        | "2026-02-01"
  spaced       | " 2026-02-01\t"
  midnight     | "2026-02-01 00:00:00"
  with_t       | "2026-02-01T00:00:00"
  milliseconds | "2026-02-01 00:00:00.000"
  utc          | "2026-02-01Z"
  offset       | "2026-02-01+02:00"
  noon         | "2026-02-01 12:00:00"
  then_words   | "2026-02-01 or later"
  slashes      | "2026/02/01"
  compact      | "20260201"
  unpadded     | "2026-2-1"
  day_first    | "01/02/2026"
  no_such_day  | "2026-02-30"
  in_a_remark  | "due 2026-02-01"
  blank        | ""
}

fn DateForm.is_accepted(self) -> Bool {
  n1_files(results: ["N1,{@cell},5,clean"]).verdict() == "accepted"
}

table ResultForm | cell: Str   | is_result: Bool {
  clean          | "clean"     | true
  finding        | "finding"   | true
  capital        | "Finding"   | true
  all_capitals   | " CLEAN "   | true
  other_word     | "cracked"   | false
  in_a_remark    | "all clean" | false
  plural         | "findings"  | false
  blank          | ""          | false
}

data WrittenRow { date: DateForm, result: ResultForm, remark: Remark }

fn WrittenRow.line(self) -> Text { "N1,{@date.cell},5,{@result.cell}" }

// With neither a date nor a result, a row can't be told from a line of a remark.
fn WrittenRow.is_plainly_a_row(self) -> Bool { @date.is_accepted() or @result.is_result }

test "however results are written, an extra column never hides one" (
  rows: [WrittenRow; 3],
  at: Column,
  has_ditto_marks: Bool,
) {
  kept = rows.filter(row => row.is_plainly_a_row())
  lines = ["tail,date,hours,result", "N1,2026-01-01,5,clean"] + kept.map(row => row.line())
  var remarks: List<Text> = ["remarks", ""] + kept.map(row => row.remark.cell)
  if has_ditto_marks { (remarks[1], remarks[remarks.size - 1]) = (`"`, `"`) }
  results = with_column(lines, at, remarks)
  records = n1_with_results(results).read() catch _ { return }
  expect records.inspections.size == kept.size + 1
}

test "a remark's line with a row's commas is refused just if it has a date or a result" {
  row = WrittenRow { date: each(DateForm.all), result: each(ResultForm.all), remark: :empty }
  remark = each("see\n{row.line()},", "see\r\n,{row.line()}\r\nabove")
  results = "tail,date,hours,result,remarks\nN1,2026-01-01,5,clean,\"{remark}\"\n"
  expect n1_with_results(results).verdict()
    == if row.is_plainly_a_row() { "results: line 2: {runs_on}" } else { "accepted" }
}

// Lost line breaks.

// What a line break may have turned into, on its way from one program to another.
table LineBreak | text: Str {
  kept          | "\n"
  nothing       | ""
  space         | " "
  tab           | "\t"
  comma         | ","
  lone_return   | "\r"
  next_line     | "\u{85}"
  separator     | "\u{2028}"
}

type Breaks = List<LineBreak> where 1 <= it.size <= 3

test "whatever becomes of the line breaks, no result is lost" (date: DateForm, breaks: Breaks) {
  if not date.is_accepted() { return }
  (before, after) = each(("", ""), ("Smith,", ""), ("", ",Smith"), ("", ","))
  var results = "{before}tail,date,hours,result{after}"
  for line_break in breaks {
    results.add("{line_break.text}{before}N1,{date.cell},5,finding{after}")
  }

  records = n1_with_results(results).read() catch _ {
    expect breaks.any(line_break => line_break != :kept)
    return
  }

  expect records.inspections.size == breaks.size
}

test "an extra heading is refused just if it's a date, and only in the results" {
  date = each(DateForm.all)
  (fleet, hours) = ("tail,{date.cell}\nN1,", "tail,hours,{date.cell}\nN1,9,")
  results = "\ntail,date,hours,result,finding,{date.cell}\nN1,2026-01-01,5,clean,,"
  expect Files { fleet, hours, results }.verdict()
    == if date.is_accepted() {
      "results: line 2: the header seems to hold a row, since {date.cell.trim()} is a date"
    } else {
      "accepted"
    }
}

// Odd characters in headings.

// Any character that isn't printable ASCII. Most of those that can't be seen are named.
type Odd = Char where it is not ' '..='~'
type Intruder = no_break_space | zero_width_space | byte_order_mark | tab | other(Odd)

fn Intruder.text(self) -> Text {
  match self {
    :no_break_space => "\u{a0}"
    :zero_width_space => "\u{200b}"
    :byte_order_mark => "\u{feff}"
    :tab => "\t"
    :other(odd) => "{odd}"
  }
}

type Intrusions = List<(Intruder, u8)> where 1 <= it.size <= 3

fn intruded(heading: Str, intrusions: Intrusions) -> Text {
  var parts = heading.char_list().map(letter => "{letter}")
  for (intruder, at) in intrusions { parts.insert(Int(at) % (parts.size + 1), intruder.text()) }
  parts.join("")
}

fn fleet_with(heading: Str) -> Text { "tail,\"{heading}\"\nN1,\nN2,2026-01-01" }

test "an optional column is read or refused, whatever has got into its heading" (
  intrusions: Intrusions,
) {
  heading = each("joined", "left", "Joined ", " LEFT")
  (hours, results) = ("tail,hours\nN1,9\nN2,9", "tail,date,hours,result")
  written = intruded(heading, intrusions)
  records = Files { fleet: fleet_with(written), hours, results }.read() catch e {
    expect written.trim() != heading.trim()
    expect e.message.contains("the column {heading.trim().lower_ascii()} ")
    return
  }

  expect records == Files { fleet: fleet_with(heading), hours, results }.read()
}

test "any other extra heading is ignored, whatever has got into it" (intrusions: Intrusions) {
  written = intruded(each("", "owner", "date left", "lef", "re-joined", "le ft"), intrusions)
  hours = "tail,hours,left\u{a0}\nN1,9,\nN2,9,"
  results = "tail,date,hours,result,joined\u{a0}"
  expect Files { fleet: fleet_with(written), hours, results }.read()
    == Files { fleet: "tail\nN1\nN2", hours, results }.read()
}
