// Reads the CSV files that producers keep in spreadsheets.

import csv
import unicode
import ./problems { Problem, Problems }

// `cells` has one cell for each column that was asked for, in that order.
pub data Row { line: Int, cells: List<Text> }

// Why a line can't be read as a row.
type BrokenLine = not_one_line | not_csv(csv.ErrorKind)

fn BrokenLine.message(self) -> Text {
  match self {
    :not_one_line => "a quote isn't closed on its line, and a row has to be on one line"
    :not_csv(kind) => "{kind.message()}"
  }
}

// A sheet is read no further than its first broken row, so that's its only problem.
fn broken_row(line: Int, message: Str) -> Problems {
  Problems { all: [problems.at(line, message)] }
}

// Reads a line by itself. CSV lets a quoted cell run over several, but then a stray quote, such as
// a ditto mark, would hide the rows up to the next one.
fn read_cells(line: Str, separator: csv.Separator) -> List<Text> {
  claim if succeeds and line.size > 0 { csv.is_next_row(result, line, separator, true) }

  // Unlike `csv.reader`, this doesn't drop a byte-order mark from the middle of the file.
  var reader = csv.reader_with_blank_lines(line, separator)
  _ = reader.next() catch e {
    if e.kind is :unclosed_quote { fail BrokenLine.not_one_line }
    fail BrokenLine.not_csv(e.kind)
  }

  // A CR that's left is inside quotes, and an editor shows it as a line break.
  if line.has('\r') { fail BrokenLine.not_one_line }
  reader.row
}

fn read_names(header: Str, separator: csv.Separator) -> List<Text> {
  read_cells(header, separator).map(name => unicode.trim(name).lower_ascii())
}

// Returns the first line that isn't empty, and its number.
fn find_header(lines: [Str]) -> (Str, Size) {
  at = lines.find_where(line => not line.is_empty()) else return ("", 1)
  (lines[at], at + 1)
}

// Swedish spreadsheets separate cells with semicolons.
const separators: [csv.Separator; 4] = [',', ';', '\t', '|']

// How well a separator suits a header. Two fits are compared field by field.
data Fit {
  // The wrong separator makes quotes look misplaced. So if none can read the header, one that only
  // finds it to run past its line is the one that names the real mistake.
  has_quotes_in_place: Bool,
  is_readable: Bool,
  columns_found: Int,
}

Fit is Ordered

fn fit(separator: csv.Separator, header: Str, columns: [Text]) -> Fit {
  names = read_names(header, separator) catch broken {
    return Fit {
      has_quotes_in_place: broken is :not_one_line,
      is_readable: false,
      columns_found: 0,
    }
  }

  columns_found = columns.count(column => names.has(column))
  Fit { has_quotes_in_place: true, is_readable: true, columns_found }
}

// Returns the first of the separators that fit the header best.
fn find_separator(lines: [Str], columns: [Text]) -> csv.Separator {
  (header, _) = find_header(lines)
  separators.max_by(separator => fit(separator, header, columns))
    else panic("there are separators to try")
}

// Returns where each of `columns` is among the header's names.
fn find_columns(columns: [Text], names: [Text], header_number: Size) -> List<Size> {
  missing = columns.filter(name => not names.has(name))
  problems.fail_if_any(missing.map(name => Problem {
    line: none,
    message: "no column is named {name}",
  }))

  if names.count(name => columns.has(name)) > columns.size {
    fail broken_row(header_number, "two columns have the same name")
  }

  columns.map(name => names.find(name) else panic("a missing column was refused above"))
}

// Whether the line is a whole row of CSV by itself, which either is blank or was found under its
// own number, with no cell from anywhere else.
spec fn is_read_alone(line: Str, number: Int, separator: csv.Separator, found: [Row]) -> Bool {
  any cells: List<Text> {
    csv.is_next_row(cells, line, separator, true)
      and ((every cell in cells { cell.is_blank() }) or any row in found {
        row.line == number and every wanted in row.cells {
          any cell in cells { wanted == unicode.trim(cell) }
        }
      })
  }
}

// Whether every line below the header is read alone.
spec fn hides_no_line(lines: [Str], separator: csv.Separator, found: [Row]) -> Bool {
  every at, line in lines {
    if line.size > 0 and (any above in 0..at { lines[above].size > 0 }) {
      is_read_alone(line, at + 1, separator, found)
    }
  }
}

// Finds `columns` by name, and ignores any others.
pub fn rows(file: Str, columns: [Text]) -> List<Row> {
  claim if succeeds {
    hides_no_line(file.lines(), find_separator(file.lines(), columns), result)
  }

  lines = file.lines()
  separator = find_separator(lines, columns)
  (header, header_number) = find_header(lines)
  names = read_names(header, separator) catch broken {
    fail broken_row(header_number, broken.message())
  }

  positions = find_columns(columns, names, header_number)
  var found = List<Row>()
  for index, line in lines {
    invariant every at in header_number..index {
      if lines[at].size > 0 { is_read_alone(lines[at], at + 1, separator, found) }
    }

    number = index + 1
    if number <= header_number or line.is_empty() { continue }
    cells = read_cells(line, separator) catch broken { fail broken_row(number, broken.message()) }
    if cells.size != names.size {
      fail broken_row(number, "a row has a different number of cells than the header")
    }

    if cells.all(cell => cell.is_blank()) { continue }
    found.push(Row { line: number, cells: positions.map(at => copy unicode.trim(cells[at])) })
  }

  found
}

pub fn Row.problem(self, message: Str) -> Problem { problems.at(@line, message) }

pub fn Row.whole_number(self, column: Str, cell: Str) -> Int {
  claim if succeeds { result >= 0 }

  cell.parse_digits(10) else fail @problem("{column} has to be a whole number, not \"{cell}\"")
}
