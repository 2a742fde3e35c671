// Reads the CSV files that producers keep in spreadsheets.

import csv
import unicode
import ./problems { Problem, Problems }

// `cells` has one cell for each column that was asked for, in that order.
pub data Row { line: Int, cells: List<Text> }

// Finds `columns` by name, and ignores any others. Swedish spreadsheets separate cells with
// semicolons, so the separator is the one that finds the most of `columns`.
pub fn rows(file: Str, columns: [Text]) -> List<Row> {
  claim if succeeds {
    hides_no_line(file.lines(), find_separator(file.lines(), columns), result)
  }

  read_rows(file.lines(), columns) catch csv.ParseError(e) {
    message = if e.kind is :unclosed_quote {
      "a quote isn't closed on its line, and a row has to be on one line"
    } else {
      "{e.kind.message()}"
    }

    fail Problems { all: [problems.at(e.line, message)] }
  }
}

// Reads a line by itself. CSV lets a quoted cell run over several, but then a stray quote, such as
// a ditto mark, would hide the rows up to the next one.
fn read_cells(line: Str, number: Size, separator: csv.Separator) -> List<Text> {
  claim if succeeds and line.size > 0 { csv.is_next_row(result, line, separator, true) }

  // Unlike `csv.reader`, this doesn't drop a byte-order mark from the middle of the file.
  var reader = csv.reader_with_blank_lines(line, separator)
  _ = reader.next() catch e { fail csv.ParseError { line: number, kind: e.kind } }

  // A CR that's left is inside quotes, and an editor shows it as a line break.
  if line.has('\r') { fail csv.ParseError { line: number, kind: :unclosed_quote } }
  reader.row
}

fn read_names(header: Str, number: Size, separator: csv.Separator) -> List<Text> {
  read_cells(header, number, separator).map(name => unicode.trim(name).lower_ascii())
}

const separators: [csv.Separator; 4] = [',', ';', '\t', '|']

// Returns the first line that isn't empty, and its number.
fn find_header(lines: [Str]) -> (Str, Size) {
  at = lines.find_where(line => not line.is_empty()) else return ("", 1)
  (lines[at], at + 1)
}

fn find_separator(lines: [Str], columns: [Text]) -> csv.Separator {
  (header, number) = find_header(lines)
  separators.max_by(separator => {
    // The wrong separator can make a header's quotes look misplaced, even one that isn't closed.
    names = read_names(header, number, separator) catch e {
      return if e.kind is :unclosed_quote { -1 } else { -2 }
    }

    columns.count(column => names.has(column))
  }) else panic("there are separators to try")
}

// Whether the line is a whole row of CSV by itself, which either is blank or was found under its
// own number, with no cell from anywhere else.
spec fn is_read_alone(line: Str, number: Int, separator: csv.Separator, found: [Row]) -> Bool {
  any cells: List<Text> {
    csv.is_next_row(cells, line, separator, true)
      and ((every cell in cells { cell.is_blank() }) or any row in found {
        row.line == number and every wanted in row.cells {
          any cell in cells { wanted == unicode.trim(cell) }
        }
      })
  }
}

// Whether every line below the header is read alone.
spec fn hides_no_line(lines: [Str], separator: csv.Separator, found: [Row]) -> Bool {
  every at, line in lines {
    if line.size > 0 and (any above in 0..at { lines[above].size > 0 }) {
      is_read_alone(line, at + 1, separator, found)
    }
  }
}

fn read_rows(lines: [Str], columns: [Text]) -> List<Row> {
  claim if succeeds { hides_no_line(lines, find_separator(lines, columns), result) }

  separator = find_separator(lines, columns)
  (header, header_number) = find_header(lines)
  names = read_names(header, header_number, separator)
  missing = columns.filter(name => not names.has(name))
  problems.fail_if_any(missing.map(name => Problem {
    line: none,
    message: "no column is named {name}",
  }))

  if names.count(name => columns.has(name)) > columns.size {
    fail csv.ParseError { line: header_number, kind: :duplicate_column }
  }

  positions = columns.map(name => names.find(name) else panic("a missing column was refused above"))
  var found = List<Row>()
  for index, line in lines {
    invariant every at in header_number..index {
      if lines[at].size > 0 { is_read_alone(lines[at], at + 1, separator, found) }
    }

    number = index + 1
    if number <= header_number or line.is_empty() { continue }
    cells = read_cells(line, number, separator)
    if cells.size != names.size {
      fail csv.ParseError { line: number, kind: :wrong_cell_count }
    }

    if cells.all(cell => cell.is_blank()) { continue }
    found.push(Row { line: number, cells: positions.map(at => copy unicode.trim(cells[at])) })
  }

  found
}

pub fn Row.problem(self, message: Str) -> Problem { problems.at(@line, message) }

pub fn Row.whole_number(self, column: Str, cell: Str) -> Int {
  claim if succeeds { result >= 0 }

  cell.parse_digits(10) else fail @problem("{column} has to be a whole number, not \"{cell}\"")
}
