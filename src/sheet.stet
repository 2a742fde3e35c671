// Reads the CSV files that producers keep in spreadsheets.

import csv
import unicode
import ./problems { Problem, Problems }

// `cells` has one cell for each column that was asked for, in that order.
pub data Row { line: Int, cells: List<Text> }

// Finds `columns` by name, and ignores any others. Swedish spreadsheets separate cells with
// semicolons, so the separator is the one that finds the most of `columns`.
pub fn rows(file: Str, columns: [Text]) -> List<Row> {
  read_rows(file, columns) catch csv.ParseError(e) {
    fail Problems { all: [problems.at(e.line, "{e.kind.message()}")] }
  }
}

// A stray quote, such as a ditto mark, joins all the lines up to the next quote into one row.
// That's valid CSV, but unlike the lines of a long remark, each has a whole row's cells, and a
// number.
fn holds_several_rows(row: [Text], separator: csv.Separator) -> Bool {
  unquoted = row.join("{Char(separator)}")
  whole_rows = unquoted.lines().count(line => {
    cells = line.split(separator).list()
    cells.size >= row.size and cells.any(cell => unicode.trim(cell).parse_digits(10) is not none)
  })

  whole_rows > 1
}

fn read_names(edit reader: csv.Reader) -> List<Text> {
  if not reader.next() { return [] }
  reader.row.map(name => unicode.trim(name).lower_ascii())
}

const separators: [csv.Separator; 4] = [',', ';', '\t', '|']

fn find_separator(file: Str, columns: [Text]) -> csv.Separator {
  separators.max_by(separator => {
    var reader = csv.reader(file, separator)

    // The wrong separator can make a header's quotes look misplaced.
    names = read_names(edit reader) catch _ { return -1 }
    columns.count(column => names.has(column))
  }) else panic("there are separators to try")
}

// Whether the line is a whole row of CSV by itself, which either is blank or was found under its
// own number, with no cell from anywhere else.
spec fn is_read_alone(line: Str, number: Int, separator: csv.Separator, found: [Row]) -> Bool {
  any cells: List<Text> {
    csv.is_next_row(cells, line, separator, true)
      and ((every cell in cells { cell.is_blank() }) or any row in found {
        row.line == number and every wanted in row.cells {
          any cell in cells { wanted == unicode.trim(cell) }
        }
      })
  }
}

fn read_rows(file: Str, columns: [Text]) -> List<Row> {
  // No line below the header is hidden in another.
  claim if succeeds and find_separator(file, columns) returns separator {
    lines = file.lines()
    every at, line in lines {
      if line.size > 0 and (any above in 0..at { lines[above].size > 0 }) {
        is_read_alone(line, at + 1, separator, result)
      }
    }
  }

  separator = find_separator(file, columns)
  var reader = csv.reader(file, separator)
  names = read_names(edit reader)
  missing = columns.filter(name => not names.has(name))
  problems.fail_if_any(missing.map(name => Problem {
    line: none,
    message: "no column is named {name}",
  }))

  if names.count(name => columns.has(name)) > columns.size {
    fail csv.ParseError { line: reader.line, kind: :duplicate_column }
  }

  positions = columns.map(name => names.find(name) else panic("a missing column was refused above"))
  var found = List<Row>()
  while reader.next() {
    if reader.row.size != names.size {
      fail csv.ParseError { line: reader.line, kind: :wrong_cell_count }
    }

    if reader.row.all(cell => cell.is_blank()) { continue }
    if holds_several_rows(reader.row, separator) {
      message = "a quote opens a cell that takes in what looks like another row"
      fail Problems { all: [problems.at(reader.line, message)] }
    }

    cells: List<Text> = positions.map(at => copy unicode.trim(reader.row[at]))
    found.push(Row { line: reader.line, cells })
  }

  found
}

pub fn Row.problem(self, message: Str) -> Problem { problems.at(@line, message) }

pub fn Row.whole_number(self, column: Str, cell: Str) -> Int {
  claim if succeeds { result >= 0 }

  cell.parse_digits(10) else fail @problem("{column} has to be a whole number, not \"{cell}\"")
}
