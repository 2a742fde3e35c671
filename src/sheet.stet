// Reads the CSV files that producers keep in spreadsheets.

import csv
import unicode
import ./problems { Problem, Problems }

// `cells` has one cell for each column that was asked for, in that order.
pub data Row { line: Int, cells: List<Text> }

// Finds `columns` by name, and ignores any others. Swedish spreadsheets separate cells with
// semicolons, so the separator is guessed.
pub fn rows(file: Str, columns: [Text]) -> List<Row> {
  read_rows(file, columns) catch csv.ParseError(e) {
    fail Problems { all: [problems.at(e.line, "{e.kind.message()}")] }
  }
}

// A stray quote, such as a ditto mark, joins all the lines up to the next quote into one row.
// That's valid CSV, but unlike the lines of a long remark, each has a whole row's cells, and a
// number.
fn holds_several_rows(row: [Text], separator: csv.Separator) -> Bool {
  unquoted = row.join("{Char(separator)}")
  whole_rows = unquoted.lines().count(line => {
    cells = line.split(separator).list()
    cells.size >= row.size and cells.any(cell => unicode.trim(cell).parse_digits(10) is not none)
  })

  whole_rows > 1
}

fn read_rows(file: Str, columns: [Text]) -> List<Row> {
  separator = csv.guess_separator(file)
  var reader = csv.named_reader(file, separator)
  reader.rename_columns(name => unicode.trim(name).lower_ascii())
  missing = columns.filter(name => not reader.names.has(name))
  problems.fail_if_any(missing.map(name => Problem {
    line: none,
    message: "no column is named {name}",
  }))

  var found = List<Row>()
  while reader.next() {
    if reader.row.all(cell => cell.is_blank()) { continue }
    if holds_several_rows(reader.row, separator) {
      message = "a quote opens a cell that takes in what looks like another row"
      fail Problems { all: [problems.at(reader.line, message)] }
    }

    cells: List<Text> = columns.map(name => {
      copy unicode.trim(reader.get(name) else panic("a missing column was refused above"))
    })

    found.push(Row { line: reader.line, cells })
  }

  found
}

pub fn Row.problem(self, message: Str) -> Problem { problems.at(@line, message) }

pub fn Row.whole_number(self, column: Str, cell: Str) -> Int {
  claim if succeeds { result >= 0 }

  cell.parse_digits(10) else fail @problem("{column} has to be a whole number, not \"{cell}\"")
}
