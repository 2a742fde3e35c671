import ./helpers { mistakes, not_one_line }

type Remark = empty | plain | ditto | opening_quote | closing_quote
type Remarks = List<Remark> where it.size <= 5

fn typed(remark: Remark) -> Str { ["", "bra", `"`, `"bra`, `bra"`][Int(remark)] }

test "rows that were typed by hand are all read, or else refused" (remarks: Remarks) {
  separator = each(",", ";")
  remark_at = each(0..3)
  var header: List<Text> = ["name", "ms"]
  header.insert(remark_at, "remark")
  var file = header.join(separator), expected = List<Row>()
  for at, remark in remarks {
    var cells: List<Text> = ["r{at}", "{at}"]
    expected.push(Row { line: at + 2, cells })
    cells.insert(remark_at, typed(remark))
    file.add("\n{cells.join(separator)}")
  }

  found = rows(file, ["name", "ms"]) catch _ {
    expect file.contains(`"`)
    return
  }

  expect found == expected
}

type Piece = word | number | comma | semicolon | quote | lf | cr_lf | cr
type Pieces = List<Piece> where it.size <= 6

test "a quoted cell in any row and column may hold anything but a line break" (pieces: Pieces) {
  separator = each(",", ";")
  row_at = each(0..3)
  column_at = each(0..3)
  text = pieces.map(piece => ["bra", "7", ",", ";", `""`, "\n", "\r\n", "\r"][Int(piece)]).join("")
  var sheet: List<List<Text>> = [["name", "remark", "ms"], ["", "", ""], ["a", "", "1"]]
  sheet[row_at][column_at] = "\"{sheet[row_at][column_at]}{text}\""
  file = sheet.map(cells => cells.join(separator)).join(each("\n", "\r\n"))
  if pieces.any(piece => piece is :lf | :cr_lf | :cr) {
    expect mistakes(() => { _ = rows(file, ["name", "ms"]) }) == ["{row_at + 1}: {not_one_line}"]
  } else if column_at == 1 {
    expect rows(file, ["name", "ms"]).last() == Row { line: 3, cells: ["a", "1"] }
  }
}

test "a remark of several lines is refused where its row starts, whatever follows it" {
  remark = each("hosta\nta om", "hosta\r\nlågt, brus, ta om", "se sidan\n12, 13")
  ending = each(`"`, `" igen`, `",extra`, "")
  expect mistakes(() => {
    _ = rows("name,ms,remark\na,1,\"{remark}{ending}\nb,2,", ["name"])
  }) == ["2: {not_one_line}"]
}

test "empty lines are skipped but counted, and only the file starts with a byte-order mark" {
  expect rows("\u{feff}\r\n\nname,ms\n\na,1\r\n\r\n\u{feff}b,2\n", ["name"])
    == [Row { line: 5, cells: ["a"] }, Row { line: 7, cells: ["\u{feff}b"] }]
}

type Filler = empty | word | commas | semicolons | bars | tabs
type Fillers = List<(Filler, u8)> where it.size <= 3

test "other columns make no difference, whatever they hold" (fillers: Fillers) {
  separator = each(",", ";")
  var header: List<Text> = ["name", "ms"], cells: List<Text> = ["a", "1"]
  for (filler, place) in fillers {
    text = ["", "a", "a,b,c,d,e,f", "a;b;c;d;e;f", "a|b|c|d|e|f", "a\tb\tc\td\te\tf"][Int(filler)]
    cell = if text.contains(separator) { "\"{text}\"" } else { "{text}" }
    at = Int(place) % (header.size + 1)
    header.insert(at, cell)
    cells.insert(at, cell)
  }

  expect rows("{header.join(separator)}\n{cells.join(separator)}", ["name", "ms"])
    == [Row { line: 2, cells: ["a", "1"] }]
}

test "a sheet is refused if it's unclear which cell is meant" {
  cases = [
    ("name,ms, MS\na,1,2", "1: two columns have the same name"),
    ("name,ms\na,1,5", "2: a row has a different number of cells than the header"),
    ("name,remark,ms\na,1", "2: a row has a different number of cells than the header"),
  ]

  (file, mistake) = cases[each(0..3)]
  expect mistakes(() => { _ = rows(file, ["name", "ms"]) }) == [mistake]
}

test "a header's names may be quoted, with any separator" {
  file = "\"name\" \"ms\"\na 1".replace(" ", each(",", ";", "\t", "|"))
  expect rows(file, ["ms"]) == [Row { line: 2, cells: ["1"] }]
  expect mistakes(() => { _ = rows(file, ["take"]) }) == ["no column is named take"]
}

test "a header that isn't on one line is refused as that, with any separator" {
  header = "\"name\" \"ms\" \"remark{each("", "\r\"")}".replace(" ", each(",", ";", "\t", "|"))
  expect mistakes(() => { _ = rows("{header}\n", ["name", "ms"]) }) == ["1: {not_one_line}"]
}
