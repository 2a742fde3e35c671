import ./helpers { parse_inputs }
import ./pauses
import ./selection

fn sheet_for(book_file: Str, rows: Str) -> List<Text> {
  (book, takes) = parse_inputs(rows, book_file)
  readings = pauses.keep_short(book, selection.select(book, takes), takes, max_ms: 0)
  sheet(list(readings, takes)).lines().map(line => "{line}")
}

test "lists what has no approved take, with where it is and why" {
  book_file = "title T\ns a A.\npage iv\npage v\nh1 b Ön\ns c C.\npage vi\nnote d D.\ns e E."
  rows = """
    b,1,r,0,1,rejected
    c,1,r,1,2,approved
    c,2,r,2,3,rejected
    d,1,r,3,4,pending
    d,2,r,4,5,rejected
    """

  expect sheet_for(book_file, rows) == [
    "sentence;kind;reason;page;heading;text",
    "a;sentence;not recorded;;;A.",
    "b;heading;rejected;v;Ön;Ön",
    "d;note;awaiting approval;v;Ön;D.",
    "e;sentence;not recorded;vi;Ön;E.",
  ]
}

test "a spreadsheet won't split a sentence or run it as a formula" {
  expect sheet_for("title T\ns a =1; \"två\"", "")[1].ends_with(`;"'=1; ""två"""`)
}
