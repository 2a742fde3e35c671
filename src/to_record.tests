import ./book
import ./recordings
import ./selection
import ./timing_log

fn sheet_for(book_file: Str, rows: Str) -> List<Text> {
  text = book.parse(book_file)
  takes = timing_log.parse(
    "sentence,take,recording,start_ms,end_ms,status\n{rows}",
    text,
    recordings.parse("recording,length_ms\nr,100"),
  )

  sheet(list(selection.select(text, takes), takes)).lines().map(line => "{line}")
}

test "lists what has no approved take, with where it is and why" {
  text = "title T\ns a A.\npage iv\npage v\nh1 b Ön\ns c C.\npage vi\nnote d D.\ns e E."
  rows = """
    b,1,r,0,1,rejected
    c,1,r,1,2,approved
    c,2,r,2,3,rejected
    d,1,r,3,4,pending
    d,2,r,4,5,rejected
    """

  expect sheet_for(text, rows) == [
    "sentence;kind;reason;page;heading;text",
    "a;sentence;not recorded;;;A.",
    "b;heading;rejected;v;Ön;Ön",
    "d;note;awaiting approval;v;Ön;D.",
    "e;sentence;not recorded;vi;Ön;E.",
  ]
}

test "a spreadsheet won't split a sentence or run it as a formula" {
  expect sheet_for("title T\ns a =1; \"två\"", "")[1].ends_with(`;"'=1; ""två"""`)
}
