import ./helpers { mistakes, parse_inputs }

// Returns what each of the sentences a, b and c plays.
fn played(rows: Str) -> List<Text> {
  (book, takes) = parse_inputs(rows)
  select(book, takes).map(choice => {
    if choice?.clip is some(clip) { "{clip.recording} {clip.start}" } else { "nothing" }
  })
}

test "the highest approved take wins, wherever it is in the log" {
  rows = """
    a,10,r,0,10,approved
    a,9,r,10,20,approved
    b,1,r,20,30,approved
    b,2,q,0,10,approved
    b,3,q,10,20,rejected
    b,4,q,20,30,pending
    c,1,r,30,40,pending
    """

  expect played(rows) == ["r 0", "q 0", "nothing"]
}

test "takes that aren't played may overlap" {
  expect played(
    "a,1,r,0,15,approved\na,2,r,0,10,approved\nb,1,r,10,20,approved\nc,1,r,5,20,rejected"
  ) == ["r 0", "r 10", "nothing"]
}

test "an overlap names both sentences" {
  expect mistakes(() => { _ = played("b,1,r,9,20,approved\na,1,r,0,10,approved") })
    == ["2: the take of \"b\" overlaps that of \"a\", on line 3"]
}

test "three takes are refused exactly when some millisecond would play twice" {
  places = [("q", 0, 2), ("r", 0, 1), ("r", 0, 4), ("r", 1, 2), ("r", 1, 3), ("r", 2, 4)]
  picks = [places[each(0..6)], places[each(0..6)], places[each(0..6)]]
  var rows = "", heard = List<(Text, Int)>()
  for at, (recording, start, end) in picks {
    rows.add("{["a", "b", "c"][at]},1,{recording},{start},{end},approved\n")
    for ms in start..end { heard.push((recording, ms)) }
  }

  expect mistakes(() => { _ = played(rows) }).is_empty() == (Set.of(heard).size == heard.size)
}
