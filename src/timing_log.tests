import ./helpers { mistakes, parse_inputs }

fn takes_in(rows: Str) -> List<Take> { parse_inputs(rows).1 }

test "reads takes, up to a recording's last millisecond" {
  expect takes_in("b,2,r,0,40,Approved\na,2,r,40,100,pending") == [
    Take {
      sentence: 1,
      number: 2,
      status: :approved,
      clip: Clip { recording: "r", start: 0, end: 40 },
      line: 2,
    },
    Take {
      sentence: 0,
      number: 2,
      status: :pending,
      clip: Clip { recording: "r", start: 40, end: 100 },
      line: 3,
    },
  ]
}

test "a log can be empty before recording begins" { expect takes_in("").is_empty() }

test "reports every bad row" {
  rows = """
    a,1,r,0,10,rejected
    a,1,r,10,20,approved
    d,1,r,0,10,approved
    b,x,r,0,10,approved
    b,1,q.wav,0,10,approved
    b,1,r,-1,10,approved
    b,1,r,10,10,approved
    b,1,r,10,101,approved
    b,1,r,0,99999999999999999999,approved
    b,1,r,0,10,
    """

  expect mistakes(() => { _ = takes_in(rows) }) == [
    "3: take 1 of \"a\" is already on line 2",
    "4: the book has no sentence \"d\"",
    "5: take has to be a whole number, not \"x\"",
    "6: no recording is named \"q.wav\"",
    "7: start_ms has to be a whole number, not \"-1\"",
    "8: the take has to end after it starts",
    "9: the take ends at 101 ms, but \"r\" ends at 100 ms",
    "10: end_ms has to be a whole number, not \"99999999999999999999\"",
    "11: status has to be approved, pending or rejected, not \"\"",
  ]
}
