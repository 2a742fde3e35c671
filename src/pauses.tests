import ./helpers { parse_inputs }

// Returns what each of the sentences a, b and c plays.
fn played(rows: Str, max_ms: Int) -> List<Text> {
  (book, takes) = parse_inputs(rows)
  keep_short(book, selection.select(book, takes), takes, max_ms).map(reading => {
    if reading.clip is some(clip) { "{clip.start}-{clip.end}" } else { "nothing" }
  })
}

test "a pause of at most the limit is kept, and a longer one is cut whole" {
  rows = "a,1,r,5,10,approved\nb,1,r,11,20,approved\nc,1,r,25,30,approved"
  expect played(rows, 0) == ["5-10", "11-20", "25-30"]
  expect played(rows, each(1, 4)) == ["5-11", "11-20", "25-30"]
  expect played(rows, 5) == ["5-11", "11-25", "25-30"]
}

test "there's no pause unless the next sentence is later in the same recording" {
  next = each("r,20,30,approved", "q,25,30,approved", "r,0,5,approved", "q,25,30,pending")
  expect played("a,1,r,10,20,approved\nb,1,{next}\nc,1,r,40,50,approved", 1000)[0] == "10-20"
}

test "a pause that holds another sentence is cut" {
  expect played("a,1,r,0,10,approved\nc,1,r,12,18,approved\nb,1,r,20,30,approved", 1000)
    == ["0-10", "20-30", "12-18"]
}

test "a pause is cut just if a take that isn't played has a millisecond in it" {
  status = each("approved", "pending", "rejected")
  recording = each("q", "r", "s")
  start = each(0..7)
  end = start + each(1..7)
  rows = "a,1,r,1,2,approved\nb,2,r,5,6,approved\nb,1,{recording},{start},{end},{status}"
  is_in_pause = recording == "r" and [2, 3, 4].any(ms => start <= ms < end)
  expect played(rows, 1000)[0] == if is_in_pause { "1-2" } else { "1-5" }
}

test "a long rejected take is found behind the shorter takes that start after it" {
  rows = "a,2,r,5,10,approved\nb,1,r,10,20,approved\nc,1,r,25,30,approved"
  expect played("{rows}\na,1,r,0,21,rejected", 1000)[1] == "10-20"
  expect played("{rows}\na,1,r,0,20,rejected", 1000)[1] == "10-25"
}
