import ./helpers { mistakes, not_one_line }

fn mistakes_in(file: Str) -> List<Text> {
  mistakes(() => { _ = parse(file) })
}

test "reads each recording's length" {
  recordings = parse("recording,length_ms\na.wav,1500\ndag 2/ö.wav,7\n")
  expect recordings.length_of("a.wav") == 1500
  expect recordings.length_of("dag 2/ö.wav") == 7
  expect recordings.length_of("b.wav") is none
}

test "reads a sheet that a Swedish spreadsheet saved" {
  recordings = parse("\u{feff}Length_ms;Studio; Recording\r\n1500;A, B; a.wav \r\n;;\r\n")
  expect recordings.length_of("a.wav") == 1500
}

test "reports every bad row" {
  expect mistakes_in("recording,length_ms\na,1\na,2\nb,1.5\nc,-1\nd,9007199254740991\n") == [
    "3: the recording \"a\" is listed twice",
    "4: length_ms has to be a whole number, not \"1.5\"",
    "5: length_ms has to be a whole number, not \"-1\"",
    "6: the recordings add up to more than 9007199254740991 ms",
  ]
}

test "the limit is on all the recordings together" {
  expect mistakes_in("recording,length_ms\na,9007199254740989\nb,1\nc,1\nd,1\n")
    == ["5: the recordings add up to more than 9007199254740991 ms"]
}

test "a name has to be a plain path inside the audio folder" {
  name = each("", "/a.wav", "./a.wav", "../a.wav", "x//a.wav", "a\u{7f}.wav")
  expect mistakes_in("recording,length_ms\n{name},1\n")
    == ["2: expected the path of a file inside the audio folder, such as day1/a.wav"]
}

type Piece = word | dot | slash | backslash
type Pieces = List<Piece> where it.size <= 7

// Follows a path as Windows does, and returns how a URL names the place that it leads to.
fn followed(path: Str) -> Text {
  var steps = List<Str>()
  for step in path.split_in(ascii_set(`/\`)) {
    match step {
      "" | "." => {}
      ".." => { _ = steps.pop() }
      else => steps.push(step)
    }
  }

  steps.join("/")
}

test "a name is accepted just if a link by that name leads to the file that's meant" (
  pieces: Pieces,
) {
  name = pieces.map(piece => ["ö", ".", "/", `\`][Int(piece)]).join("")
  is_accepted = mistakes_in("recording,length_ms\n{name},1\n").is_empty()
  expect is_accepted == (name != "" and followed(name) == name)
}

test "reports a missing column and broken CSV" {
  expect mistakes_in("recording,seconds\n") == ["no column is named length_ms"]
  expect mistakes_in("") == ["no column is named recording", "no column is named length_ms"]
  expect mistakes_in("recording,length_ms\n\"a,1\n") == ["2: {not_one_line}"]
  expect mistakes_in("recording,length_ms\n\"a\nb.wav\",1\n") == ["2: {not_one_line}"]
}

test "two columns of remarks, or commas in one's name, don't get a sheet refused" {
  file = each(
    "recording;length_ms;Kommentar;Kommentar\na.wav;1500;;",
    "recording;length_ms;Studio, rum, dag, tid\na.wav;1500;A, B, måndag, fm",
  )

  expect mistakes_in(file) == []
}
