import ./helpers { catalog_lines, mistakes }

fn mistakes_in(file: Str) -> List<Text> {
  mistakes(() => { _ = metadata(book.parse(file)) })
}

test "names each missing line" {
  expect mistakes_in("title T\nh1 a A") == [
    "DAISY needs the book's identifier",
    "DAISY needs the book's language",
    "DAISY needs the book's publisher",
    "DAISY needs the book's date",
  ]

  keyword = each("identifier", "language", "publisher", "date")
  expect mistakes_in(catalog_lines.replace(keyword, "#") + "h1 a A")
    == ["DAISY needs the book's {keyword}"]
}

test "the first sentence is an h1" {
  expect mistakes_in("{catalog_lines}page 1\n{each("s", "h2", "h6")} a A\nh1 b B")
    == ["7: DAISY needs the first sentence to be an h1"]
}

test "a heading goes at most one level deeper than the previous one" {
  expect mistakes_in("{catalog_lines}h1 a A\nh2 b B\nh2 c C\nh3 d D\ns e E.\nh1 f F\nh2 g G")
    .is_empty()
  expect mistakes_in("{catalog_lines}h1 a A\nh2 b B\nh1 c C\ns d D.\nh3 e E\nh4 f F\nh6 g G") == [
    "10: DAISY can't have an h3 straight after an h1",
    "12: DAISY can't have an h6 straight after an h4",
  ]
}

test is_playable {
  "a.wav"      => true
  "dag/ö.MP3"  => true
  "a.Mp2"      => true
  "a.mp4"      => false
  "a.wav.flac" => false
  "a.wav/b"    => false
  "wav"        => false
  "åwav"       => false
}
