import ./book
import ./helpers { adjoining_readings }

const sample =
  "title T\npage 1\nh1 a A\ns b B.\nnote m M.\npage 2\npage 3\nnote n N.\nh2 c C\nnote o O."

// Each sentence takes 10 ms, and they were read in order, but for those in `unrecorded`.
fn navigate(version: Version, unrecorded: [Text] = []) -> Navigation {
  var readings = adjoining_readings(book.parse(sample), each_ms: 10, from_ms: 100)
  for edit reading in readings {
    if unrecorded.has(reading.sentence.id) { reading.clip = none }
  }

  build(readings, playlist.build(readings, version), version)
}

fn starts(points: [Point]) -> Text {
  points
    .map(point => {
      if point.start is some(cue) {
        "{point.label}@{cue.playlist_ms}"
      } else {
        "{point.label}@nowhere"
      }
    })
    .join(" ")
}

test "points with notes on" {
  found = navigate(:full)
  expect starts(found.headings) == "A@0 C@40" and starts(found.pages) == "1@0 2@40 3@40"
  expect starts(found.sentences) == "A@0 B.@10 M.@20 N.@30 C@40 O.@50"
  expect found.headings.map(point => point.level) == [1, 2]
}

test "points with notes off" {
  found = navigate(:no_notes)
  expect starts(found.headings) == "A@0 C@20" and starts(found.pages) == "1@0 2@20 3@20"
  expect starts(found.sentences) == "A@0 B.@10 C@20"
}

test "skipping a note goes on at the next sentence, or at the end" {
  expect navigate(:full).sentences.map(point => point.skip_to_ms) == [none, none, 40, 40, none, 60]
}

test "a point never borrows another sentence's start" {
  found = navigate(each(Version.all), unrecorded: ["c"])
  expect starts(found.headings) == "A@0 C@nowhere"
  expect starts(found.pages) == "1@0 2@nowhere 3@nowhere"
}

test "a point as JSON" {
  expect json.encode(navigate(:no_notes).headings[1])
    == `{"label":"C","sentence":"c","start":{"playlist_ms":20,"clip_index":1,"recording_ms":140},"level":2}`
}
