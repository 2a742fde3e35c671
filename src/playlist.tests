import ./book { Role, Sentence }

fn clip(recording: Str, start: Int, end: Int) -> Clip { Clip { recording, start, end } }

fn reading(role: Role, take own: Clip?) -> Reading {
  Reading { sentence: Sentence { id: "x", role, text: "X." }, clip: own }
}

fn cue(playlist_ms: Int, clip_index: Size, recording_ms: Int) -> Cue? {
  Cue { playlist_ms, clip_index, recording_ms }
}

test "a note that was read in place splits a clip when notes are off" {
  readings = [
    reading(:body, clip("r", 100, 110)),
    reading(:note, clip("r", 110, 130)),
    reading(:body, clip("r", 130, 135)),
  ]

  expect build(readings, :full) == Playlist {
    clips: [clip("r", 100, 135)],
    cues: [cue(0, 0, 100), cue(10, 0, 110), cue(30, 0, 130)],
    length: 35,
  }

  expect build(readings, :no_notes) == Playlist {
    clips: [clip("r", 100, 110), clip("r", 130, 135)],
    cues: [cue(0, 0, 100), none, cue(10, 1, 130)],
    length: 15,
  }
}

test "clips on either side of a note from another recording join when notes are off" {
  readings = [
    reading(:body, clip("r", 0, 10)),
    reading(:note, clip("notes", 10, 30)),
    reading(:body, clip("r", 10, 15)),
  ]

  expect build(readings, :full).clips.size == 3
  expect build(readings, :no_notes).clips == [clip("r", 0, 15)]
}

test "a gap of one millisecond isn't joined" {
  readings = [reading(:body, clip("r", 0, 10)), reading(:body, clip("r", 11, 20))]
  expect build(readings, :full).clips == [clip("r", 0, 10), clip("r", 11, 20)]
}

test "an unrecorded sentence has no cue" {
  readings = [reading(:heading(1), none), reading(:body, clip("r", 5, 10))]
  expect build(readings, each(Version.all)).cues == [none, cue(0, 0, 5)]
}
