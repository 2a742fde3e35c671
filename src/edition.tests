import ./book
import ./helpers { adjoining_readings }
import ./recordings { Clip }

test "each volume counts from zero, and no clip runs from one into the next" {
  book = book.parse("title T\nh1 a A\ns b B.\nnote n N.\nh1 c C\ns d D.")
  readings = adjoining_readings(book, each_ms: 10)
  [first, second] = assemble(book, readings, 30).volumes else panic("expected two volumes")
  expect first.playlist(:full).clips == [Clip { recording: "r", start: 0, end: 30 }]
  expect first.playlist(:no_notes).clips == [Clip { recording: "r", start: 0, end: 20 }]
  expect second.full.clips == [Clip { recording: "r", start: 30, end: 50 }]
  expect second.full.cues.filter_map(cue => cue?.playlist_ms) == [0, 10]
}
