// The places that a listener can jump to in one playlist.

import json { Json }
import ./playlist { Cue, Playlist, Version }
import ./selection { Reading }

pub data Point {
  label: Text,              // a page's number, or else the text of the sentence
  sentence: Text,           // the id of the sentence that it lands on
  start: Cue?,              // none while that sentence isn't recorded
  level: Int? = none,       // for a heading
  skip_to_ms: Int? = none,  // for a note: where to go on, to skip the rest of the notes here
}

pub Point is Json

pub data Navigation { headings: List<Point>, pages: List<Point>, sentences: List<Point> }

pub Navigation is Json

// Whether the point has the cue of the sentence that it names. `playlist.build` claims that the
// cues are exact.
pub spec fn is_on_its_sentence(point: Point, readings: [Reading], cues: [Cue?]) -> Bool {
  any at, reading in readings {
    at < cues.size and point.sentence == reading.sentence.id and point.start == cues[at]
  }
}

pub spec fn are_on_their_sentences(points: [Point], readings: [Reading], cues: [Cue?]) -> Bool {
  every point in points { is_on_its_sentence(point, readings, cues) }
}

pub spec fn targets(points: [Point]) -> [(Text, Text)] {
  points.map(point => (point.label, point.sentence))
}

fn headings(readings: [Reading], cues: [Cue?]) -> List<Point> {
  require cues.size == readings.size

  claim are_on_their_sentences(result, readings, cues)
  claim targets(result) == readings
    .filter(reading => reading.sentence.role is :heading(_))
    .map(reading => (reading.sentence.text, reading.sentence.id))

  var points = List<Point>()
  for at, reading in readings {
    if reading.sentence.role is :heading(level) {
      points.push(Point {
        label: reading.sentence.text,
        sentence: reading.sentence.id,
        start: cues[at],
        level,
      })
    }
  }

  points
}

pub spec fn page_targets(reading: Reading) -> [(Text, Text)] {
  reading.sentence.pages.map(page => (page, reading.sentence.id))
}

fn pages(readings: [Reading], cues: [Cue?]) -> List<Point> {
  require cues.size == readings.size

  claim are_on_their_sentences(result, readings, cues)
  claim targets(result) == readings.flat_map(reading => page_targets(reading))

  var points = List<Point>()
  for at, reading in readings {
    points.append(reading.sentence.pages.map(page => Point {
      label: page,
      sentence: reading.sentence.id,
      start: cues[at],
    }))
  }

  points
}

// For each reading, returns where the next played sentence that isn't a note starts, or else where
// the playlist ends.
fn resume_times(readings: [Reading], list: Playlist) -> List<Int> {
  var times = List.filled(readings.size, 0), next = list.length
  for at, reading in reverse readings {
    times[at] = next
    if not reading.sentence.is_note() and list.cues[at] is some(cue) { next = cue.playlist_ms }
  }

  times
}

fn sentences(readings: [Reading], list: Playlist, version: Version) -> List<Point> {
  require list.cues.size == readings.size

  claim are_on_their_sentences(result, readings, list.cues)
  claim targets(result)
    == readings
      .filter(reading => version is :full or reading.sentence.role is not :note)
      .map(reading => (reading.sentence.text, reading.sentence.id))

  resume_at = resume_times(readings, list)
  var points = List<Point>()
  for at, reading in readings {
    is_note = reading.sentence.is_note()
    if is_note and version is :no_notes { continue }
    points.push(Point {
      label: reading.sentence.text,
      sentence: reading.sentence.id,
      start: list.cues[at],
      skip_to_ms: if is_note { resume_at[at] } else { none },
    })
  }

  points
}

// `list` is the playlist that was built from these readings, for this version.
pub fn build(readings: [Reading], list: Playlist, version: Version) -> Navigation {
  require list.cues.size == readings.size

  claim are_on_their_sentences(result.headings, readings, list.cues)
  claim are_on_their_sentences(result.pages, readings, list.cues)
  claim are_on_their_sentences(result.sentences, readings, list.cues)

  Navigation {
    headings: headings(readings, list.cues),
    pages: pages(readings, list.cues),
    sentences: sentences(readings, list, version),
  }
}
