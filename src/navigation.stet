// The places that a listener can jump to in one playlist.

import json { Json }
import ./playlist { Cue, Playlist, Version }
import ./reading { Reading, has_unique_ids }

pub data Point {
  label: Text,              // a page's number, or else the text of the sentence
  sentence: Text,           // the id of the sentence that it lands on
  start: Cue?,              // none while that sentence isn't recorded
  level: Int? = none,       // for a heading
  skip_to_ms: Int? = none,  // for a note: where to go on, to skip the rest of the notes here
}

pub Point is Json

pub data Navigation { headings: List<Point>, pages: List<Point>, sentences: List<Point> }

pub Navigation is Json

// Whether the point has the cue of a sentence with the id that it names.
// `a_point_lands_on_its_own_sentence` says what that comes to for a listener.
pub spec fn is_on_its_sentence(point: Point, readings: [Reading], cues: [Cue?]) -> Bool {
  any at, reading in readings {
    at < cues.size and point.sentence == reading.sentence.id and point.start == cues[at]
  }
}

pub spec fn are_on_their_sentences(points: [Point], readings: [Reading], cues: [Cue?]) -> Bool {
  every point in points { is_on_its_sentence(point, readings, cues) }
}

pub spec fn targets(points: [Point]) -> [(Text, Text)] {
  points.map(point => (point.label, point.sentence))
}

pub spec fn has_every_heading(points: [Point], readings: [Reading]) -> Bool {
  points.map(point => (point.label, point.sentence, point.level))
    == readings
      .filter(reading => reading.sentence.role is :heading(_))
      .map(reading => (reading.sentence.text, reading.sentence.id, level_of(reading)))
}

pub spec fn level_of(reading: Reading) -> Int? {
  if reading.sentence.role is :heading(level) { Int(level) } else { none }
}

fn headings(readings: [Reading], cues: [Cue?]) -> List<Point> {
  require cues.size == readings.size

  claim are_on_their_sentences(result, readings, cues)
  claim has_every_heading(result, readings)

  var points = List<Point>()
  for at, reading in readings {
    if reading.sentence.role is :heading(level) {
      points.push(Point {
        label: reading.sentence.text,
        sentence: reading.sentence.id,
        start: cues[at],
        level,
      })
    }
  }

  points
}

pub spec fn page_targets(reading: Reading) -> [(Text, Text)] {
  reading.sentence.pages.map(page => (page, reading.sentence.id))
}

pub spec fn has_every_page(points: [Point], readings: [Reading]) -> Bool {
  targets(points) == readings.flat_map(reading => page_targets(reading))
}

fn pages(readings: [Reading], cues: [Cue?]) -> List<Point> {
  require cues.size == readings.size

  claim are_on_their_sentences(result, readings, cues)
  claim has_every_page(result, readings)

  var points = List<Point>()
  for at, reading in readings {
    points.append(reading.sentence.pages.map(page => Point {
      label: page,
      sentence: reading.sentence.id,
      start: cues[at],
    }))
  }

  points
}

// Where the first played sentence that isn't a note starts, of those from `from` on, or else where
// the playlist ends.
pub spec fn text_resumes(readings: [Reading], list: Playlist, from: Int) -> Int {
  decreases readings.size - from

  reading = readings.get(from) else return list.length
  if reading.sentence.role is not :note and list.cues.get(from) is some(some(cue)) {
    return cue.playlist_ms
  }

  text_resumes(readings, list, from + 1)
}

fn resume_times(readings: [Reading], list: Playlist) -> List<Int> {
  claim result.size == readings.size
  claim every at, ms in result { ms == text_resumes(readings, list, at + 1) }

  var times = List.filled(readings.size, 0), next = list.length
  for at, reading in reverse readings {
    times[at] = next
    if not reading.sentence.is_note() and list.cues[at] is some(cue) { next = cue.playlist_ms }
  }

  times
}

pub spec fn has_every_sentence(points: [Point], readings: [Reading], version: Version) -> Bool {
  targets(points)
    == readings
      .filter(reading => version is :full or reading.sentence.role is not :note)
      .map(reading => (reading.sentence.text, reading.sentence.id))
}

// Whether the point can be skipped just if it's a note's, and then to where the text goes on.
pub spec fn skips_just_notes(point: Point, readings: [Reading], list: Playlist) -> Bool {
  any at, reading in readings {
    point.sentence == reading.sentence.id
      and if reading.sentence.role is :note {
        point.skip_to_ms is some(ms) and ms == text_resumes(readings, list, at + 1)
      } else {
        point.skip_to_ms is none
      }
  }
}

fn sentences(readings: [Reading], list: Playlist, version: Version) -> List<Point> {
  require list.cues.size == readings.size

  claim are_on_their_sentences(result, readings, list.cues)
  claim has_every_sentence(result, readings, version)
  claim every point in result { skips_just_notes(point, readings, list) }

  resume_at = resume_times(readings, list)
  var points = List<Point>()
  for at, reading in readings {
    is_note = reading.sentence.is_note()
    if is_note and version is :no_notes { continue }
    points.push(Point {
      label: reading.sentence.text,
      sentence: reading.sentence.id,
      start: list.cues[at],
      skip_to_ms: if is_note { resume_at[at] } else { none },
    })
  }

  points
}

// Whether there's a point for each heading, page and sentence, in order and under its own label,
// and no other, and each has its sentence's cue.
pub spec fn is_exact(
  found: Navigation,
  readings: [Reading],
  list: Playlist,
  version: Version,
) -> Bool {
  has_every_heading(found.headings, readings)
    and has_every_page(found.pages, readings)
    and has_every_sentence(found.sentences, readings, version)
    and are_on_their_sentences(found.headings, readings, list.cues)
    and are_on_their_sentences(found.pages, readings, list.cues)
    and are_on_their_sentences(found.sentences, readings, list.cues)
    and every point in found.sentences { skips_just_notes(point, readings, list) }
}

// `list` is the playlist that was built from these readings, for this version.
pub fn build(readings: [Reading], list: Playlist, version: Version) -> Navigation {
  require list.cues.size == readings.size

  claim is_exact(result, readings, list, version)

  Navigation {
    headings: headings(readings, list.cues),
    pages: pages(readings, list.cues),
    sentences: sentences(readings, list, version),
  }
}

// Whichever sentence a point names, it leads to that one's first millisecond, or nowhere if that
// sentence isn't played. `edition.assemble` claims the first two conditions of every volume.
pub proof fn a_point_lands_on_its_own_sentence(
  found: Navigation,
  readings: [Reading],
  list: Playlist,
  version: Version,
  point: Point,
  at: Size,
) {
  require has_unique_ids(readings)
  require playlist.has_exact_cues(list.cues, list.clips, readings, version)
  require is_exact(found, readings, list, version)
  require found.headings.has(point) or found.pages.has(point) or found.sentences.has(point)
  require at < readings.size and readings[at].sentence.id == point.sentence

  claim if playlist.is_wanted(readings[at], version) and readings[at].clip is some(own) {
    point.start is some(cue)
      and playlist.lands_on(cue, own, playlist.wanted(readings[..at], version).size, list.clips)
  } else {
    point.start is none
  }
}
