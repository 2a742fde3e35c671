// The table of contents, which says which volume has each heading and page.

import json { Json }
import ./edition { Edition }
import ./navigation
import ./reading { Reading }

pub data VolumeEntry { number: Int, full_ms: Int, no_notes_ms: Int }
pub data Heading { label: Text, sentence: Text, level: Int, volume: Int }
pub data Page { label: Text, sentence: Text, volume: Int }

pub data Contents {
  title: Text,
  author: Text?,
  is_complete: Bool,
  volumes: List<VolumeEntry> = [],
  headings: List<Heading> = [],
  pages: List<Page> = [],
}

pub Contents is Json

pub spec fn lists_volumes(contents: Contents, edition: Edition) -> Bool {
  contents.volumes.size == edition.volumes.size and every index, entry in contents.volumes {
    entry.number == index + 1
      and entry.full_ms == edition.volumes[index].full.length
      and entry.no_notes_ms == edition.volumes[index].no_notes.length
  }
}

pub spec fn readings_of(edition: Edition, index: Int) -> [Reading] {
  if edition.volumes.get(index) is some(volume) { volume.readings } else { [] }
}

pub spec fn heading_rows(headings: [Heading]) -> [(Text, Text, Int?, Int)] {
  headings.map(heading => (heading.label, heading.sentence, some(heading.level), heading.volume))
}

pub spec fn page_rows(pages: [Page]) -> [(Text, Text, Int)] {
  pages.map(page => (page.label, page.sentence, page.volume))
}

pub spec fn headings_in(readings: [Reading], number: Int) -> [(Text, Text, Int?, Int)] {
  readings
    .filter(reading => reading.sentence.role is :heading(_))
    .map(
      reading => (reading.sentence.text, reading.sentence.id, navigation.level_of(reading), number)
    )
}

pub spec fn pages_in(readings: [Reading], number: Int) -> [(Text, Text, Int)] {
  readings.flat_map(
    reading => reading.sentence.pages.map(page => (page, reading.sentence.id, number))
  )
}

// Whether it lists every volume, and every heading and page with the volume that has it.
pub spec fn is_exact(contents: Contents, edition: Edition) -> Bool {
  indexes = range_list(0, edition.volumes.size)
  lists_volumes(contents, edition)
    and heading_rows(contents.headings)
      == indexes.flat_map(index => headings_in(readings_of(edition, index), index + 1))
    and page_rows(contents.pages)
      == indexes.flat_map(index => pages_in(readings_of(edition, index), index + 1))
}

pub fn build(edition: Edition, is_complete: Bool) -> Contents {
  claim result.is_complete == is_complete and is_exact(result, edition)

  var contents = Contents { title: edition.title, author: edition.author, is_complete }
  for index, volume in edition.volumes {
    invariant heading_rows(contents.headings)
      == range_list(0, index).flat_map(done => headings_in(readings_of(edition, done), done + 1))
    invariant page_rows(contents.pages)
      == range_list(0, index).flat_map(done => pages_in(readings_of(edition, done), done + 1))

    number = index + 1
    contents.volumes.push(VolumeEntry {
      number,
      full_ms: volume.full.length,
      no_notes_ms: volume.no_notes.length,
    })

    spec earlier = contents
    for at, reading in volume.readings {
      invariant heading_rows(contents.headings)
        == heading_rows(earlier.headings) + headings_in(volume.readings[..at], number)
      invariant page_rows(contents.pages)
        == page_rows(earlier.pages) + pages_in(volume.readings[..at], number)

      sentence = reading.sentence
      if sentence.role is :heading(level) {
        contents.headings.push(Heading {
          label: sentence.text,
          sentence: sentence.id,
          level,
          volume: number,
        })
      }

      for page in sentence.pages {
        contents.pages.push(Page { label: page, sentence: sentence.id, volume: number })
      }
    }
  }

  contents
}
