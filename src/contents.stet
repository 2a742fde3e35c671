// The table of contents, which says which volume has each heading and page.

import json { Json }
import ./edition { Edition }

pub data VolumeEntry { number: Int, full_ms: Int, no_notes_ms: Int }
pub data Heading { label: Text, sentence: Text, level: Int, volume: Int }
pub data Page { label: Text, sentence: Text, volume: Int }

pub data Contents {
  title: Text,
  author: Text?,
  is_complete: Bool,
  volumes: List<VolumeEntry> = [],
  headings: List<Heading> = [],
  pages: List<Page> = [],
}

pub Contents is Json

pub spec fn lists_volumes(contents: Contents, book: Edition) -> Bool {
  contents.volumes.size == book.volumes.size and every index, entry in contents.volumes {
    entry.number == index + 1
      and entry.full_ms == book.volumes[index].full.length
      and entry.no_notes_ms == book.volumes[index].no_notes.length
  }
}

pub fn build(book: Edition, is_complete: Bool) -> Contents {
  claim result.is_complete == is_complete and lists_volumes(result, book)

  var contents = Contents { title: book.title, author: book.author, is_complete }
  for index, volume in book.volumes {
    number = index + 1
    contents.volumes.push(VolumeEntry {
      number,
      full_ms: volume.full.length,
      no_notes_ms: volume.no_notes.length,
    })

    for reading in volume.readings {
      sentence = reading.sentence
      if sentence.role is :heading(level) {
        contents.headings.push(Heading {
          label: sentence.text,
          sentence: sentence.id,
          level,
          volume: number,
        })
      }

      for page in sentence.pages {
        contents.pages.push(Page { label: page, sentence: sentence.id, volume: number })
      }
    }
  }

  contents
}
