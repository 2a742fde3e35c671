// What DAISY needs of the inputs, beyond what the playlists do.

import ./book { Book, Catalog, Level }
import ./problems { Problem }
import ./timing_log { Take }

pub data Metadata {
  title: Text,
  author: Text?,
  identifier: Text,
  language: Text,
  publisher: Text,
  date: Text,
}

fn missing_lines(catalog: Catalog) -> List<Problem> {
  lines = [
    ("identifier", catalog.identifier),
    ("language", catalog.language),
    ("publisher", catalog.publisher),
    ("date", catalog.date),
  ]

  lines
    .filter(((_, value)) => value is none)
    .map(((keyword, _)) => Problem { line: none, message: "DAISY needs the book's {keyword}" })
}

fn misplaced_headings(book: Book) -> List<Problem> {
  var found = List<Problem>(), previous: Level? = none
  for at, sentence in book.sentences {
    if at == 0 and sentence.role is not :heading(1) {
      found.push(problems.at(book.line_of(sentence), "DAISY needs the first sentence to be an h1"))
    }

    :heading(level) = sentence.role else continue
    if previous is some(above) and level > above + 1 {
      found.push(
        problems.at(
          book.line_of(sentence),
          "DAISY can't have an h{level} straight after an h{above}",
        )
      )
    }

    previous = level
  }

  found
}

// Fails with all that keeps the book from being written as DAISY.
pub fn metadata(book: Book) -> Metadata {
  catalog = book.catalog
  problems.fail_if_any(missing_lines(catalog) + misplaced_headings(book))
  Metadata {
    title: book.title,
    author: book.author,
    identifier: catalog.identifier else panic("a missing line was refused above"),
    language: catalog.language else panic("a missing line was refused above"),
    publisher: catalog.publisher else panic("a missing line was refused above"),
    date: catalog.date else panic("a missing line was refused above"),
  }
}

fn is_playable(recording: Str) -> Bool {
  recording.last_bytes(4).lower_ascii() is ".wav" | ".mp2" | ".mp3"
}

// Fails if a chosen take is in a recording that DAISY can't play. It names each of those once, at
// the first row that approves chosen audio in it, which may be an earlier take with the same clip.
pub fn check_recordings(chosen: [Take?], takes: [Take]) {
  var found = List<Problem>(), named = Set<Text>()
  for logged in takes {
    name = logged.clip.recording
    is_heard = logged.status is :approved and chosen[logged.sentence]?.clip == logged.clip
    if is_heard and not is_playable(name) and not named.has(name) {
      named.add(name)
      found.push(problems.at(logged.line, "DAISY plays only .wav, .mp2 and .mp3, not \"{name}\""))
    }
  }

  problems.fail_if_any(found)
}
