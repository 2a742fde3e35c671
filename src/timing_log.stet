// The narrator's log, which has a row for each take of each sentence.

import ./book { Book }
import ./problems { Problem }
import ./recordings { Clip, Recordings }
import ./sheet { Row }

pub type Status = approved | pending | rejected

pub data Take {
  sentence: Size,  // its position in the book
  number: Int,
  status: Status,
  clip: Clip,
  line: Int,
}

const columns: List<Text> = ["sentence", "take", "recording", "start_ms", "end_ms", "status"]

fn clip_within(recordings: Recordings, name: Str, start: Int, end: Int, row: Row) -> Clip {
  require start >= 0

  // No playlist asks for audio that isn't there.
  claim if succeeds {
    recordings.length_of(result.recording) is some(ms) and result.end <= ms
  }

  length = recordings.length_of(name) else fail row.problem("no recording is named \"{name}\"")
  if end <= start { fail row.problem("the take has to end after it starts") }
  if end > length {
    fail row.problem("the take ends at {end} ms, but \"{name}\" ends at {length} ms")
  }

  Clip { recording: name, start, end }
}

fn parse_take(row: Row, positions: Map<Text, Size>, recordings: Recordings) -> Take {
  [id, number, recording, start, end, status] =
    row.cells else panic("a row has a cell for each column")
  Take {
    sentence: positions.get(id) else fail row.problem("the book has no sentence \"{id}\""),
    number: row.whole_number("take", number),
    clip: clip_within(
      recordings,
      recording,
      row.whole_number("start_ms", start),
      row.whole_number("end_ms", end),
      row,
    ),
    status: Status.from_name(status.lower_ascii())
      else fail row.problem("status has to be approved, pending or rejected, not \"{status}\""),
    line: row.line,
  }
}

// Whether the take is the one that a row describes, given its cells in the order of `columns`.
pub spec fn is_logged_as(logged: Take, cells: [Text], book: Book) -> Bool {
  cells is [id, number, recording, start, end, status]
    and logged.sentence < book.sentences.size
    and book.sentences[logged.sentence].id == id
    and number.parse_digits(10) == logged.number
    and recording == logged.clip.recording
    and start.parse_digits(10) == logged.clip.start
    and end.parse_digits(10) == logged.clip.end
    and Status.from_name(status.lower_ascii()) == logged.status
}

pub fn parse(file: Str, book: Book, recordings: Recordings) -> List<Take> {
  // No row is dropped, or given to another sentence.
  claim if succeeds and sheet.rows(file, columns) returns rows {
    result.size == rows.size and every at, row in rows { is_logged_as(result[at], row.cells, book) }
  }

  // No two takes of a sentence tie for the latest.
  claim if succeeds {
    result.all_distinct(logged => (logged.sentence, logged.number))
  }

  claim if succeeds {
    every logged in result {
      recordings.length_of(logged.clip.recording) is some(ms) and logged.clip.end <= ms
    }
  }

  var positions = Map<Text, Size>()
  for position, sentence in book.sentences {
    invariant every id, at in positions { at < book.sentences.size and book.sentences[at].id == id }

    positions[sentence.id] = position
  }

  var takes = List<Take>(), line_by_take = Map<(Int, Int), Int>(), found = List<Problem>()
  rows = sheet.rows(file, columns)
  for at, row in rows {
    invariant if found.size == 0 {
      takes.size == at and every done in 0..at { is_logged_as(takes[done], rows[done].cells, book) }
    }

    invariant every logged in takes { line_by_take.has((logged.sentence, logged.number)) }

    next = parse_take(row, positions, recordings) catch problem {
      found.push(problem)
      continue
    }

    if line_by_take.get((next.sentence, next.number)) is some(first_line) {
      id = book.sentences[next.sentence].id
      found.push(row.problem("take {next.number} of \"{id}\" is already on line {first_line}"))
      continue
    }

    line_by_take[(next.sentence, next.number)] = row.line
    takes.push(next)
  }

  problems.fail_if_any(found)
  takes
}
