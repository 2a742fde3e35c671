// The narrator's log, which has a row for each take of each sentence.

import ./book { Book }
import ./problems { Problem }
import ./recordings { Clip, Recordings }
import ./sheet { Row }

pub type Status = approved | pending | rejected

pub data Take {
  sentence: Size,  // its position in the book
  number: Int,
  status: Status,
  clip: Clip,
  line: Int,
}

const columns: List<Text> = ["sentence", "take", "recording", "start_ms", "end_ms", "status"]

fn clip_within(recordings: Recordings, name: Str, start: Int, end: Int, row: Row) -> Clip {
  require start >= 0

  // No playlist asks for audio that isn't there.
  claim if succeeds {
    recordings.length_of(result.recording) is some(ms) and result.end <= ms
  }

  length = recordings.length_of(name) else fail row.problem("no recording is named \"{name}\"")
  if end <= start { fail row.problem("the take has to end after it starts") }
  if end > length {
    fail row.problem("the take ends at {end} ms, but \"{name}\" ends at {length} ms")
  }

  Clip { recording: name, start, end }
}

fn parse_take(row: Row, positions: Map<Text, Size>, recordings: Recordings) -> Take {
  [id, number, recording, start, end, status] =
    row.cells else panic("a row has a cell for each column")
  Take {
    sentence: positions.get(id) else fail row.problem("the book has no sentence \"{id}\""),
    number: row.whole_number("take", number),
    clip: clip_within(
      recordings,
      recording,
      row.whole_number("start_ms", start),
      row.whole_number("end_ms", end),
      row,
    ),
    status: Status.from_name(status.lower_ascii())
      else fail row.problem("status has to be approved, pending or rejected, not \"{status}\""),
    line: row.line,
  }
}

pub fn parse(file: Str, book: Book, recordings: Recordings) -> List<Take> {
  var positions = Map<Text, Size>()
  for position, sentence in book.sentences { positions[sentence.id] = position }

  var takes = List<Take>(), line_by_take = Map<(Int, Int), Int>(), found = List<Problem>()
  for row in sheet.rows(file, columns) {
    next = parse_take(row, positions, recordings) catch problem {
      found.push(problem)
      continue
    }

    first_line = line_by_take.get_or_insert((next.sentence, next.number), row.line)
    if first_line != row.line {
      id = book.sentences[next.sentence].id
      found.push(row.problem("take {next.number} of \"{id}\" is already on line {first_line}"))
    }

    takes.push(next)
  }

  problems.fail_if_any(found)
  takes
}
