// What the tests of several modules share.

import ./book { Book }
import ./problems { Problems }
import ./reading { Reading }
import ./recordings { Clip }
import ./timing_log { Take }

pub const log_header = "sentence,take,recording,start_ms,end_ms,status\n"

// A book's first five lines, which are all that DAISY needs to know about it.
pub const catalog_lines = """
  title Prov
  identifier C90001
  language sv
  publisher Exempelbiblioteket
  date 2026-11-30

  """

pub const not_one_line = "a quote isn't closed on its line, and a row has to be on one line"

// Returns the mistakes that `reading` fails with, each as "LINE: MESSAGE".
pub fn mistakes(reading: fn() fails Problems) -> List<Text> {
  reading() catch found {
    return found.all.map(problem => {
      if problem.line is some(line) { "{line}: {problem.message}" } else { problem.message }
    })
  }

  []
}

// Reads a book and the rows of its log. The recordings are q, r and s, of 100 ms each.
pub fn parse_inputs(
  log_rows: Str,
  book_file: Str = "title T\ns a A.\ns b B.\ns c C.",
) -> (Book, List<Take>) {
  book = book.parse(book_file)
  recordings = recordings.parse("recording,length_ms\nq,100\nr,100\ns,100")
  takes = timing_log.parse(log_header + log_rows, book, recordings)
  (book, takes)
}

// The book as it's read straight through in the recording r, with no pauses.
pub fn adjoining_readings(book: Book, each_ms: Int, from_ms: Int = 0) -> List<Reading> {
  List.filled_by(book.sentences.size, at => {
    start = from_ms + at * each_ms
    clip = Clip { recording: "r", start, end: start + each_ms }
    Reading { sentence: book.sentences[at], clip }
  })
}
