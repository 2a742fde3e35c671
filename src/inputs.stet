// Reads the three input files, and finds their mistakes.

import cli
import io
import ./book { Book }
import ./daisy_input { Metadata }
import ./problems { Problems }
import ./recordings { Recordings }
import ./selection
import ./timing_log { Take }

pub type Inputs {
  pub readonly book: Book,
  pub readonly daisy_metadata: Metadata?,  // none unless DAISY was asked for
  pub readonly takes: List<Take>,          // all that are in the log
  pub readonly chosen: List<Take?>,        // the one that each sentence plays
}
  claim @takes.all(logged => logged.sentence < @book.sentences.size)
  claim @chosen.size == @book.sentences.size and selection.have_no_overlap(@chosen)
  claim every at, choice in @chosen { selection.is_latest_approved(choice?.clip, at, @takes) }

// An input can't be used. There's a line to show for each reason.
pub data BadInput { lines: List<Text> }

fn bad_input(file: cli.File, found: Problems) -> BadInput {
  BadInput {
    lines: found.all.map(problem => {
      place = if problem.line is some(line) { "{file.text()}:{line}" } else { "{file.text()}" }
      "{place}: {problem.message}"
    }),
  }
}

fn read_text(file: cli.File) -> Text {
  io.read_text(file.path()) catch e { fail BadInput { lines: [e.unquoted()] } }
}

fn read_book(file: cli.File, for_daisy: Bool) -> (Book, Metadata?) {
  book = book.parse(read_text(file))
  metadata: Metadata? = if for_daisy { daisy_input.metadata(book) } else { none }
  (book, metadata)
}

// Returns all the takes, and the chosen ones. A mistake among those is a mistake in the log.
fn read_log(
  file: cli.File,
  book: Book,
  recordings: Recordings,
  for_daisy: Bool,
) -> (List<Take>, List<Take?>) {
  takes = timing_log.parse(read_text(file), book, recordings)
  chosen = selection.select(book, takes)
  if for_daisy { daisy_input.check_recordings(chosen, takes) }
  (takes, chosen)
}

// Fails with the mistakes of the first bad file, so each is checked in full, for DAISY too, before
// the next is opened. The log comes last because it refers to the other two.
pub fn read_all(
  book_file: cli.File,
  recordings_file: cli.File,
  log_file: cli.File,
  for_daisy: Bool,
) -> Inputs {
  (book, daisy_metadata) = read_book(book_file, for_daisy) catch Problems(found) {
    fail bad_input(book_file, found)
  }

  recordings = recordings.parse(read_text(recordings_file)) catch Problems(found) {
    fail bad_input(recordings_file, found)
  }

  (takes, chosen) = read_log(log_file, book, recordings, for_daisy) catch Problems(found) {
    fail bad_input(log_file, found)
  }

  Inputs { book, daisy_metadata, takes, chosen }
}
