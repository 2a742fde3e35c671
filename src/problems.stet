// Mistakes in an input file. A reader goes on past a bad line or value, so that one run shows a
// producer many things to mend. That may not be all of them: a sheet stops at its first broken row,
// and the checks of a whole file wait until each of its lines is right.

// `line` is none if the mistake is in the file as a whole.
pub data Problem { line: Int?, message: Text }

pub data Problems { all: List<Problem> }

pub fn at(line: Int, message: Str) -> Problem { Problem { line, message } }

pub fn fail_if_any(found: [Problem]) {
  claim fails == (found.size > 0)

  if not found.is_empty() {
    fail Problems { all: found.sorted_by(problem => problem.line else 0) }
  }
}

// A line break in a name or a title would add a line to a playlist.
pub fn has_control_character(text: Str) -> Bool {
  text.bytes.any(byte => (byte < ' ' and byte != '\t') or byte == 0x7f)
}
