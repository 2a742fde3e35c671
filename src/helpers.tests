import ./problems { Problems }

pub const log_header = "sentence,take,recording,start_ms,end_ms,status\n"

// A book's first five lines, which are all that DAISY needs to know about it.
pub const catalog_lines = """
  title Prov
  identifier C90001
  language sv
  publisher Exempelbiblioteket
  date 2026-11-30

  """

pub const not_one_line = "a quote isn't closed on its line, and a row has to be on one line"

// Returns the mistakes that `reading` fails with, each as "LINE: MESSAGE".
pub fn mistakes(reading: fn() fails Problems) -> List<Text> {
  reading() catch found {
    return found.all.map(problem => {
      if problem.line is some(line) { "{line}: {problem.message}" } else { problem.message }
    })
  }

  []
}
