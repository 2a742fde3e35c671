import ./problems { Problems }

pub const not_one_line = "a quote isn't closed on its line, and a row has to be on one line"

// Returns the mistakes that `reading` fails with, each as "LINE: MESSAGE".
pub fn mistakes(reading: fn() fails Problems) -> List<Text> {
  reading() catch found {
    return found.all.map(problem => {
      if problem.line is some(line) { "{line}: {problem.message}" } else { problem.message }
    })
  }

  []
}
