import ./problems { Problems }

// Returns the mistakes that `reading` fails with, each as "LINE: MESSAGE".
pub fn mistakes(reading: fn() fails Problems) -> List<Text> {
  reading() catch found {
    return found.all.map(problem => {
      if problem.line is some(line) { "{line}: {problem.message}" } else { problem.message }
    })
  }

  []
}
