import ./book
import ./recordings { Clip }
import ./selection { Reading }

// Returns the files of a book that has one sentence in each volume.
fn files_of(title: Str, volume_count: Size) -> List<File> {
  text = book.parse("title {title}\n" + List.filled_by(volume_count, at => "s {at} A.").join("\n"))
  readings = List.filled_by(volume_count, at => Reading {
    sentence: text.sentences[at],
    clip: Clip { recording: "r", start: at, end: at + 1 },
  })

  files(edition.assemble(text, readings, 1), [], "..")
}

test "the next run knows all of a run's files, and no others" {
  written = files_of(each("T", `"Ön" \ {1}`), each(1, 2, 101))
  own = earlier_files(written[0].contents)
  expect own.keys() == written.map(file => file.name)
  expect written.all(file => file.contents.starts_with(own[file.name]))
}

test "another program's table of contents vouches for no file" {
  saved = each(
    "",
    `{"title": "T"}`,
    `{"title": "T", "is_complete": true}`,
    files_of("T", 1)[0].contents.replace(`"is_complete"`, `"mine": 1, "is_complete"`),
  )

  expect earlier_files(saved).is_empty()
}
