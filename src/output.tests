import ./book
import ./checksums
import ./recordings { Clip }
import ./selection { Reading }

// Returns the files of a book that has one sentence in each volume.
fn files_of(title: Str, volume_count: Size) -> List<File> {
  text = book.parse("title {title}\n" + List.filled_by(volume_count, at => "s {at} A.").join("\n"))
  readings = List.filled_by(volume_count, at => Reading {
    sentence: text.sentences[at],
    clip: Clip { recording: "r", start: at, end: at + 1 },
  })

  files(edition.assemble(text, readings, 1), [], "..")
}

test "the next run knows all of a run's files, and no others" {
  written = files_of(each("T", `"Ön" \ {1}`), each(1, 2, 101))
  own = checksums.parse(checksums.record(written))
  expect own.size == written.size + 1 and own.has(checksums.file_name)
  expect written.all(file => own[file.name] == checksums.of(file.contents))
}
