import ./book
import ./checksums
import ./helpers { adjoining_readings }

// Returns the files of a book that has one sentence in each volume.
fn files_of(title: Str, volume_count: Size) -> List<File> {
  book = book.parse("title {title}\n" + List.filled_by(volume_count, at => "s {at} A.").join("\n"))
  files(edition.assemble(book, adjoining_readings(book, each_ms: 1), 1), [], "..")
}

test "the next run knows all of a run's files, and no others" {
  written = files_of(each("T", `"Ön" \ {1}`), each(1, 2, 101))
  own = checksums.parse(checksums.record(written))
  expect own.size == written.size + 1 and own.has(checksums.file_name)
  expect written.all(file => own[file.name] == checksums.of(file.contents))
}
