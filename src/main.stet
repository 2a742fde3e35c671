// booknav BOOK RECORDINGS LOG --out DIR
//
// Reads the three inputs, and writes the talking book's files. README.md describes them all.

import cli
import error
import file_trees
import io
import system
import ./book
import ./daisy { Daisy }
import ./daisy_files
import ./daisy_input
import ./edition { Edition }
import ./out_folder
import ./output
import ./pauses
import ./playlist
import ./problems { Problems }
import ./recordings
import ./selection
import ./summary
import ./timing_log
import ./to_record
import ./volumes

// The only change that a run makes to any file is to replace the output folder.
claim never uses files except [files.read, out_folder.replace_with]

// A folder is looked into only during the save, which keeps other runs from replacing it meanwhile.
claim before io.Folder.open_to_read(_) inside file_trees.save_tree_with { true }

// Writes a talking book's playlists and navigation from its text and the narrator's timings.
data Options {
  book: cli.File,                     // the structured text
  recordings: cli.File,               // a CSV of the recordings' lengths
  log: cli.File,                      // a CSV of the takes
  out: cli.File,                      // the folder to write, in place of an earlier run's
  volume_length: VolumeLength = 10h,  // the longest that a volume may be, such as 80m
  keep_pauses: PauseLength = 0s,      // the longest pause between sentences to keep, such as 1500ms
  audio: AudioFolder = "..",          // the path from the output folder to the recordings
  daisy: Bool,                        // also write each volume as a DAISY 2.02 folder
}

Options is cli.Cli {
  book as "BOOK",
  recordings as "RECORDINGS",
  log as "LOG",
  out as "--out DIR",
  audio as "--audio PATH"
}

type VolumeLength = Duration where it >= 1ms, "has to be at least 1ms"

type PauseLength = Duration where it >= 0s, "can't be negative"

type AudioFolder = Text
  where starts_playlist_line(it), "can't be blank, start with # or have a control character"

fn starts_playlist_line(path: Str) -> Bool {
  not path.is_blank()
    and not path.trim().starts_with("#")
    and not problems.has_control_character(path)
}

const exit_draft: u8 = 1
const exit_bad_input: u8 = 2
const exit_not_saved: u8 = 3

// An input can't be used. There's a line to show for each reason.
type BadInput { lines: List<Text> }

fn bad_input(file: cli.File, found: Problems) -> BadInput {
  BadInput {
    lines: found.all.map(problem => {
      place = if problem.line is some(line) { "{file.text()}:{line}" } else { "{file.text()}" }
      "{place}: {problem.message}"
    }),
  }
}

fn read_input(file: cli.File) -> Text {
  io.read_text(file.path()) catch e { fail BadInput { lines: [e.unquoted()] } }
}

fn load(options: Options) -> (Edition, List<to_record.Item>, Daisy?) {
  claim before book.parse(file) {
    any read_input(from) returned contents { identical(from, options.book) and contents == file }
  }

  claim before recordings.parse(file) {
    any read_input(from) returned contents {
      identical(from, options.recordings) and contents == file
    }
  }

  claim before timing_log.parse(file, text, lengths) {
    (any read_input(from) returned contents { identical(from, options.log) and contents == file })
      and last book.parse returned parsed
      and identical(parsed, text)
      and last recordings.parse returned listed
      and identical(listed, lengths)
  }

  // It returns the edition of the book and the log that it read, and all that's missing from it.
  claim if succeeds {
    any timing_log.parse(_, text, _) returned takes {
      edition.is_edition_of(
        result.0,
        text,
        takes,
        options.keep_pauses.ms(),
        options.volume_length.ms(),
      )
    }
  }

  claim if succeeds {
    to_record.are_the_unrecorded(result.1, edition.readings_in(result.0))
  }

  // There's DAISY just if it was asked for and the book is complete, and it's of this edition.
  claim if succeeds {
    (result.2 is not none) == (options.daisy and result.1.size == 0)
      and if result.2 is some(arranged) { daisy.is_daisy_of(arranged, result.0) }
  }

  text = book.parse(read_input(options.book)) catch Problems(found) {
    fail bad_input(options.book, found)
  }

  var metadata: daisy_input.Metadata? = none
  if options.daisy {
    metadata = daisy_input.metadata(text) catch found { fail bad_input(options.book, found) }
  }

  lengths = recordings.parse(read_input(options.recordings)) catch Problems(found) {
    fail bad_input(options.recordings, found)
  }

  takes = timing_log.parse(read_input(options.log), text, lengths) catch Problems(found) {
    fail bad_input(options.log, found)
  }

  chosen = selection.select(text, takes) catch found { fail bad_input(options.log, found) }
  if options.daisy {
    daisy_input.check_recordings(chosen, takes) catch found { fail bad_input(options.log, found) }
  }

  readings = pauses.keep_short(text, chosen, takes, options.keep_pauses.ms())
  assembled = edition.assemble(
    text,
    readings,
    options.volume_length.ms(),
  ) catch volumes.TooLong(long) {
    id = text.sentences[long.position].id
    counted = if options.keep_pauses > 0s { "any notes and kept pauses" } else { "any notes" }
    fail BadInput {
      lines: [
        "booknav: \"{id}\", with {counted}, is longer than a volume of {options.volume_length}",
      ],
    }
  }

  // `select` refused any overlap and the pauses add none, so neither version repeats a millisecond.
  proof playlist.nothing_is_heard_twice(readings, :full)
  proof playlist.nothing_is_heard_twice(readings, :no_notes)
  unrecorded = to_record.list(readings, takes)
  as_daisy: Daisy? = if metadata is some(known) and unrecorded.is_empty() {
    daisy.build(assembled, known)
  } else {
    none
  }

  (assembled, unrecorded, as_daisy)
}

fn save(options: Options, files: [output.File]) {
  for input in [options.book, options.recordings, options.log] {
    // A pipe is in no folder, and has no full path to compare.
    is_file = io.stat(input.path())?.kind == :file
    if is_file and io.is_within(input.path(), options.out.path()) {
      fail error.other("it holds the input {input}")
    }
  }

  out_folder.replace_with(options.out.path(), files)
}

fn main() -> u8 {
  // What's saved is the files of what was loaded, in the folder that was asked for.
  claim before load(used) {
    last cli.read<Options> returned given and identical(given, used)
  }

  claim before output.files(made, missing, audio) {
    last load(given) returned loaded
      and identical(loaded.0, made)
      and identical(loaded.1, missing)
      and audio == given.audio
  }

  claim before daisy_files.files(arranged) {
    last load returned loaded and loaded.2 is some(made) and identical(made, arranged)
  }

  claim before out_folder.replace_with(folder, saved) {
    last load(given) returned loaded
      and folder == given.out.path()
      and last output.files returned made
      and if loaded.2 is none {
        made == saved
      } else {
        last daisy_files.files returned folders and made + folders == saved
      }
  }

  // It returns 0 only if a complete book was saved, and 1 only if a draft was. That leaves out
  // --help, for which `cli.read` ends the program.
  claim if result <= 1 {
    out_folder.replace_with returned _
      and last load returned loaded
      and (result == 0) == (loaded.1.size == 0)
  }

  options = cli.read<Options>("booknav") catch e { return cli.report(e) }
  (assembled, unrecorded, as_daisy) = load(options) catch bad {
    for line in bad.lines { Log.line(system.unquoted_line(line)) }
    return exit_bad_input
  }

  var files = output.files(assembled, unrecorded, options.audio)
  if as_daisy is some(arranged) { files.append(daisy_files.files(arranged)) }
  save(options, files) catch e {
    return io.report(exit_not_saved, "booknav: can't save {options.out}: {e}")
  }

  Console.print(summary.text(assembled).trim_end())
  if as_daisy is some(arranged) { Console.print(summary.daisy_line(arranged.totals())) }
  if unrecorded.is_empty() { return 0 }

  io.print_error(
    "booknav: this is a draft, with {unrecorded.size.with_noun("sentence", "sentences")} still to record (see {output.to_record_file})"
  )
  exit_draft
}
