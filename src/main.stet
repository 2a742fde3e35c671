// booknav BOOK RECORDINGS LOG --out DIR
//
// Reads the three inputs, and writes the talking book's files. README.md describes them all.

import cli
import error
import file_trees
import io
import system
import ./book { Sentence }
import ./daisy { is_daisy_of }
import ./daisy_files
import ./edition
import ./inputs { BadInput }
import ./out_folder
import ./output
import ./problems
import ./production { Production }
import ./recordings
import ./summary
import ./timing_log
import ./to_record

// The only change that a run makes to any file is to replace the output folder.
claim never uses files except [files.read, out_folder.replace_with]

// A folder is looked into only during the save, which keeps other runs from replacing it meanwhile.
claim before io.Folder.open_to_read(_) inside file_trees.save_tree_with { true }

// Writes a talking book's playlists and navigation from its text and the narrator's timings.
data Options {
  book: cli.File,                     // the structured text
  recordings: cli.File,               // a CSV of the recordings' lengths
  log: cli.File,                      // a CSV of the takes
  out: cli.File,                      // the folder to write, in place of an earlier run's
  volume_length: VolumeLength = 10h,  // the longest that a volume may be, such as 80m
  keep_pauses: PauseLength = 0s,      // the longest pause between sentences to keep, such as 1500ms
  audio: AudioFolder = "..",          // the path from the output folder to the recordings
  daisy: Bool,                        // also write each volume as a DAISY 2.02 folder
}

Options is cli.Cli {
  book as "BOOK",
  recordings as "RECORDINGS",
  log as "LOG",
  out as "--out DIR",
  audio as "--audio PATH"
}

type VolumeLength = Duration where it >= 1ms, "has to be at least 1ms"

type PauseLength = Duration where it >= 0s, "can't be negative"

type AudioFolder = Text
  where starts_playlist_line(it), "can't be blank, start with # or have a control character"

fn starts_playlist_line(path: Str) -> Bool {
  not path.is_blank()
    and not path.trim().starts_with("#")
    and not problems.has_control_character(path)
}

const exit_draft: u8 = 1
const exit_bad_input: u8 = 2
const exit_not_saved: u8 = 3

fn too_long(sentence: Sentence, options: Options) -> BadInput {
  counted = if options.keep_pauses > 0s { "any notes and kept pauses" } else { "any notes" }
  limit = options.volume_length
  BadInput {
    lines: ["booknav: \"{sentence.id}\", with {counted}, is longer than a volume of {limit}"],
  }
}

spec fn was_read_from(file: cli.File, contents: Str) -> Bool {
  any inputs.read_text(from) returned found { identical(from, file) and found == contents }
}

// Reads the inputs, and works out what to save.
fn load(options: Options) -> Production {
  // Each input is parsed from the file that its own operand names.
  claim before book.parse(file) { was_read_from(options.book, file) }
  claim before recordings.parse(file) { was_read_from(options.recordings, file) }
  claim before timing_log.parse(file, given_book, given_recordings) {
    was_read_from(options.log, file)
      and last book.parse returned parsed_book
      and identical(parsed_book, given_book)
      and last recordings.parse returned parsed_recordings
      and identical(parsed_recordings, given_recordings)
  }

  // It returns the edition of the book and the log that it read, and all that's missing from it.
  claim if succeeds {
    any timing_log.parse(_, book, _) returned takes {
      edition.is_edition_of(
        result.edition,
        book,
        takes,
        options.keep_pauses.ms(),
        options.volume_length.ms(),
      )
    }
  }

  claim if succeeds {
    to_record.are_the_unrecorded(result.unrecorded, edition.readings_in(result.edition))
  }

  // There's DAISY just if it was asked for and the book is complete, and it's of this edition.
  claim if succeeds {
    (result.daisy is not none) == (options.daisy and result.unrecorded.size == 0)
      and if result.daisy is some(daisy) { is_daisy_of(daisy, result.edition) }
  }

  inputs = inputs.read_all(options.book, options.recordings, options.log, options.daisy)
  production.make(inputs, options.keep_pauses.ms(), options.volume_length.ms()) catch long {
    fail too_long(inputs.book.sentences[long.position], options)
  }
}

fn save(options: Options, files: [output.File]) {
  for input in [options.book, options.recordings, options.log] {
    // A pipe is in no folder, and has no full path to compare.
    is_file = io.stat(input.path())?.kind == :file
    if is_file and io.is_within(input.path(), options.out.path()) {
      fail error.other("it holds the input {input}")
    }
  }

  out_folder.replace_with(options.out.path(), files)
}

fn main() -> u8 {
  // What's saved is the files of what was loaded, in the folder that was asked for.
  claim before load(used) {
    last cli.read<Options> returned given and identical(given, used)
  }

  claim before output.files(edition, unrecorded, audio) {
    last load(given) returned loaded
      and identical(loaded.edition, edition)
      and identical(loaded.unrecorded, unrecorded)
      and audio == given.audio
  }

  claim before daisy_files.files(daisy) {
    last load returned loaded and loaded.daisy is some(made) and identical(made, daisy)
  }

  claim before out_folder.replace_with(folder, saved) {
    last load(given) returned loaded
      and folder == given.out.path()
      and last output.files returned made
      and if loaded.daisy is none {
        made == saved
      } else {
        last daisy_files.files returned folders and made + folders == saved
      }
  }

  // It returns 0 only if a complete book was saved, and 1 only if a draft was. That leaves out
  // --help, for which `cli.read` ends the program.
  claim if result <= 1 {
    out_folder.replace_with returned _
      and last load returned loaded
      and (result == 0) == (loaded.unrecorded.size == 0)
  }

  options = cli.read<Options>("booknav") catch e { return cli.report(e) }
  loaded = load(options) catch bad {
    for line in bad.lines { Log.line(system.unquoted_line(line)) }
    return exit_bad_input
  }

  var files = output.files(loaded.edition, loaded.unrecorded, options.audio)
  if loaded.daisy is some(daisy) { files.append(daisy_files.files(daisy)) }
  save(options, files) catch e {
    return io.report(exit_not_saved, "booknav: can't save {options.out}: {e}")
  }

  Console.print(summary.text(loaded.edition).trim_end())
  if loaded.daisy is some(daisy) { Console.print(summary.daisy_line(daisy.totals())) }
  if loaded.unrecorded.is_empty() { return 0 }

  left = loaded.unrecorded.size.with_noun("sentence", "sentences")
  io.print_error(
    "booknav: this is a draft, with {left} still to record (see {output.to_record_file})"
  )
  exit_draft
}
