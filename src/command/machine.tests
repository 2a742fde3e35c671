// The tests in this folder run the whole command on a simulated machine. This is what they share.

import json
import server/scenarios { CommandResult, main_host, read_file, run_command }
import ../main

// What book.txt, recordings.csv and log.csv hold.
pub data InputFiles {
  book: Text,
  recordings: Text = "recording,length_ms\nr.wav,90000\n",
  log: Text,
}

const example_book: [u8] = embed "../../example/book.txt"
const example_recordings: [u8] = embed "../../example/recordings.csv"
const example_log: [u8] = embed "../../example/log.csv"

pub const example = InputFiles {
  book: example_book.utf8_lossy(),
  recordings: example_recordings.utf8_lossy(),
  log: example_log.utf8_lossy(),
}

pub fn with_inputs(given: InputFiles, scene: fn()) {
  files: [(Str, [u8])] = [
    ("book.txt", given.book),
    ("recordings.csv", given.recordings),
    ("log.csv", given.log),
    ("audio/dag1.wav", "sound"),
  ]

  scenarios.run(main.main, autostart: false, files: files, scene)
}

pub const input_names = "book.txt recordings.csv log.csv"

// The command line that reads the three inputs and writes the folder "out".
pub fn command(options: Str = "") -> Text { "{input_names} --out out {options}".trim_end() }

pub fn booknav(options: Str = "") -> CommandResult { run_command(command(options)) }

pub fn output_paths() -> List<Text> {
  main_host().edit_disk(disk => disk.files.keys().filter(path => path.starts_with("out/")))
}

// Returns a playlist's clips, each as "START STOP PATH".
pub fn clips_in(path: Str) -> List<Text> {
  lines = (read_file(path) else panic("no playlist")).lines().map(line => "{line}")
  lines[2..].chunks(4).map(entry => {
    start = entry[1].trim_prefix("#EXTVLCOPT:start-time=")
    stop = entry[2].trim_prefix("#EXTVLCOPT:stop-time=")
    "{start} {stop} {entry[3]}"
  })
}

pub fn json_at(path: Str, member: Str) -> Text {
  file = json.parse(read_file(path) else panic("no such file"))
  json.encode(file.at(member).decode<json.Tree>())
}

// What a run prints: the table's header, and then these lines.
fn printed(lines: [Str]) -> Text {
  "volume         full     no notes  starts at\n{lines.join("\n")}\n"
}

pub fn complete(lines: [Str]) -> CommandResult { CommandResult { stdout: printed(lines) } }

// How a run ends if one sentence is left to record.
pub fn draft(lines: [Str]) -> CommandResult {
  CommandResult {
    exit_code: 1,
    stdout: printed(lines),
    stderr: "booknav: this is a draft, with 1 sentence still to record (see to-record.csv)\n",
  }
}

pub fn refused(mistakes: Str) -> CommandResult {
  CommandResult { exit_code: 2, stderr: "{mistakes}\n" }
}

pub fn not_saved(reason: Str, folder: Str = "out") -> CommandResult {
  CommandResult { exit_code: 3, stderr: "booknav: can't save {folder}: {reason}\n" }
}

// How a run ends if it finds a file of the user's, at `path` in the output folder.
pub fn folder_refused(path: Str, folder: Str = "out") -> CommandResult {
  not_saved("it holds {path}, which may be yours or have your changes", folder)
}
