// The record of what a run wrote, by which the next run knows what it may replace. It's in
// sha256sum's format, after a comment that holds the checksum of the record's own lines.

import codec
import sha256
import ./output { File }

pub const file_name = "booknav.sha256"

pub fn of(contents: [u8]) -> Text { codec.hex(sha256.sha256(contents)) }

fn first_line(rest: Str) -> Text { "# booknav {of(rest)}" }

pub fn record(files: [File]) -> Text {
  lines = files.map(file => "{of(file.contents)}  {file.name}\n").join("")
  "{first_line(lines)}\n{lines}"
}

// Returns the checksum of each file by name, and that of the record too. There are none unless the
// record is just as a run wrote it.
pub fn parse(saved: [u8]) -> Map<Text, Text> {
  (first, some(lines)) = (saved.utf8() else return Map()).cut('\n') else return Map()
  if first != first_line(lines) { return Map() }

  var by_name = Map<Text, Text>()
  for line in lines.lines() {
    (checksum, some(name)) = line.cut_text("  ") else return Map()
    by_name[name] = checksum
  }

  by_name[file_name] = of(saved)
  by_name
}

pub spec fn has_file_in(by_name: Map<Text, Text>, folder: Str) -> Bool {
  any name, _ in by_name { name.starts_with(folder) and name.get(folder.size) == '/' }
}

// Returns the folders that the run made, which are those that hold its files.
pub fn folders(by_name: Map<Text, Text>) -> Set<Text> {
  claim every folder in result { has_file_in(by_name, folder) }

  var found = Set<Text>()
  for name, _ in by_name {
    if name.cut('/') is (folder, some(_)) { found.add(folder) }
  }

  found
}
