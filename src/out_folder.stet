// Replaces the output folder as a whole, so that it never holds a playlist from one run and
// navigation from another, or a volume that the book no longer has.

import error
import file_trees
import io
import system
import ./output { File }

fn earlier_files(folder: io.Folder) -> Map<Text, Text> {
  saved = folder.read(output.contents_file) catch e {
    if e.reason is :missing | :is_folder | :link | :not_file { return Map() }
    fail e
  }

  output.earlier_files(saved)
}

// Whether `name` is a plain file that starts with `start`. One that has gone since it was listed,
// as when another run replaces the folder, passes too, since there's nothing left to lose.
fn starts_with(folder: io.Folder, name: Str, start: Str) -> Bool {
  file = folder.open(name) catch e {
    if e.reason is :missing { return true }
    if e.reason is :is_folder | :link | :not_file { return false }
    fail e
  }

  file.read_exact(0, start.size) is some(found) and found == start.bytes
}

// Fails if replacing the folder would remove anything but an earlier run's files.
fn check_replaceable(path: Path) {
  folder = io.Folder.open_to_read(path) catch io.Error { reason: :missing, .. } { return }
  own = earlier_files(folder)
  for name in folder.list_names() {
    if own.get(name) is not some(start) or not starts_with(folder, name, start) {
      fail error.other("it holds {name}, which booknav didn't write")
    }
  }
}

pub fn replace_with(folder: Path, files: [File]) {
  claim before file_trees.save_tree_with(replaced, _, _) { check_replaceable(replaced) returned _ }

  check_replaceable(folder)
  options = system.TreeOptions {
    max_total_bytes: Size.largest(),
    max_entries: Size.largest(),
    mode: 0o666,
    replace_target: true,
  }

  file_trees.save_tree_with(folder, options, tree => {
    for file in files { tree.add_file(file.name, fill: add => add(file.contents)) }

    // Writing takes a while, and someone may have put a file in the old folder meanwhile.
    check_replaceable(folder)
  })
}
