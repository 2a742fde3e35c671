// Replaces the output folder as a whole, so that it never holds a playlist from one run and
// navigation from another, or a volume that the book no longer has.

import error
import file_trees
import io
import system
import ./output { File }

// Fails if replacing the folder would remove anything but an earlier run's files.
fn check_replaceable(folder: Path) {
  entries = io.list(folder) catch io.Error { reason: :missing, .. } { return }
  for entry in entries {
    if entry.stat.kind is not :file or not output.is_own_name(entry.name) {
      fail error.other("it holds {entry.name}, which booknav didn't write")
    }
  }
}

pub fn replace_with(folder: Path, files: [File]) {
  claim before file_trees.save_tree_with(replaced, _, _) { check_replaceable(replaced) returned _ }

  check_replaceable(folder)
  options = system.TreeOptions {
    max_total_bytes: Size.largest(),
    max_entries: Size.largest(),
    mode: 0o666,
    replace_target: true,
  }

  file_trees.save_tree_with(folder, options, tree => {
    for file in files { tree.add_file(file.name, fill: add => add(file.contents)) }
  })
}
