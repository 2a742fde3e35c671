// Replaces the output folder as a whole, so that it never holds a playlist from one run and
// navigation from another, or a volume that the book no longer has.

import error
import file_trees
import io
import system
import ./output { File }

fn earlier_files(folder: io.Folder) -> Map<Text, Text> {
  saved = folder.read(output.contents_file) catch e {
    if e.reason is :missing | :is_folder | :link | :not_file { return Map() }
    fail e
  }

  output.earlier_files(saved)
}

// Whether `name` is a plain file that starts with `start`. One that has gone since it was listed,
// as when another run replaces the folder, passes too, since there's nothing left to lose.
fn starts_with(folder: io.Folder, name: Str, start: Str) -> Bool {
  claim before io.Folder.open(_, opened) { opened == name }
  claim if succeeds and result {
    io.Folder.open failed io.Error { reason: :missing, .. }
      or any io.File.read_exact(_, at, _) returned bytes {
        at == 0 and bytes is some(first) and first == start.bytes
      }
  }

  file = folder.open(name) catch e {
    if e.reason is :missing { return true }
    if e.reason is :is_folder | :link | :not_file { return false }
    fail e
  }

  file.read_exact(0, start.size) is some(found) and found == start.bytes
}

// Fails if replacing the folder would remove anything but an earlier run's files.
fn check_replaceable(path: Path) {
  // It passes only a folder that's missing, or one in which every name is that of an earlier run's
  // file, and was found to start as that file does.
  claim before io.Folder.open_to_read(opened) { opened == path }
  claim before io.Folder.list_names(_, below) { below == "" }
  claim if succeeds and not io.Folder.open_to_read failed io.Error { reason: :missing, .. } {
    any earlier_files(_) returned own {
      any io.Folder.list_names(_, _) returned names {
        every name in names {
          own.get(name) is some(start) and starts_with(_, name, start) returned true
        }
      }
    }
  }

  folder = io.Folder.open_to_read(path) catch io.Error { reason: :missing, .. } { return }
  own = earlier_files(folder)
  names = folder.list_names()
  for at, name in names {
    invariant every done in names[..at] {
      own.get(done) is some(start) and starts_with(_, done, start) returned true
    }

    if own.get(name) is not some(start) or not starts_with(folder, name, start) {
      fail error.other("it holds {name}, which booknav didn't write")
    }
  }
}

pub fn replace_with(folder: Path, files: [File]) {
  claim before file_trees.save_tree_with(replaced, _, _) { check_replaceable(replaced) returned _ }
  claim if succeeds {
    check_replaceable.calls.size == 2 and check_replaceable never failed
  }

  claim before check_replaceable(checked) { checked == folder }
  claim never uses files except [
    files.read,
    file_trees.save_tree_with,
    file_trees.TreeWriter.add_file,
  ]

  check_replaceable(folder)
  options = system.TreeOptions {
    max_total_bytes: Size.largest(),
    max_entries: Size.largest(),
    mode: 0o666,
    replace_target: true,
  }

  file_trees.save_tree_with(folder, options, tree => {
    for file in files { tree.add_file(file.name, fill: add => add(file.contents)) }

    // Writing takes a while, and someone may have put a file in the old folder meanwhile.
    check_replaceable(folder)
  })
}
