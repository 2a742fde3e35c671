// Replaces the output folder as a whole, so that it never holds a playlist from one run and
// navigation from another, or a volume that the book no longer has.

import error
import file_trees
import io
import system
import ./checksums
import ./output { File }

fn earlier_checksums(folder: io.Folder) -> Map<Text, Text> {
  saved = folder.read(checksums.file_name) catch e {
    if e.reason is :missing | :is_folder | :link | :not_file { return Map() }
    fail e
  }

  checksums.parse(saved)
}

// Whether `name` is a plain file with this checksum, or has gone, which leaves nothing to lose.
fn is_unchanged(folder: io.Folder, name: Str, checksum: Str) -> Bool {
  claim before io.Folder.read(_, opened, _) { opened == name }
  claim if succeeds and result {
    io.Folder.read failed io.Error { reason: :missing, .. }
      or any io.Folder.read(_, _, _) returned contents { checksums.of(contents) == checksum }
  }

  found = folder.read(name) catch e {
    if e.reason is :missing { return true }
    if e.reason is :is_folder | :link | :not_file { return false }
    fail e
  }

  checksums.of(found) == checksum
}

// Returns the path of everything that's directly in the folder `name`. If a file or a link has
// taken that folder's place, it returns just `name`.
fn paths_below(folder: io.Folder, name: Str) -> List<Text> {
  claim before io.Folder.list_names(_, listed) { listed == name }
  claim if succeeds {
    (io.Folder.list_names failed io.Error { reason: :missing, .. })
      or (result.size == 1 and result[0] == name)
      or any io.Folder.list_names(_, _) returned names {
        result.size == names.size
          and every at, inner in names { result[at].bytes == name.bytes + "/".bytes + inner.bytes }
      }
  }

  names = folder.list_names(name) catch e {
    if e.reason is :missing { return [] }
    if e.reason is :not_folder | :link { return [name] }
    fail e
  }

  names.map(inner => "{name}/{inner}")
}

// Whether `paths` has all that was found below the folder `name`.
spec fn has_all_below(paths: [Text], name: Text) -> Bool {
  any paths_below(_, opened) returned found {
    opened == name and every path in found { paths.has(path) }
  }
}

// Returns the names in the folder, with each of `own_folders` replaced by the paths below it.
fn paths_in(folder: io.Folder, own_folders: Set<Text>) -> List<Text> {
  claim before paths_below(_, opened) { own_folders.has(opened) }
  claim if succeeds {
    any io.Folder.list_names(_, below) returned names {
      below == "" and every name in names { result.has(name) or has_all_below(result, name) }
    }
  }

  var paths = List<Text>()
  names = folder.list_names()
  for at, name in names {
    invariant every done in names[..at] { paths.has(done) or has_all_below(paths, done) }

    if own_folders.has(name) { paths.append(paths_below(folder, name)) } else { paths.push(name) }
  }

  paths
}

// A DAISY folder may have been given a recording's whole path, so this looks for a file to name.
// The run is refused whether or not it finds one.
fn refusal(folder: io.Folder, path: Str) -> error.Error {
  var named: Text = path
  while named.starts_with(output.daisy_prefix) {
    [first, ..] = (folder.list_names(named) catch _ { break }) else break
    named.add("/{first}")
  }

  error.other("it holds {named}, which may be yours or have your changes")
}

// Fails if replacing the folder would remove anything but what an earlier run wrote.
fn check_replaceable(path: Path) {
  // It passes only a folder that's missing, or one in which every path is that of an earlier run's
  // file, and was found to have that file's checksum.
  claim before io.Folder.open_to_read(opened) { opened == path }
  claim before paths_in(_, entered) {
    last earlier_checksums returned own
      and every name in entered { checksums.has_file_in(own, name) }
  }

  claim if succeeds and not io.Folder.open_to_read failed io.Error { reason: :missing, .. } {
    any earlier_checksums(_) returned own {
      any paths_in(_, _) returned names {
        every name in names {
          own.get(name) is some(checksum) and is_unchanged(_, name, checksum) returned true
        }
      }
    }
  }

  // It looks for added files after it has read the others, since reading takes a while.
  claim after is_unchanged(_, _, _) returned true { fails or paths_in called }
  claim if succeeds and not io.Folder.open_to_read failed io.Error { reason: :missing, .. } {
    last earlier_checksums returned own
      and last paths_in returned names
      and every name in names { own.has(name) }
  }

  folder = io.Folder.open_to_read(path) catch io.Error { reason: :missing, .. } { return }
  own = earlier_checksums(folder)
  own_folders = checksums.folders(own)
  names = paths_in(folder, own_folders)
  for at, name in names {
    invariant every done in names[..at] {
      own.get(done) is some(checksum) and is_unchanged(_, done, checksum) returned true
    }

    if own.get(name) is not some(checksum) or not is_unchanged(folder, name, checksum) {
      fail refusal(folder, name)
    }
  }

  for name in paths_in(folder, own_folders) {
    if not own.has(name) { fail refusal(folder, name) }
  }
}

pub fn replace_with(folder: Path, files: [File]) {
  claim before file_trees.save_tree_with(replaced, _, _) { replaced == folder }
  claim if succeeds {
    file_trees.save_tree_with returned _ and check_replaceable returned _
  }

  claim file_trees.save_tree_with.calls.size <= 1
  claim before check_replaceable(checked) { checked == folder }
  claim never uses files except [
    files.read,
    file_trees.save_tree_with,
    file_trees.TreeWriter.add_file,
  ]

  options = system.TreeOptions {
    max_total_bytes: Size.largest(),
    max_entries: Size.largest(),
    mode: 0o666,
    replace_target: true,
  }

  file_trees.save_tree_with(folder, options, tree => {
    // The save swaps the folders only if this succeeds.
    claim if succeeds {
      check_replaceable returned _ and check_replaceable never failed
    }

    tree.add_file(checksums.file_name, fill: add => add(checksums.record(files)))
    for file in files { tree.add_file(file.name, fill: add => add(file.contents)) }

    // This comes last, since someone may add to the old folder while the new one is written.
    check_replaceable(folder)
  })
}
