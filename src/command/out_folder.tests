// The output folder is replaced as a whole, and only if nothing in it is the user's.

import sim
import server/scenarios {
  check_all_or_nothing, check_concurrent, main_host, read_file, read_file_bytes, remove_file,
  run_command, write_file,
}
import ../checksums
import ../helpers { log_header }
import ../output
import ./machine {
  booknav, clips_in, command, example, folder_refused, input_names, InputFiles, not_saved,
  output_paths, with_inputs,
}

with scenarios

type Edit = insert | overwrite | cut_off

// Leaves the output of an earlier run that wrote a DAISY folder.
fn write_earlier_daisy() {
  earlier = [output.File { name: "daisy-01/ncc.html", contents: "<html/>" }]
  write_file("out/daisy-01/ncc.html", "<html/>")
  write_file("out/booknav.sha256", checksums.record(earlier))
}

// Whether a run has begun the last file of a one-volume book, beside the folder that it replaces.
fn has_begun_last_file() -> Bool {
  main_host().edit_disk(disk => disk.files.any((path, _) => {
    path.contains(".partial-tree") and path.ends_with("volume-01.no-notes.json")
  }))
}

test "a second run leaves none of the first one's volumes" {
  with_inputs(example, () => {
    expect booknav("--volume-length 20s").exit_code == 0
    expect booknav().exit_code == 0
    expect clips_in("out/volume-01.full.m3u8").size == 5
    expect read_file("out/volume-02.full.m3u8") is none
  })
}

test "an earlier run's DAISY folder is replaced, even if I've emptied it" {
  with_inputs(example, () => {
    write_earlier_daisy()
    if each(false, true) { remove_file("out/daisy-01/ncc.html") }
    expect booknav().exit_code == 0
    expect output_paths().all(path => not path.contains("daisy"))
  })
}

test "never replaces a folder that holds audio or an input" {
  with_inputs(example, () => {
    expect run_command("{input_names} --out audio") == folder_refused("dag1.wav", folder: "audio")
    expect read_file("audio/dag1.wav") == "sound"

    expect booknav().exit_code == 0
    write_file("out/volume-01.full.m3u8", example.log)
    expect run_command("book.txt recordings.csv out/volume-01.full.m3u8 --out out")
      == not_saved("it holds the input out/volume-01.full.m3u8")
  })
}

test "never replaces a folder that holds the book or the recordings' lengths" {
  with_inputs(example, () => {
    name = each("book.txt", "recordings.csv")
    write_file("out/{name}", read_file(name) else panic("no such input"))
    expect run_command(command().replace(name, "out/{name}"))
      == not_saved("it holds the input out/{name}")
  })
}

test "a file of mine is kept, even if it has the name of one that booknav writes" {
  with_inputs(example, () => {
    name = each(
      "booknav.sha256",
      "contents.json",
      "to-record.csv",
      "volume-01.full.m3u8",
      "volume-01.no-notes.json",
    )
    has_earlier_run = each(false, true)
    if has_earlier_run { expect booknav().exit_code == 0 }

    write_file("out/{name}", `{"mine":1}`)
    expect booknav() == folder_refused(name)
    expect read_file("out/{name}") == `{"mine":1}`
  })
}

test "a copy, a folder or a playlist of mine among an earlier run's files is kept" {
  with_inputs(example, () => {
    expect booknav().exit_code == 0
    points = read_file("out/volume-01.full.json") else panic("no navigation")
    remove_file("out/volume-01.full.json")
    mine: List<(Text, Text)> = [
      ("volume-00.full.json", points),
      ("volume-02.full.json", points),
      ("volume-01.full.json/kept.json", points),
      ("volume-01.full.json", ""),
      ("volume-01.full.m3u8", "#EXTM3U\n#PLAYLIST:Mina favoriter ur Fyren på Måsskär\n"),
      (".hidden", "mine"),
    ]

    (path, contents) = mine[each(0..6)]
    write_file("out/{path}", contents)
    expect booknav() == folder_refused(path.cut('/').0)
    expect read_file("out/{path}") == contents
  })
}

test "a file of mine in a DAISY folder is kept, and named" {
  with_inputs(example, () => {
    write_earlier_daisy()
    path = each(
      "daisy-01/dag1.wav",
      "daisy-01/ncc.html",
      "daisy-01/.hidden",
      "daisy-01/contents.json",
      "daisy-01/omtag/maj/a.wav",
      "daisy-02/ncc.html",
    )
    write_file("out/{path}", "mine")
    expect booknav() == folder_refused(path)
    expect read_file("out/{path}") == "mine"
  })
}

test "the narrator's remark in the list to record is kept" {
  with_inputs(InputFiles { ..example, log: log_header }, () => {
    expect booknav().exit_code == 1
    list = read_file("out/to-record.csv") else panic("no list")
    remarked = list.replace("gryningen.", "gryningen.;Betona ö i Dalarö")
    write_file("out/to-record.csv", remarked)
    expect booknav() == folder_refused("to-record.csv")
    expect read_file("out/to-record.csv") == remarked

    // Once the list is moved out of the way, the folder can be replaced.
    remove_file("out/to-record.csv")
    expect booknav().exit_code == 1
  })
}

test "any change of mine to any output file is kept" (which: u8, change: Edit, from_end: u16) {
  with_inputs(example, () => {
    expect booknav("--volume-length 20s {each("", "--daisy")}").exit_code == 0
    paths = output_paths()
    path = paths[Int(which) % paths.size]
    var mine = read_file_bytes(path) else panic("it was just listed")
    at = mine.size - 1 - Int(from_end) % mine.size
    match change {
      :insert => mine.insert(at + 1, '\n')
      :overwrite => mine[at] ^= 1
      :cut_off => mine.truncate(at)
    }

    write_file(path, mine)
    expect booknav().exit_code == 3
    expect read_file_bytes(path) == mine
  })
}

test "what can't be read isn't taken to be missing or empty" {
  (unreadable, mine) = each(
    ("out", "out/to-record.csv"),
    ("out/booknav.sha256", "out/to-record.csv"),
    ("out/contents.json", "out/to-record.csv"),
    ("out/to-record.csv", "out/to-record.csv"),
    ("out/daisy-01", "out/daisy-01/ncc.html"),
    ("out/daisy-01/ncc.html", "out/daisy-01/ncc.html"),
  )
  with_inputs(example, () => {
    if mine.contains("daisy") { write_earlier_daisy() } else { expect booknav().exit_code == 0 }
    write_file(mine, "mine")
    main_host().edit_disk(disk => { disk.denied = [unreadable] })
    expect booknav() == not_saved("\"{unreadable}\": access is denied")
    main_host().edit_disk(disk => { disk.denied = [] })
    expect read_file(mine) == "mine"
  })
}

test "a file that I add while the new files are being written is kept" {
  with_inputs(example, () => {
    (earlier_option, mine) = each(("", "out/mine.txt"), ("--daisy", "out/daisy-01/mine.txt"))
    expect booknav(earlier_option).exit_code == 0
    var operation = 1
    loop {
      (run, was_at_last_file) = sim.pause_at_file_operation(
        operation,
        1m,
        () => booknav(),
        _ => {
          write_file(mine, "mine")
          has_begun_last_file()
        },
      )

      expect run.exit_code == 3 and read_file(mine) == "mine"
      if was_at_last_file == true { break }
      remove_file(mine)
      operation += 1
    }
  })
}

test "whatever fails, the output is all old or all new" {
  with_inputs(example, () => {
    expect booknav("--volume-length 20s").exit_code == 0
    check_all_or_nothing(command())
  })
}

test "whatever fails, the DAISY folders are all old or all new" {
  with_inputs(example, () => {
    expect booknav("--daisy --volume-length 20s").exit_code == 0
    check_all_or_nothing(command("--daisy"))
  })
}

test "two runs at once act as if one ran after the other" {
  with_inputs(example, () => {
    has_earlier_run = each(false, true)
    if has_earlier_run { expect booknav("--volume-length 15s").exit_code == 0 }
    check_concurrent(command("--volume-length 20s"), command(), busy: ["it's busy"])
  })
}

test "two runs at once don't mix their DAISY folders" {
  with_inputs(example, () => {
    expect booknav("--daisy --volume-length 15s").exit_code == 0
    one_volume = command("--daisy")
    check_concurrent("{one_volume} --volume-length 20s", one_volume, busy: ["it's busy"])
  })
}
