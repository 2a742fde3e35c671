// These tests run the real main on a simulated machine.
import sim
import server/scenarios {
  CommandResult, check_all_or_nothing, check_concurrent, main_host, read_file, read_file_bytes,
  remove_file, run_command, write_file,
}
import ./command/machine { clips_in, json_at, output_paths }
import ./helpers { catalog_lines, log_header, not_one_line }

const example_book: [u8] = embed "../example/book.txt"
const example_recordings: [u8] = embed "../example/recordings.csv"
const example_log: [u8] = embed "../example/log.csv"
const inputs = "book.txt recordings.csv log.csv"

fn with_example(scene: fn()) {
  files: [(Str, [u8])] = [
    ("book.txt", example_book),
    ("recordings.csv", example_recordings),
    ("log.csv", example_log),
    ("audio/dag1.wav", "sound"),
  ]

  scenarios.run(main, autostart: false, files: files, scene)
}

test "writes each volume's playlists" with scenarios {
  with_example(() => {
    expect run_command("{inputs} --out out --volume-length 20s --audio ../audio").exit_code == 0
    expect clips_in("out/volume-01.full.m3u8") == ["0.500 16.905 ../audio/dag1.wav"]
    expect clips_in("out/volume-01.no-notes.m3u8")
      == ["0.500 10.020 ../audio/dag1.wav", "14.400 16.905 ../audio/dag1.wav"]
    expect clips_in("out/volume-02.full.m3u8") == [
      "18.000 19.200 ../audio/dag1.wav",
      "1.000 3.940 ../audio/omtag.wav",
      "22.000 23.350 ../audio/dag1.wav",
      "26.000 32.600 ../audio/dag1.wav",
    ]
  })
}

test "page 6 starts earlier with notes off, at the same place in the recording" with scenarios {
  with_example(() => {
    expect run_command("{inputs} --out out --volume-length 20s").exit_code == 0
    expect json_at("out/volume-01.full.json", "pages").ends_with(
      `{"label":"6","sentence":"k1-3","start":{"playlist_ms":13900,"clip_index":0,"recording_ms":14400}}]`
    )
    expect json_at("out/volume-01.no-notes.json", "pages").ends_with(
      `{"label":"6","sentence":"k1-3","start":{"playlist_ms":9520,"clip_index":1,"recording_ms":14400}}]`
    )
  })
}

test "the contents say which volume has each heading and page" with scenarios {
  with_example(() => {
    expect run_command("{inputs} --out out --volume-length 20s").exit_code == 0
    expect json_at("out/contents.json", "volumes")
      == [
        `[{"number":1,"full_ms":16405,"no_notes_ms":12025}`,
        `{"number":2,"full_ms":12090,"no_notes_ms":8615}]`,
      ].join(",")
    expect json_at("out/contents.json", "headings")
      == [
        `[{"label":"Överfarten","sentence":"k1","level":1,"volume":1}`,
        `{"label":"Ön","sentence":"k2","level":1,"volume":2}`,
        `{"label":"Tornet","sentence":"k2a","level":2,"volume":2}]`,
      ].join(",")
    expect json_at("out/contents.json", "pages")
      == [
        `[{"label":"5","sentence":"k1","volume":1}`,
        `{"label":"6","sentence":"k1-3","volume":1}`,
        `{"label":"7","sentence":"k2","volume":2}]`,
      ].join(",")
  })
}

test "a book with a sentence still to record is a draft" with scenarios {
  with_example(() => {
    header = "\u{feff}sentence;kind;reason;page;heading;text\r\n"
    write_file("log.csv", example_log.utf8_lossy().replace("29125,approved", "29125,pending"))
    expect run_command("{inputs} --out out") == CommandResult {
      exit_code: 1,
      stdout: "volume         full     no notes  starts at\n     1  0:00:25.370  0:00:17.515  Överfarten\n",
      stderr: "booknav: this is a draft, with 1 sentence still to record (see to-record.csv)\n",
    }

    expect json_at("out/contents.json", "is_complete") == "false"
    expect read_file("out/to-record.csv")
      == "{header}k2-2;sentence;awaiting approval;7;Tornet;Trappan hade nittiotvå steg.\r\n"

    write_file("log.csv", example_log)
    expect run_command("{inputs} --out out").exit_code == 0
    expect json_at("out/contents.json", "is_complete") == "true"
    expect read_file("out/to-record.csv") == header
  })
}

test "prints the volumes, and points out one that starts inside a section" with scenarios {
  with_example(() => {
    expect run_command("{inputs} --out out --volume-length 15s") == CommandResult {
      stdout: """
        volume         full     no notes  starts at
             1  0:00:13.900  0:00:09.520  Överfarten
             2  0:00:14.595  0:00:11.120  sentence k1-3 (not a heading)

        """,
    }
  })
}

test "the files name the book, its author and the volume" with scenarios {
  with_example(() => {
    expect run_command("{inputs} --out out --volume-length 20s").exit_code == 0
    expect json_at("out/contents.json", "title") == `"Fyren på Måsskär"`
    expect json_at("out/contents.json", "author") == `"Karin Exempel"`
    first = read_file("out/volume-01.full.m3u8") else panic("no playlist")
    expect first.starts_with("#EXTM3U\n#PLAYLIST:Fyren på Måsskär (1/2)\n")
  })
}

test "a volume holds ten hours unless it's given another length" with scenarios {
  with_example(() => {
    extra_ms = each(0, 1)
    write_file("book.txt", "title T\ns a A.\ns b B.")
    write_file("recordings.csv", "recording,length_ms\nr,36000001")
    write_file(
      "log.csv",
      "{log_header}a,1,r,0,5,approved\nb,1,r,5,{36_000_000 + extra_ms},approved",
    )
    expect run_command("{inputs} --out out").exit_code == 0
    expect (read_file("out/volume-02.full.m3u8") is none) == (extra_ms == 0)
  })
}

test "bad input names its file and line, and leaves the old output" with scenarios {
  with_example(() => {
    expect run_command("{inputs} --out out").exit_code == 0
    before = read_file("out/volume-01.full.m3u8")
    expect run_command("{inputs} --out out --volume-length 8s") == CommandResult {
      exit_code: 2,
      stderr: "booknav: \"k1-2\", with any notes, is longer than a volume of 8s\n",
    }

    write_file("log.csv", "{log_header}x,1,dag1.wav,0,1,approved\nk1,1,y,0,1,approved\n")
    expect run_command("{inputs} --out out") == CommandResult {
      exit_code: 2,
      stderr: "log.csv:2: the book has no sentence \"x\"\nlog.csv:3: no recording is named \"y\"\n",
    }

    write_file("log.csv", "{log_header}k1,1,dag1.wav,0,5,approved\nk2,1,dag1.wav,4,9,approved\n")
    expect run_command("{inputs} --out out") == CommandResult {
      exit_code: 2,
      stderr: "log.csv:3: the take of \"k2\" overlaps that of \"k1\", on line 2\n",
    }

    write_file("recordings.csv", "recording\n")
    expect run_command("{inputs} --out out")
      == CommandResult { exit_code: 2, stderr: "recordings.csv: no column is named length_ms\n" }

    write_file("book.txt", "title T\ns a\n")
    expect run_command("{inputs} --out out")
      == CommandResult { exit_code: 2, stderr: "book.txt:2: expected an id and then the text\n" }
    expect run_command("none recordings.csv log.csv --out out")
      == CommandResult { exit_code: 2, stderr: "none: no such file or folder\n" }
    expect read_file("out/volume-01.full.m3u8") == before
  })
}

test "times stay exact in the longest recording that's allowed" with scenarios {
  with_example(() => {
    write_file("book.txt", "title T\ns a A.\npage 2\ns b B.")
    write_file("recordings.csv", "recording,length_ms\nr,9007199254740991")
    write_file(
      "log.csv",
      "{log_header}a,1,r,9007199254740001,9007199254740990,approved\nb,1,r,9007199254740990,9007199254740991,approved",
    )
    expect run_command("{inputs} --out out").exit_code == 0
    expect clips_in("out/volume-01.full.m3u8") == ["9007199254740.001 9007199254740.991 ../r"]
    expect json_at("out/volume-01.full.json", "pages").contains(`"recording_ms":9007199254740990}`)
  })
}

test "refuses bad options" with scenarios {
  with_example(() => {
    for options in [
      "",
      "--out out --volume-length 0s",
      "--out out --audio #1",
      "--out out --audio=",
      "--out out --audio a\u{1b}b",
    ] {
      expect run_command("{inputs} {options}").exit_code == 2
    }
  })
}

test "ditto marks in the log don't hide a retake" with scenarios {
  with_example(() => {
    write_file("book.txt", "title T\ns a A.")
    log = [
      "sentence,take,recording,start_ms,end_ms,status,narrator",
      "a,1,dag1.wav,0,5,rejected,Karin",
      `a,2,dag1.wav,5,10,approved,"`,
      `a,3,omtag.wav,0,5,approved,"`,
    ]

    write_file("log.csv", log.join("\n"))
    expect run_command("{inputs} --out out")
      == CommandResult { exit_code: 2, stderr: "log.csv:3: {not_one_line}\n" }
  })
}

test "a stray quote hides no retake, however the rows around it look" with scenarios {
  logs = [
    // The row with the first ditto mark leaves off its last cell.
    (
      3,
      """
        sentence,take,recording,start_ms,end_ms,status,narrator,remark
        h,1,r.wav,0,1000,approved,Eva,
        a,1,r.wav,1000,2000,approved,"
        a,2,r.wav,5000,6000,approved,",omtag
        """,
    ),
    // The retake has a remark of two lines.
    (
      3,
      """
        sentence,take,recording,start_ms,end_ms,status,narrator,remark,date
        h,1,r.wav,0,1000,approved,Eva,,7/1
        a,1,r.wav,1000,2000,approved,",,7/1
        a,2,r.wav,5000,6000,approved,","omtag
        hosta",8/1
        """,
    ),
    // The quote opens in the header.
    (
      1,
      """
        sentence,take,recording,start_ms,end_ms,status,"narrator
        a,2,r.wav,5000,6000,approved,"
        h,1,r.wav,0,1000,approved,Eva
        a,1,r.wav,1000,2000,approved,Eva
        """,
    ),
  ]

  (line, log) = logs[each(0..3)]
  with_example(() => {
    write_file("book.txt", "title Prov\nh1 h Ett\ns a Hej.\n")
    write_file("recordings.csv", "recording,length_ms\nr.wav,90000\n")
    write_file("log.csv", log)
    expect run_command("{inputs} --out out")
      == CommandResult { exit_code: 2, stderr: "log.csv:{line}: {not_one_line}\n" }
    expect output_paths().is_empty()
  })
}

test "a remark of two lines is refused in the recordings too" with scenarios {
  with_example(() => {
    write_file("recordings.csv", "recording,length_ms,remark\nr.wav,90000,\"brus\ni början\"\n")
    expect run_command("{inputs} --out out")
      == CommandResult { exit_code: 2, stderr: "recordings.csv:2: {not_one_line}\n" }
  })
}

test "a chapter's number stays with its name, unless nothing else fits" with scenarios {
  text = "title Prov\nh1 h Ett\ns a Hej.\nh1 n Kapitel 2\nh1 t Ön\ns b Slut.\n"
  takes = """
    sentence,take,recording,start_ms,end_ms,status,remark
    h,1,r.wav,0,1000,approved,
    a,1,r.wav,1000,2000,approved,"lågt, men bra"
    n,1,r.wav,2000,3000,approved,\"\"\"\"
    t,1,r.wav,3000,4000,approved,\"\"\"\"
    b,1,r.wav,4000,6000,approved,

    """

  with_example(() => {
    write_file("book.txt", text)
    write_file("recordings.csv", "recording,length_ms\nr.wav,90000\n")
    write_file("log.csv", takes)
    expect run_command("{inputs} --out out --volume-length 5s") == CommandResult {
      stdout: """
        volume         full     no notes  starts at
             1  0:00:02.000  0:00:02.000  Ett
             2  0:00:04.000  0:00:04.000  Kapitel 2

        """,
    }

    expect run_command("{inputs} --out out --volume-length 3s") == CommandResult {
      stdout: """
        volume         full     no notes  starts at
             1  0:00:03.000  0:00:03.000  Ett
             2  0:00:03.000  0:00:03.000  Ön

        """,
    }

    // A note doesn't separate the two, and it's better to split the section.
    write_file("book.txt", text.replace("h1 t", "note x En not.\nh1 t") + "s c Mer.\n")
    more_takes = "x,1,r.wav,2500,3000,approved,\nc,1,r.wav,6000,8000,approved,\n"
    write_file("log.csv", takes.replace("2000,3000", "2000,2500") + more_takes)
    expect run_command("{inputs} --out out --volume-length 5s") == CommandResult {
      stdout: """
        volume         full     no notes  starts at
             1  0:00:02.000  0:00:02.000  Ett
             2  0:00:04.000  0:00:03.500  Kapitel 2
             3  0:00:02.000  0:00:02.000  sentence c (not a heading)

        """,
    }
  })
}

test "a line separator in the book doesn't hide the sentence after it" with scenarios {
  (separator, name) = each(("\u{2028}", "U+2028"), ("\u{2029}", "U+2029"), ("\u{85}", "U+0085"))
  with_example(() => {
    write_file("book.txt", "title Prov\nh1 h Ett\ns a Hej.{separator}s b Två.\n")
    write_file("recordings.csv", "recording,length_ms\nr.wav,90000\n")
    write_file("log.csv", "{log_header}h,1,r.wav,0,1000,approved\na,1,r.wav,1000,2000,approved\n")
    expect run_command("{inputs} --out out") == CommandResult {
      exit_code: 2,
      stderr: "book.txt:3: the line has {name}, an invisible line break\n",
    }

    expect output_paths().is_empty()
  })
}

test "a recording's name with a backslash is refused, with or without --daisy" with scenarios {
  name = each(`dag1\a.wav`, `..\x.wav`)
  with_example(() => {
    write_file("book.txt", "{catalog_lines}h1 a Prov\ns b En mening.\n")
    write_file("recordings.csv", "recording,length_ms\n{name},90000\n")
    write_file("log.csv", "{log_header}a,1,{name},0,1000,approved\nb,1,{name},1000,2000,approved\n")
    expect run_command("{inputs} --out out{each("", " --daisy")}") == CommandResult {
      exit_code: 2,
      stderr: "recordings.csv:2: a recording's name can't have a backslash, so write / instead\n",
    }

    expect output_paths().is_empty()
  })
}
