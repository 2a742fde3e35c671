// These tests run the real main on a simulated machine.
import sim
import server/scenarios {
  CommandResult, check_all_or_nothing, check_concurrent, main_host, read_file, read_file_bytes,
  remove_file, run_command, write_file,
}
import ./command/machine { clips_in, json_at, log_header, output_paths }
import ./helpers { not_one_line }

const example_book: [u8] = embed "../example/book.txt"
const example_recordings: [u8] = embed "../example/recordings.csv"
const example_log: [u8] = embed "../example/log.csv"
const example_ncc: [u8] = embed "golden/ncc.html"
const example_smil: [u8] = embed "golden/0003.smil"
const example_text: [u8] = embed "golden/text.html"
const inputs = "book.txt recordings.csv log.csv"

fn with_example(scene: fn()) {
  files: [(Str, [u8])] = [
    ("book.txt", example_book),
    ("recordings.csv", example_recordings),
    ("log.csv", example_log),
    ("audio/dag1.wav", "sound"),
  ]

  scenarios.run(main, autostart: false, files: files, scene)
}

test "writes each volume's playlists" with scenarios {
  with_example(() => {
    expect run_command("{inputs} --out out --volume-length 20s --audio ../audio").exit_code == 0
    expect clips_in("out/volume-01.full.m3u8") == ["0.500 16.905 ../audio/dag1.wav"]
    expect clips_in("out/volume-01.no-notes.m3u8")
      == ["0.500 10.020 ../audio/dag1.wav", "14.400 16.905 ../audio/dag1.wav"]
    expect clips_in("out/volume-02.full.m3u8") == [
      "18.000 19.200 ../audio/dag1.wav",
      "1.000 3.940 ../audio/omtag.wav",
      "22.000 23.350 ../audio/dag1.wav",
      "26.000 32.600 ../audio/dag1.wav",
    ]
  })
}

test "page 6 starts earlier with notes off, at the same place in the recording" with scenarios {
  with_example(() => {
    expect run_command("{inputs} --out out --volume-length 20s").exit_code == 0
    expect json_at("out/volume-01.full.json", "pages").ends_with(
      `{"label":"6","sentence":"k1-3","start":{"playlist_ms":13900,"clip_index":0,"recording_ms":14400}}]`
    )
    expect json_at("out/volume-01.no-notes.json", "pages").ends_with(
      `{"label":"6","sentence":"k1-3","start":{"playlist_ms":9520,"clip_index":1,"recording_ms":14400}}]`
    )
  })
}

test "the contents say which volume has each heading and page" with scenarios {
  with_example(() => {
    expect run_command("{inputs} --out out --volume-length 20s").exit_code == 0
    expect json_at("out/contents.json", "volumes")
      == [
        `[{"number":1,"full_ms":16405,"no_notes_ms":12025}`,
        `{"number":2,"full_ms":12090,"no_notes_ms":8615}]`,
      ].join(",")
    expect json_at("out/contents.json", "headings")
      == [
        `[{"label":"Överfarten","sentence":"k1","level":1,"volume":1}`,
        `{"label":"Ön","sentence":"k2","level":1,"volume":2}`,
        `{"label":"Tornet","sentence":"k2a","level":2,"volume":2}]`,
      ].join(",")
    expect json_at("out/contents.json", "pages")
      == [
        `[{"label":"5","sentence":"k1","volume":1}`,
        `{"label":"6","sentence":"k1-3","volume":1}`,
        `{"label":"7","sentence":"k2","volume":2}]`,
      ].join(",")
  })
}

test "a book with a sentence still to record is a draft" with scenarios {
  with_example(() => {
    header = "\u{feff}sentence;kind;reason;page;heading;text\r\n"
    write_file("log.csv", example_log.utf8_lossy().replace("29125,approved", "29125,pending"))
    expect run_command("{inputs} --out out") == CommandResult {
      exit_code: 1,
      stdout: "volume         full     no notes  starts at\n     1  0:00:25.370  0:00:17.515  Överfarten\n",
      stderr: "booknav: this is a draft, with 1 sentence still to record (see to-record.csv)\n",
    }

    expect json_at("out/contents.json", "is_complete") == "false"
    expect read_file("out/to-record.csv")
      == "{header}k2-2;sentence;awaiting approval;7;Tornet;Trappan hade nittiotvå steg.\r\n"

    write_file("log.csv", example_log)
    expect run_command("{inputs} --out out").exit_code == 0
    expect json_at("out/contents.json", "is_complete") == "true"
    expect read_file("out/to-record.csv") == header
  })
}

test "prints the volumes, and points out one that starts inside a section" with scenarios {
  with_example(() => {
    expect run_command("{inputs} --out out --volume-length 15s") == CommandResult {
      stdout: """
        volume         full     no notes  starts at
             1  0:00:13.900  0:00:09.520  Överfarten
             2  0:00:14.595  0:00:11.120  sentence k1-3 (not a heading)

        """,
    }
  })
}

test "the files name the book, its author and the volume" with scenarios {
  with_example(() => {
    expect run_command("{inputs} --out out --volume-length 20s").exit_code == 0
    expect json_at("out/contents.json", "title") == `"Fyren på Måsskär"`
    expect json_at("out/contents.json", "author") == `"Karin Exempel"`
    first = read_file("out/volume-01.full.m3u8") else panic("no playlist")
    expect first.starts_with("#EXTM3U\n#PLAYLIST:Fyren på Måsskär (1/2)\n")
  })
}

test "a volume holds ten hours unless it's given another length" with scenarios {
  with_example(() => {
    extra_ms = each(0, 1)
    write_file("book.txt", "title T\ns a A.\ns b B.")
    write_file("recordings.csv", "recording,length_ms\nr,36000001")
    write_file(
      "log.csv",
      "{log_header}a,1,r,0,5,approved\nb,1,r,5,{36_000_000 + extra_ms},approved",
    )
    expect run_command("{inputs} --out out").exit_code == 0
    expect (read_file("out/volume-02.full.m3u8") is none) == (extra_ms == 0)
  })
}

test "bad input names its file and line, and leaves the old output" with scenarios {
  with_example(() => {
    expect run_command("{inputs} --out out").exit_code == 0
    before = read_file("out/volume-01.full.m3u8")
    expect run_command("{inputs} --out out --volume-length 8s") == CommandResult {
      exit_code: 2,
      stderr: "booknav: \"k1-2\", with any notes, is longer than a volume of 8s\n",
    }

    write_file("log.csv", "{log_header}x,1,dag1.wav,0,1,approved\nk1,1,y,0,1,approved\n")
    expect run_command("{inputs} --out out") == CommandResult {
      exit_code: 2,
      stderr: "log.csv:2: the book has no sentence \"x\"\nlog.csv:3: no recording is named \"y\"\n",
    }

    write_file("log.csv", "{log_header}k1,1,dag1.wav,0,5,approved\nk2,1,dag1.wav,4,9,approved\n")
    expect run_command("{inputs} --out out") == CommandResult {
      exit_code: 2,
      stderr: "log.csv:3: the take of \"k2\" overlaps that of \"k1\", on line 2\n",
    }

    write_file("recordings.csv", "recording\n")
    expect run_command("{inputs} --out out")
      == CommandResult { exit_code: 2, stderr: "recordings.csv: no column is named length_ms\n" }

    write_file("book.txt", "title T\ns a\n")
    expect run_command("{inputs} --out out")
      == CommandResult { exit_code: 2, stderr: "book.txt:2: expected an id and then the text\n" }
    expect run_command("none recordings.csv log.csv --out out")
      == CommandResult { exit_code: 2, stderr: "none: no such file or folder\n" }
    expect read_file("out/volume-01.full.m3u8") == before
  })
}

test "times stay exact in the longest recording that's allowed" with scenarios {
  with_example(() => {
    write_file("book.txt", "title T\ns a A.\npage 2\ns b B.")
    write_file("recordings.csv", "recording,length_ms\nr,9007199254740991")
    write_file(
      "log.csv",
      "{log_header}a,1,r,9007199254740001,9007199254740990,approved\nb,1,r,9007199254740990,9007199254740991,approved",
    )
    expect run_command("{inputs} --out out").exit_code == 0
    expect clips_in("out/volume-01.full.m3u8") == ["9007199254740.001 9007199254740.991 ../r"]
    expect json_at("out/volume-01.full.json", "pages").contains(`"recording_ms":9007199254740990}`)
  })
}

test "refuses bad options" with scenarios {
  with_example(() => {
    for options in [
      "",
      "--out out --volume-length 0s",
      "--out out --audio #1",
      "--out out --audio=",
      "--out out --audio a\u{1b}b",
    ] {
      expect run_command("{inputs} {options}").exit_code == 2
    }
  })
}

test "ditto marks in the log don't hide a retake" with scenarios {
  with_example(() => {
    write_file("book.txt", "title T\ns a A.")
    log = [
      "sentence,take,recording,start_ms,end_ms,status,narrator",
      "a,1,dag1.wav,0,5,rejected,Karin",
      `a,2,dag1.wav,5,10,approved,"`,
      `a,3,omtag.wav,0,5,approved,"`,
    ]

    write_file("log.csv", log.join("\n"))
    expect run_command("{inputs} --out out")
      == CommandResult { exit_code: 2, stderr: "log.csv:3: {not_one_line}\n" }
  })
}

test "a stray quote hides no retake, however the rows around it look" with scenarios {
  logs = [
    // The row with the first ditto mark leaves off its last cell.
    (
      3,
      """
        sentence,take,recording,start_ms,end_ms,status,narrator,remark
        h,1,r.wav,0,1000,approved,Eva,
        a,1,r.wav,1000,2000,approved,"
        a,2,r.wav,5000,6000,approved,",omtag
        """,
    ),
    // The retake has a remark of two lines.
    (
      3,
      """
        sentence,take,recording,start_ms,end_ms,status,narrator,remark,date
        h,1,r.wav,0,1000,approved,Eva,,7/1
        a,1,r.wav,1000,2000,approved,",,7/1
        a,2,r.wav,5000,6000,approved,","omtag
        hosta",8/1
        """,
    ),
    // The quote opens in the header.
    (
      1,
      """
        sentence,take,recording,start_ms,end_ms,status,"narrator
        a,2,r.wav,5000,6000,approved,"
        h,1,r.wav,0,1000,approved,Eva
        a,1,r.wav,1000,2000,approved,Eva
        """,
    ),
  ]

  (line, log) = logs[each(0..3)]
  with_example(() => {
    write_file("book.txt", "title Prov\nh1 h Ett\ns a Hej.\n")
    write_file("recordings.csv", "recording,length_ms\nr.wav,90000\n")
    write_file("log.csv", log)
    expect run_command("{inputs} --out out")
      == CommandResult { exit_code: 2, stderr: "log.csv:{line}: {not_one_line}\n" }
    expect output_paths().is_empty()
  })
}

test "a remark of two lines is refused in the recordings too" with scenarios {
  with_example(() => {
    write_file("recordings.csv", "recording,length_ms,remark\nr.wav,90000,\"brus\ni början\"\n")
    expect run_command("{inputs} --out out")
      == CommandResult { exit_code: 2, stderr: "recordings.csv:2: {not_one_line}\n" }
  })
}

test "a chapter's number stays with its name, unless nothing else fits" with scenarios {
  text = "title Prov\nh1 h Ett\ns a Hej.\nh1 n Kapitel 2\nh1 t Ön\ns b Slut.\n"
  takes = """
    sentence,take,recording,start_ms,end_ms,status,remark
    h,1,r.wav,0,1000,approved,
    a,1,r.wav,1000,2000,approved,"lågt, men bra"
    n,1,r.wav,2000,3000,approved,\"\"\"\"
    t,1,r.wav,3000,4000,approved,\"\"\"\"
    b,1,r.wav,4000,6000,approved,

    """

  with_example(() => {
    write_file("book.txt", text)
    write_file("recordings.csv", "recording,length_ms\nr.wav,90000\n")
    write_file("log.csv", takes)
    expect run_command("{inputs} --out out --volume-length 5s") == CommandResult {
      stdout: """
        volume         full     no notes  starts at
             1  0:00:02.000  0:00:02.000  Ett
             2  0:00:04.000  0:00:04.000  Kapitel 2

        """,
    }

    expect run_command("{inputs} --out out --volume-length 3s") == CommandResult {
      stdout: """
        volume         full     no notes  starts at
             1  0:00:03.000  0:00:03.000  Ett
             2  0:00:03.000  0:00:03.000  Ön

        """,
    }

    // A note doesn't separate the two, and it's better to split the section.
    write_file("book.txt", text.replace("h1 t", "note x En not.\nh1 t") + "s c Mer.\n")
    more_takes = "x,1,r.wav,2500,3000,approved,\nc,1,r.wav,6000,8000,approved,\n"
    write_file("log.csv", takes.replace("2000,3000", "2000,2500") + more_takes)
    expect run_command("{inputs} --out out --volume-length 5s") == CommandResult {
      stdout: """
        volume         full     no notes  starts at
             1  0:00:02.000  0:00:02.000  Ett
             2  0:00:04.000  0:00:03.500  Kapitel 2
             3  0:00:02.000  0:00:02.000  sentence c (not a heading)

        """,
    }
  })
}

test "a line separator in the book doesn't hide the sentence after it" with scenarios {
  (separator, name) = each(("\u{2028}", "U+2028"), ("\u{2029}", "U+2029"), ("\u{85}", "U+0085"))
  with_example(() => {
    write_file("book.txt", "title Prov\nh1 h Ett\ns a Hej.{separator}s b Två.\n")
    write_file("recordings.csv", "recording,length_ms\nr.wav,90000\n")
    write_file("log.csv", "{log_header}h,1,r.wav,0,1000,approved\na,1,r.wav,1000,2000,approved\n")
    expect run_command("{inputs} --out out") == CommandResult {
      exit_code: 2,
      stderr: "book.txt:3: the line has {name}, an invisible line break\n",
    }

    expect output_paths().is_empty()
  })
}

const daisy_book = """
  title Prov
  identifier C90001
  language sv
  publisher Exempelbiblioteket
  date 2026-11-30
  h1 a Prov
  s b En mening.

  """

// Writes a book of two sentences. `more_takes` follows a take of the first in the log.
fn write_short_book(text: Str, more_takes: Str) {
  write_file("book.txt", text)
  write_file("recordings.csv", "recording,length_ms\na.wav,9000\nb.flac,9000\n")
  write_file("log.csv", "{log_header}a,1,a.wav,0,1000,approved\n{more_takes}")
}

test "what DAISY can't hold is a mistake only with --daisy, even in a draft" with scenarios {
  with_example(() => {
    recorded = "b,1,a.wav,1000,3000,approved\n"
    retake = "b,2,b.flac,0,2000,approved\n"
    not_playable = `log.csv:4: DAISY plays only .wav, .mp2 and .mp3, not "b.flac"`
    cases: List<(Text, Text, Text, Int)> = [
      (
        daisy_book.replace("publisher Exempelbiblioteket\n", ""),
        recorded,
        "book.txt: DAISY needs the book's publisher",
        0,
      ),
      (
        daisy_book + "h3 c För djupt\n",
        recorded,
        "book.txt:8: DAISY can't have an h3 straight after an h1",
        1,
      ),
      (daisy_book, recorded + retake, not_playable, 0),
      (
        daisy_book + "s c C.\ns d D.",
        recorded + retake + "c,1,b.flac,2000,3000,approved",
        not_playable,
        1,
      ),
    ]

    (text, takes, mistake, plain_exit_code) = cases[each(0..4)]
    write_short_book(text, takes)
    expect run_command("{inputs} --out out --daisy")
      == CommandResult { exit_code: 2, stderr: "{mistake}\n" }
    expect output_paths().is_empty()
    expect run_command("{inputs} --out out").exit_code == plain_exit_code
  })
}

test "a take that isn't played may be in any kind of recording" with scenarios {
  with_example(() => {
    write_short_book(
      daisy_book,
      "b,1,b.flac,0,5,approved\nb,2,a.wav,1000,3000,approved\nb,3,b.flac,5,9,pending",
    )
    expect run_command("{inputs} --out out --daisy").exit_code == 0
  })
}

test "a recording's name with a backslash is refused, with or without --daisy" with scenarios {
  name = each(`dag1\a.wav`, `..\x.wav`)
  with_example(() => {
    write_file("book.txt", daisy_book)
    write_file("recordings.csv", "recording,length_ms\n{name},90000\n")
    write_file("log.csv", "{log_header}a,1,{name},0,1000,approved\nb,1,{name},1000,2000,approved\n")
    expect run_command("{inputs} --out out{each("", " --daisy")}") == CommandResult {
      exit_code: 2,
      stderr: "recordings.csv:2: a recording's name can't have a backslash, so write / instead\n",
    }

    expect output_paths().is_empty()
  })
}

fn daisy_paths() -> List<Text> {
  output_paths().filter(path => path.contains("daisy")).sorted()
}

test "a DAISY folder has the book's navigation, and its volume's own files" with scenarios {
  with_example(() => {
    expect run_command("{inputs} --out out --daisy --volume-length 20s --audio ../audio").exit_code
      == 0
    expect daisy_paths() == [
      "out/daisy-01/0001.smil",
      "out/daisy-01/audio.txt",
      "out/daisy-01/ncc.html",
      "out/daisy-01/text.html",
      "out/daisy-02/0002.smil",
      "out/daisy-02/0003.smil",
      "out/daisy-02/audio.txt",
      "out/daisy-02/ncc.html",
      "out/daisy-02/text.html",
    ]

    expect read_file("out/daisy-01/audio.txt") == "dag1.wav\n"
    expect read_file("out/daisy-02/audio.txt") == "dag1.wav\nomtag.wav\n"
    expect read_file_bytes("out/daisy-02/ncc.html") == example_ncc
    expect read_file_bytes("out/daisy-02/text.html") == example_text
    expect read_file_bytes("out/daisy-02/0003.smil") == example_smil
  })
}

test "--daisy changes no other file, and a run without it removes the folders" with scenarios {
  with_example(() => {
    expect run_command("{inputs} --out out --daisy --volume-length 20s").exit_code == 0
    others =
      output_paths().filter(path => not path.contains("daisy") and not path.ends_with(".sha256"))
    before = others.map(path => read_file(path))
    expect run_command("{inputs} --out out --volume-length 20s").exit_code == 0
    expect others.map(path => read_file(path)) == before
    expect output_paths().size == others.size + 1 and daisy_paths().is_empty()
  })
}

test "a draft gets no DAISY folders" with scenarios {
  with_example(() => {
    expect run_command("{inputs} --out out --daisy").exit_code == 0
    write_short_book(daisy_book, "b,1,a.wav,1000,3000,pending\n")
    expect run_command("{inputs} --out out --daisy") == CommandResult {
      exit_code: 1,
      stdout: "volume         full     no notes  starts at\n     1  0:00:01.000  0:00:01.000  Prov\n",
      stderr: "booknav: this is a draft, with 1 sentence still to record (see to-record.csv)\n",
    }

    expect daisy_paths().is_empty()
  })
}

test "a line about DAISY follows the table, and the next run replaces the folders" with scenarios {
  with_example(() => {
    line = "DAISY 2.02: SMIL files 3, headings 3, pages 3 (front 0, normal 3, special 0), notes 2"
    expect run_command("{inputs} --out out --daisy --volume-length 20s") == CommandResult {
      stdout: """
        volume         full     no notes  starts at
             1  0:00:16.405  0:00:12.025  Överfarten
             2  0:00:12.090  0:00:08.615  Ön
        {line}

        """,
    }

    expect run_command("{inputs} --out out --daisy") == CommandResult {
      stdout: """
        volume         full     no notes  starts at
             1  0:00:28.495  0:00:20.640  Överfarten
        {line}

        """,
    }

    expect daisy_paths().all(path => path.starts_with("out/daisy-01/"))

    write_file("out/daisy-01/dag1.wav", "min inspelning")
    expect run_command("{inputs} --out out") == CommandResult {
      exit_code: 3,
      stderr: "booknav: can't save out: it holds daisy-01/dag1.wav, which may be yours or have your changes\n",
    }
  })
}

const odd_book = """
  title Salt & <sill>
  identifier C90001
  language sv
  publisher Exempelbiblioteket
  date 2026-11-30
  page i
  page IV
  h1 1 Salt & <sill>
  note 1#a En not till titeln.
  note 1#b Den har två meningar.
  page 1
  h1 å"1 Kusten
  s 2 Första meningen.
  page 02
  page 2 a
  s 3 Andra meningen.
  note 3n En not.
  page 12
  s 4 Tredje meningen.
  """

const odd_takes = """
  1,1,dag 1/Ljud #1.MP3,0,1000,approved
  1#a,1,dag 1/Ljud #1.MP3,1000,2000,approved
  1#b,1,dag 1/Ljud #1.MP3,2000,3000,approved
  "å""1",1,dag 1/Ljud #1.MP3,3000,4000,approved
  2,1,prov.flac,0,3000,approved
  2,2,dag 1/Ljud #1.MP3,4000,7000,approved
  3,1,dag 1/Ljud #1.MP3,7000,9000,approved
  3n,1,dag 1/Ljud #1.MP3,9000,10000,approved
  4,1,dag 1/Ljud #1.MP3,10000,11500,approved
  """

test "a book with odd text, ids and pages, and a volume that starts in a section" with scenarios {
  with_example(() => {
    write_file("book.txt", odd_book)
    write_file("recordings.csv", "recording,length_ms\ndag 1/Ljud #1.MP3,20000\nprov.flac,5000\n")
    write_file("log.csv", log_header + odd_takes)
    expect run_command("{inputs} --out out --daisy --volume-length 5s") == CommandResult {
      stdout: """
        volume         full     no notes  starts at
             1  0:00:03.000  0:00:01.000  Salt & <sill>
             2  0:00:04.000  0:00:04.000  Kusten
             3  0:00:04.500  0:00:03.500  sentence 3 (not a heading)
        DAISY 2.02: SMIL files 3, headings 2, pages 6 (front 2, normal 2, special 2), notes 2

        """,
    }

    expect read_file("out/daisy-03/audio.txt") == "dag 1/Ljud #1.MP3\n"
    ncc = read_file("out/daisy-01/ncc.html") else panic("no navigation")
    expect not ncc.contains("dc:creator")
    expect ncc.contains("""
      <body>
      <h1 id="ncc1" class="title"><a href="0001.smil#par1">Salt &amp; &lt;sill&gt;</a></h1>
      <span id="ncc2" class="page-front"><a href="0001.smil#par1">i</a></span>
      <span id="ncc3" class="page-front"><a href="0001.smil#par1">IV</a></span>
      <span id="ncc4" class="noteref"><a href="0001.smil#par1">1</a></span>
      <h1 id="ncc5"><a href="0002.smil#par1" rel="2 of 3">Kusten</a></h1>
      <span id="ncc6" class="page-normal"><a href="0002.smil#par1" rel="2 of 3">1</a></span>
      <span id="ncc7" class="page-special"><a href="0003.smil#par1" rel="3 of 3">02</a></span>
      <span id="ncc8" class="page-special"><a href="0003.smil#par1" rel="3 of 3">2 a</a></span>
      <span id="ncc9" class="noteref"><a href="0003.smil#par1" rel="3 of 3">2</a></span>
      <span id="ncc10" class="page-normal"><a href="0003.smil#par3" rel="3 of 3">12</a></span>
      </body>
      """)
  })
}

const paused_book = """
  title Prov
  identifier C90001
  language sv
  publisher Exempelbiblioteket
  date 2026-11-30
  page 1
  h1 a Ett
  s b Första meningen.
  note n En not.
  s c Andra meningen.
  page 2
  h1 d Två
  s e Tredje meningen.
  """

// The pauses are 400, 1,000, 300, 1,001 and 250 ms.
const paused_takes = """
  a,1,dag1.wav,500,1500,approved
  b,1,dag1.wav,1900,3900,approved
  n,1,dag1.wav,4900,5900,approved
  c,1,dag1.wav,6200,8200,approved
  d,1,dag1.wav,9201,10201,approved
  e,1,dag1.wav,10451,12451,approved

  """

fn with_paused_book(takes: Str, scene: fn()) {
  with_example(() => {
    write_file("book.txt", paused_book)
    write_file("recordings.csv", "recording,length_ms\ndag1.wav,30000\nomtag.wav,9000\n")
    write_file("log.csv", log_header + takes)
    scene()
  })
}

const table_header = "volume         full     no notes  starts at\n"

test "the lengths count the pauses that are kept, and a note's goes with it" with scenarios {
  retaken = paused_takes + "b,2,omtag.wav,1800,4000,approved"
  out_of_order =
    paused_takes.replace("9201,10201", "22200,23200").replace("10451,12451", "20000,22000")
  cases: List<(Text, Text, Text)> = [
    (paused_takes, "1s", "0:00:10.950  0:00:09.650"),
    (paused_takes, "999ms", "0:00:09.950  0:00:08.650"),
    (paused_takes, "999.9ms", "0:00:09.950  0:00:08.650"),
    (paused_takes, "0s", "0:00:09.000  0:00:08.000"),
    (retaken, "1s", "0:00:09.750  0:00:08.450"),
    (out_of_order, "1s", "0:00:10.700  0:00:09.400"),
  ]

  (takes, longest, lengths) = cases[each(0..6)]
  with_paused_book(takes, () => {
    expect run_command("{inputs} --out out --keep-pauses {longest}")
      == CommandResult { stdout: "{table_header}     1  {lengths}  Ett\n" }
  })
}

test "a volume's last sentence keeps its pause, and a jump goes past it" with scenarios {
  with_paused_book(paused_takes, () => {
    expect run_command("{inputs} --out out --keep-pauses 2s --daisy --volume-length 8900ms")
      == CommandResult {
        stdout: """
          volume         full     no notes  starts at
               1  0:00:08.701  0:00:07.401  Ett
               2  0:00:03.250  0:00:03.250  Två
          DAISY 2.02: SMIL files 2, headings 2, pages 2 (front 0, normal 2, special 0), notes 1

          """,
      }

    expect clips_in("out/volume-01.full.m3u8") == ["0.500 9.201 ../dag1.wav"]
    expect clips_in("out/volume-01.no-notes.m3u8")
      == ["0.500 4.900 ../dag1.wav", "6.200 9.201 ../dag1.wav"]
    expect json_at("out/volume-02.full.json", "pages")
      == `[{"label":"2","sentence":"d","start":{"playlist_ms":0,"clip_index":0,"recording_ms":9201}}]`
  })
}

test "there's no pause before a sentence that's still to record" with scenarios {
  with_paused_book(paused_takes.replace("b,1,dag1.wav,1900,3900,approved\n", ""), () => {
    expect run_command("{inputs} --out out --keep-pauses 5s") == CommandResult {
      exit_code: 1,
      stdout: "{table_header}     1  0:00:08.551  0:00:07.251  Ett\n",
      stderr: "booknav: this is a draft, with 1 sentence still to record (see to-record.csv)\n",
    }
  })
}

test "a rejected false start in a short pause isn't heard" with scenarios {
  with_paused_book(paused_takes + "d,2,dag1.wav,8500,8900,rejected", () => {
    expect run_command("{inputs} --out out --keep-pauses 2s").exit_code == 0
    expect clips_in("out/volume-01.full.m3u8")
      == ["0.500 8.200 ../dag1.wav", "9.201 12.451 ../dag1.wav"]
  })
}

test "a sentence and its note have to fit in a volume with their pauses" with scenarios {
  with_paused_book(paused_takes, () => {
    command = "{inputs} --out out --keep-pauses 1s --volume-length"
    expect run_command("{command} 4300ms").exit_code == 0
    expect run_command("{command} 4299ms") == CommandResult {
      exit_code: 2,
      stderr: "booknav: \"b\", with any notes and kept pauses, is longer than a volume of 4.299s\n",
    }
  })
}

test "a sentence that fits isn't blamed for a pause that doesn't" with scenarios {
  with_example(() => {
    write_file("book.txt", "title Prov\ns b Hej.\ns c Slut.\n")
    write_file("recordings.csv", "recording,length_ms\nr.wav,90000\n")
    write_file(
      "log.csv",
      "{log_header}b,1,r.wav,1500,3500,approved\nc,1,r.wav,4000,5000,approved\n",
    )
    expect run_command("{inputs} --out out --keep-pauses 1s --volume-length 2s") == CommandResult {
      exit_code: 2,
      stderr: "booknav: \"b\", with any notes and kept pauses, is longer than a volume of 2s\n",
    }

    expect output_paths().is_empty()
  })
}

type FewMs = Int where 1 <= it <= 4

test "a refusal for length names all that it counted, and that really is too long" (
  sentence: FewMs,
  note: FewMs,
  pause: FewMs,
  limit: FewMs,
) with scenarios {
  (option, longest_ms) = each(("0s", 0), ("500us", 0), ("2ms", 2), ("1s", 1000))
  counted = if option == "0s" { "any notes" } else { "any notes and kept pauses" }
  with_example(() => {
    note_start = sentence + pause
    write_file("book.txt", "title T\ns a A.\nnote n N.")
    write_file(
      "log.csv",
      [
        "{log_header}a,1,dag1.wav,0,{sentence},approved",
        "n,1,dag1.wav,{note_start},{note_start + note},approved",
      ].join("\n"),
    )

    run = run_command("{inputs} --out out --keep-pauses {option} --volume-length {2 * limit}ms")
    kept = if pause <= longest_ms { pause } else { 0 }
    if sentence + kept + note > 2 * limit {
      expect run == CommandResult {
        exit_code: 2,
        stderr: "booknav: \"a\", with {counted}, is longer than a volume of {2 * limit}ms\n",
      }
    } else {
      expect run.exit_code == 0
    }
  })
}

test "a take with a kept pause still has to be one that DAISY can play" with scenarios {
  with_example(() => {
    write_short_book(
      daisy_book + "s c C.",
      "b,1,b.flac,0,2000,approved\nc,1,b.flac,2500,3000,approved",
    )
    expect run_command("{inputs} --out out --daisy --keep-pauses 1s") == CommandResult {
      exit_code: 2,
      stderr: "log.csv:3: DAISY plays only .wav, .mp2 and .mp3, not \"b.flac\"\n",
    }
  })
}

test "a negative or unreadable length of pause is refused" with scenarios {
  with_paused_book(paused_takes, () => {
    run = run_command("{inputs} --out out --keep-pauses {each("-1s", "-1us", "1500", "kort")}")
    expect run.exit_code == 2 and run.stdout == "" and run.stderr.contains("--keep-pauses")
    expect output_paths().is_empty()
  })
}
