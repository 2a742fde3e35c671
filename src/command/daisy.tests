// What --daisy writes, and what it needs of the inputs.

import server/scenarios { read_file, read_file_bytes, write_file }
import ../helpers { catalog_lines, log_header }
import ./machine {
  booknav, complete, draft, example, folder_refused, InputFiles, output_paths, refused, with_inputs,
}

with scenarios

const example_ncc: [u8] = embed "golden/ncc.html"
const example_smil: [u8] = embed "golden/0003.smil"
const example_text: [u8] = embed "golden/text.html"

const short_book = "{catalog_lines}h1 a Prov\ns b En mening.\n"

// In the log, `more_takes` follows a take of the sentence "a".
fn short_inputs(book: Str, more_takes: Str) -> InputFiles {
  InputFiles {
    book,
    recordings: "recording,length_ms\na.wav,9000\nb.flac,9000\n",
    log: "{log_header}a,1,a.wav,0,1000,approved\n{more_takes}",
  }
}

fn not_playable(line: Int) -> Text {
  "log.csv:{line}: DAISY plays only .wav, .mp2 and .mp3, not \"b.flac\""
}

fn daisy_paths() -> List<Text> {
  output_paths().filter(path => path.contains("daisy")).sorted()
}

test "a DAISY folder has the book's navigation, and its volume's own files" {
  with_inputs(example, () => {
    expect booknav("--daisy --volume-length 20s --audio ../audio").exit_code == 0
    expect daisy_paths() == [
      "out/daisy-01/0001.smil",
      "out/daisy-01/audio.txt",
      "out/daisy-01/ncc.html",
      "out/daisy-01/text.html",
      "out/daisy-02/0002.smil",
      "out/daisy-02/0003.smil",
      "out/daisy-02/audio.txt",
      "out/daisy-02/ncc.html",
      "out/daisy-02/text.html",
    ]

    expect read_file("out/daisy-01/audio.txt") == "dag1.wav\n"
    expect read_file("out/daisy-02/audio.txt") == "dag1.wav\nomtag.wav\n"
    expect read_file_bytes("out/daisy-02/ncc.html") == example_ncc
    expect read_file_bytes("out/daisy-02/text.html") == example_text
    expect read_file_bytes("out/daisy-02/0003.smil") == example_smil
  })
}

test "a line about DAISY follows the table, and the next run replaces the folders" {
  line = "DAISY 2.02: SMIL files 3, headings 3, pages 3 (front 0, normal 3, special 0), notes 2"
  with_inputs(example, () => {
    expect booknav("--daisy --volume-length 20s") == complete([
      "     1  0:00:16.405  0:00:12.025  Överfarten",
      "     2  0:00:12.090  0:00:08.615  Ön",
      line,
    ])

    expect booknav("--daisy") == complete(["     1  0:00:28.495  0:00:20.640  Överfarten", line])
    expect daisy_paths().all(path => path.starts_with("out/daisy-01/"))

    write_file("out/daisy-01/dag1.wav", "min inspelning")
    expect booknav() == folder_refused("daisy-01/dag1.wav")
  })
}

test "--daisy changes no other file, and a run without it removes the folders" {
  with_inputs(example, () => {
    expect booknav("--daisy --volume-length 20s").exit_code == 0
    others =
      output_paths().filter(path => not path.contains("daisy") and not path.ends_with(".sha256"))
    before = others.map(path => read_file(path))
    expect booknav("--volume-length 20s").exit_code == 0
    expect others.map(path => read_file(path)) == before
    expect output_paths().size == others.size + 1 and daisy_paths().is_empty()
  })
}

test "a draft gets no DAISY folders, and removes those of the run before" {
  with_inputs(short_inputs(short_book, "b,1,a.wav,1000,3000,approved\n"), () => {
    expect booknav("--daisy").exit_code == 0
    write_file("log.csv", short_inputs(short_book, "b,1,a.wav,1000,3000,pending\n").log)
    expect booknav("--daisy") == draft(["     1  0:00:01.000  0:00:01.000  Prov"])
    expect daisy_paths().is_empty()
  })
}

test "a book with odd text, ids and pages, and a volume that starts in a section" {
  book = catalog_lines.replace("Prov", "Salt & <sill>") + """
    page i
    page IV
    h1 1 Salt & <sill>
    note 1#a En not till titeln.
    note 1#b Den har två meningar.
    page 1
    h1 å"1 Kusten
    s 2 Första meningen.
    page 02
    page 2 a
    s 3 Andra meningen.
    note 3n En not.
    page 12
    s 4 Tredje meningen.
    """

  recordings = "recording,length_ms\ndag 1/Ljud #1.MP3,20000\nprov.flac,5000\n"
  log = log_header + """
    1,1,dag 1/Ljud #1.MP3,0,1000,approved
    1#a,1,dag 1/Ljud #1.MP3,1000,2000,approved
    1#b,1,dag 1/Ljud #1.MP3,2000,3000,approved
    "å""1",1,dag 1/Ljud #1.MP3,3000,4000,approved
    2,1,prov.flac,0,3000,approved
    2,2,dag 1/Ljud #1.MP3,4000,7000,approved
    3,1,dag 1/Ljud #1.MP3,7000,9000,approved
    3n,1,dag 1/Ljud #1.MP3,9000,10000,approved
    4,1,dag 1/Ljud #1.MP3,10000,11500,approved
    """

  with_inputs(InputFiles { book, recordings, log }, () => {
    expect booknav("--daisy --volume-length 5s") == complete([
      "     1  0:00:03.000  0:00:01.000  Salt & <sill>",
      "     2  0:00:04.000  0:00:04.000  Kusten",
      "     3  0:00:04.500  0:00:03.500  sentence 3 (not a heading)",
      "DAISY 2.02: SMIL files 3, headings 2, pages 6 (front 2, normal 2, special 2), notes 2",
    ])

    expect read_file("out/daisy-03/audio.txt") == "dag 1/Ljud #1.MP3\n"
    ncc = read_file("out/daisy-01/ncc.html") else panic("no navigation")
    expect not ncc.contains("dc:creator")
    expect ncc.contains("""
      <body>
      <h1 id="ncc1" class="title"><a href="0001.smil#par1">Salt &amp; &lt;sill&gt;</a></h1>
      <span id="ncc2" class="page-front"><a href="0001.smil#par1">i</a></span>
      <span id="ncc3" class="page-front"><a href="0001.smil#par1">IV</a></span>
      <span id="ncc4" class="noteref"><a href="0001.smil#par1">1</a></span>
      <h1 id="ncc5"><a href="0002.smil#par1" rel="2 of 3">Kusten</a></h1>
      <span id="ncc6" class="page-normal"><a href="0002.smil#par1" rel="2 of 3">1</a></span>
      <span id="ncc7" class="page-special"><a href="0003.smil#par1" rel="3 of 3">02</a></span>
      <span id="ncc8" class="page-special"><a href="0003.smil#par1" rel="3 of 3">2 a</a></span>
      <span id="ncc9" class="noteref"><a href="0003.smil#par1" rel="3 of 3">2</a></span>
      <span id="ncc10" class="page-normal"><a href="0003.smil#par3" rel="3 of 3">12</a></span>
      </body>
      """)
  })
}

test "what DAISY can't hold is a mistake only with --daisy, even in a draft" {
  recorded = "b,1,a.wav,1000,3000,approved\n"
  retaken = "{recorded}b,2,b.flac,0,2000,approved\n"
  cases: List<(InputFiles, Text, Int)> = [
    (
      short_inputs(short_book.replace("publisher Exempelbiblioteket\n", ""), recorded),
      "book.txt: DAISY needs the book's publisher",
      0,
    ),
    (
      short_inputs("{short_book}h3 c För djupt\n", recorded),
      "book.txt:8: DAISY can't have an h3 straight after an h1",
      1,
    ),
    (short_inputs(short_book, retaken), not_playable(line: 4), 0),
    (
      short_inputs("{short_book}s c C.\ns d D.", "{retaken}c,1,b.flac,2000,3000,approved"),
      not_playable(line: 4),
      1,
    ),
  ]

  (files, mistake, plain_exit_code) = cases[each(0..4)]
  with_inputs(files, () => {
    expect booknav("--daisy") == refused(mistake)
    expect output_paths().is_empty()
    expect booknav().exit_code == plain_exit_code
  })
}

test "a take that isn't played may be in any kind of recording" {
  takes = "b,1,b.flac,0,5,approved\nb,2,a.wav,1000,3000,approved\nb,3,b.flac,5,9,pending"
  with_inputs(short_inputs(short_book, takes), () => { expect booknav("--daisy").exit_code == 0 })
}

test "a take with a kept pause still has to be one that DAISY can play" {
  takes = "b,1,b.flac,0,2000,approved\nc,1,b.flac,2500,3000,approved"
  with_inputs(short_inputs("{short_book}s c C.", takes), () => {
    expect booknav("--daisy --keep-pauses 1s") == refused(not_playable(line: 3))
  })
}

test "a recording that DAISY can't play is named at the first row that approves chosen audio" {
  takes = """
    b,1,b.flac,0,2000,rejected
    b,2,b.flac,0,1500,approved
    b,3,b.flac,0,2000,approved
    b,4,b.flac,0,2000,approved
    """

  with_inputs(short_inputs(short_book, takes), () => {
    expect booknav("--daisy") == refused(not_playable(line: 5))
  })
}
