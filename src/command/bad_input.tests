// A mistake in an input or an option is named, and nothing is written.

import server/scenarios { read_file, run_command, write_file }
import ../helpers { catalog_lines, log_header, not_one_line }
import ./machine { booknav, example, input_names, InputFiles, output_paths, refused, with_inputs }

with scenarios

test "refuses bad options" {
  with_inputs(example, () => {
    expect run_command(input_names).exit_code == 2
    for options in ["--volume-length 0s", "--audio #1", "--audio=", "--audio a\u{1b}b"] {
      expect booknav(options).exit_code == 2
    }
  })
}

test "bad input names its file and line, and leaves the old output" {
  with_inputs(example, () => {
    expect booknav().exit_code == 0
    before = read_file("out/volume-01.full.m3u8")
    expect booknav("--volume-length 8s")
      == refused(`booknav: "k1-2", with any notes, is longer than a volume of 8s`)

    write_file("log.csv", "{log_header}x,1,dag1.wav,0,1,approved\nk1,1,y,0,1,approved\n")
    expect booknav() == refused("""
      log.csv:2: the book has no sentence "x"
      log.csv:3: no recording is named "y"
      """)

    write_file("log.csv", "{log_header}k1,1,dag1.wav,0,5,approved\nk2,1,dag1.wav,4,9,approved\n")
    expect booknav() == refused(`log.csv:3: the take of "k2" overlaps that of "k1", on line 2`)

    write_file("recordings.csv", "recording\n")
    expect booknav() == refused("recordings.csv: no column is named length_ms")

    write_file("book.txt", "title T\ns a\n")
    expect booknav() == refused("book.txt:2: expected an id and then the text")
    expect run_command("none recordings.csv log.csv --out out")
      == refused("none: no such file or folder")
    expect read_file("out/volume-01.full.m3u8") == before
  })
}

test "mending one mistake shows the next, in the order of the files" {
  options = "--daisy --volume-length 1ms"
  log = "{log_header}a,1,r.flac,0,5,approved\nb,1,r.flac,4,9,approved\n"
  book = "{catalog_lines}h2 a A\ns b B."
  with_inputs(InputFiles { book, recordings: "recording\n", log }, () => {
    expect booknav(options) == refused("book.txt:6: DAISY needs the first sentence to be an h1")

    write_file("book.txt", book.replace("h2", "h1"))
    expect booknav(options) == refused("recordings.csv: no column is named length_ms")

    write_file("recordings.csv", "recording,length_ms\nr.flac,9\n")
    expect booknav(options) == refused(`log.csv:3: the take of "b" overlaps that of "a", on line 2`)

    write_file("log.csv", log.replace("4,9", "5,9"))
    expect booknav(options)
      == refused(`log.csv:2: DAISY plays only .wav, .mp2 and .mp3, not "r.flac"`)
  })
}

test "a line separator in the book doesn't hide the sentence after it" {
  (separator, name) = each(("\u{2028}", "U+2028"), ("\u{2029}", "U+2029"), ("\u{85}", "U+0085"))
  book = "title Prov\nh1 h Ett\ns a Hej.{separator}s b Två.\n"
  log = "{log_header}h,1,r.wav,0,1000,approved\na,1,r.wav,1000,2000,approved\n"
  with_inputs(InputFiles { book, log }, () => {
    expect booknav() == refused("book.txt:3: the line has {name}, an invisible line break")
    expect output_paths().is_empty()
  })
}

test "a recording's name with a backslash is refused, with or without --daisy" {
  name = each(`dag1\a.wav`, `..\x.wav`)
  book = "{catalog_lines}h1 a Prov\ns b En mening.\n"
  recordings = "recording,length_ms\n{name},90000\n"
  log = "{log_header}a,1,{name},0,1000,approved\nb,1,{name},1000,2000,approved\n"
  with_inputs(InputFiles { book, recordings, log }, () => {
    expect booknav(each("", "--daisy"))
      == refused("recordings.csv:2: a recording's name can't have a backslash, so write / instead")
    expect output_paths().is_empty()
  })
}

test "a remark of two lines is refused in the recordings" {
  recordings = "recording,length_ms,remark\nr.wav,90000,\"brus\ni början\"\n"
  with_inputs(InputFiles { ..example, recordings }, () => {
    expect booknav() == refused("recordings.csv:2: {not_one_line}")
  })
}

test "a stray quote hides no retake, however the rows around it look" {
  logs = [
    // The narrator's name is given by ditto marks.
    (
      3,
      """
        sentence,take,recording,start_ms,end_ms,status,narrator
        a,1,r.wav,0,5,rejected,Karin
        a,2,r.wav,5,10,approved,"
        a,3,omtag.wav,0,5,approved,"
        """,
    ),
    // The row with the first ditto mark leaves off its last cell.
    (
      3,
      """
        sentence,take,recording,start_ms,end_ms,status,narrator,remark
        h,1,r.wav,0,1000,approved,Eva,
        a,1,r.wav,1000,2000,approved,"
        a,2,r.wav,5000,6000,approved,",omtag
        """,
    ),
    // The retake has a remark of two lines.
    (
      3,
      """
        sentence,take,recording,start_ms,end_ms,status,narrator,remark,date
        h,1,r.wav,0,1000,approved,Eva,,7/1
        a,1,r.wav,1000,2000,approved,",,7/1
        a,2,r.wav,5000,6000,approved,","omtag
        hosta",8/1
        """,
    ),
    // The quote opens in the header.
    (
      1,
      """
        sentence,take,recording,start_ms,end_ms,status,"narrator
        a,2,r.wav,5000,6000,approved,"
        h,1,r.wav,0,1000,approved,Eva
        a,1,r.wav,1000,2000,approved,Eva
        """,
    ),
    // It opens in a header whose other names are quoted too.
    (
      1,
      """
        "sentence";"take";"recording";"start_ms";"end_ms";"status";"remark
        h;1;r.wav;0;1000;approved;"
        """,
    ),
  ]

  (line, log) = logs[each(0..5)]
  recordings = "recording,length_ms\nr.wav,90000\nomtag.wav,9000\n"
  with_inputs(InputFiles { book: "title Prov\nh1 h Ett\ns a Hej.\n", recordings, log }, () => {
    expect booknav() == refused("log.csv:{line}: {not_one_line}")
    expect output_paths().is_empty()
  })
}
