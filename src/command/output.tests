// The playlists, the navigation, the contents and the list to record.

import server/scenarios { read_file, write_file }
import ../helpers { log_header }
import ./machine { booknav, clips_in, complete, draft, example, InputFiles, json_at, with_inputs }

with scenarios

const noted_book = "title Prov\nh1 h Ett\ns a Hej.\nnote n En not.\n"

test "writes each volume's playlists" {
  with_inputs(example, () => {
    expect booknav("--volume-length 20s --audio ../audio").exit_code == 0
    expect clips_in("out/volume-01.full.m3u8") == ["0.500 16.905 ../audio/dag1.wav"]
    expect clips_in("out/volume-01.no-notes.m3u8")
      == ["0.500 10.020 ../audio/dag1.wav", "14.400 16.905 ../audio/dag1.wav"]
    expect clips_in("out/volume-02.full.m3u8") == [
      "18.000 19.200 ../audio/dag1.wav",
      "1.000 3.940 ../audio/omtag.wav",
      "22.000 23.350 ../audio/dag1.wav",
      "26.000 32.600 ../audio/dag1.wav",
    ]
  })
}

test "page 6 starts earlier with notes off, at the same place in the recording" {
  with_inputs(example, () => {
    expect booknav("--volume-length 20s").exit_code == 0
    expect json_at("out/volume-01.full.json", "pages").ends_with(
      `{"label":"6","sentence":"k1-3","start":{"playlist_ms":13900,"clip_index":0,"recording_ms":14400}}]`
    )
    expect json_at("out/volume-01.no-notes.json", "pages").ends_with(
      `{"label":"6","sentence":"k1-3","start":{"playlist_ms":9520,"clip_index":1,"recording_ms":14400}}]`
    )
  })
}

test "the contents say which volume has each heading and page" {
  with_inputs(example, () => {
    expect booknav("--volume-length 20s").exit_code == 0
    expect json_at("out/contents.json", "volumes")
      == [
        `[{"number":1,"full_ms":16405,"no_notes_ms":12025}`,
        `{"number":2,"full_ms":12090,"no_notes_ms":8615}]`,
      ].join(",")
    expect json_at("out/contents.json", "headings")
      == [
        `[{"label":"Överfarten","sentence":"k1","level":1,"volume":1}`,
        `{"label":"Ön","sentence":"k2","level":1,"volume":2}`,
        `{"label":"Tornet","sentence":"k2a","level":2,"volume":2}]`,
      ].join(",")
    expect json_at("out/contents.json", "pages")
      == [
        `[{"label":"5","sentence":"k1","volume":1}`,
        `{"label":"6","sentence":"k1-3","volume":1}`,
        `{"label":"7","sentence":"k2","volume":2}]`,
      ].join(",")
  })
}

test "the files name the book, its author and the volume" {
  with_inputs(example, () => {
    expect booknav("--volume-length 20s").exit_code == 0
    expect json_at("out/contents.json", "title") == `"Fyren på Måsskär"`
    expect json_at("out/contents.json", "author") == `"Karin Exempel"`
    first = read_file("out/volume-01.full.m3u8") else panic("no playlist")
    expect first.starts_with("#EXTM3U\n#PLAYLIST:Fyren på Måsskär (1/2)\n")
  })
}

test "a log from a Swedish spreadsheet gives each sentence its latest approved take" {
  recordings = "recording\tlength_ms\nr.wav\t90000\n"
  log = """
    \u{feff}Status;Sentence;Take;Kommentar;Recording;Start_ms;End_ms
    Approved;a;10;bra, tydligt;r.wav;5000;7500
    approved;h;1;;r.wav;0;1000
    ;;;;;;
    approved;a;9;;r.wav;1000;2000
    rejected;a;11;;r.wav;8000;9000
    approved; n ;1;;r.wav;2000;2750

    """

  with_inputs(InputFiles { book: noted_book, recordings, log: log.replace("\n", "\r\n") }, () => {
    expect booknav() == complete(["     1  0:00:04.250  0:00:03.500  Ett"])
  })
}

test "times stay exact in the longest recording that's allowed" {
  book = "title T\ns a A.\npage 2\ns b B."
  recordings = "recording,length_ms\nr,9007199254740991"
  log = log_header + """
    a,1,r,9007199254740001,9007199254740990,approved
    b,1,r,9007199254740990,9007199254740991,approved
    """

  with_inputs(InputFiles { book, recordings, log }, () => {
    expect booknav().exit_code == 0
    expect clips_in("out/volume-01.full.m3u8") == ["9007199254740.001 9007199254740.991 ../r"]
    expect json_at("out/volume-01.full.json", "pages").contains(`"recording_ms":9007199254740990}`)
  })
}

test "a book with a sentence still to record is a draft" {
  header = "\u{feff}sentence;kind;reason;page;heading;text\r\n"
  log = example.log.replace("29125,approved", "29125,pending")
  with_inputs(InputFiles { ..example, log }, () => {
    expect booknav() == draft(["     1  0:00:25.370  0:00:17.515  Överfarten"])
    expect json_at("out/contents.json", "is_complete") == "false"
    expect read_file("out/to-record.csv")
      == "{header}k2-2;sentence;awaiting approval;7;Tornet;Trappan hade nittiotvå steg.\r\n"

    write_file("log.csv", example.log)
    expect booknav().exit_code == 0
    expect json_at("out/contents.json", "is_complete") == "true"
    expect read_file("out/to-record.csv") == header
  })
}

test "in a draft, a recorded note plays even if its sentence is missing" {
  log = log_header + """
    h,1,r.wav,0,1000,approved
    a,1,r.wav,1000,2000,rejected
    n,1,r.wav,2000,2750,approved
    """

  with_inputs(InputFiles { book: noted_book, log }, () => {
    expect booknav() == draft(["     1  0:00:01.750  0:00:01.000  Ett"])
  })
}
