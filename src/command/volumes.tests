// Where --volume-length divides a book, and the table that shows it.

import server/scenarios { read_file, write_file }
import ../helpers { log_header }
import ./machine { booknav, complete, example, InputFiles, with_inputs }

with scenarios

test "prints the volumes, and points out one that starts inside a section" {
  with_inputs(example, () => {
    expect booknav("--volume-length 15s") == complete([
      "     1  0:00:13.900  0:00:09.520  Överfarten",
      "     2  0:00:14.595  0:00:11.120  sentence k1-3 (not a heading)",
    ])
  })
}

test "a volume holds ten hours unless it's given another length" {
  extra_ms = each(0, 1)
  recordings = "recording,length_ms\nr,36000001"
  log = "{log_header}a,1,r,0,5,approved\nb,1,r,5,{36_000_000 + extra_ms},approved"
  with_inputs(InputFiles { book: "title T\ns a A.\ns b B.", recordings, log }, () => {
    expect booknav().exit_code == 0
    expect (read_file("out/volume-02.full.m3u8") is none) == (extra_ms == 0)
  })
}

test "a chapter's number stays with its name, unless nothing else fits" {
  book = "title Prov\nh1 h Ett\ns a Hej.\nh1 n Kapitel 2\nh1 t Ön\ns b Slut.\n"
  log = """
    sentence,take,recording,start_ms,end_ms,status,remark
    h,1,r.wav,0,1000,approved,
    a,1,r.wav,1000,2000,approved,"lågt, men bra"
    n,1,r.wav,2000,3000,approved,\"\"\"\"
    t,1,r.wav,3000,4000,approved,\"\"\"\"
    b,1,r.wav,4000,6000,approved,

    """

  with_inputs(InputFiles { book, log }, () => {
    expect booknav("--volume-length 5s") == complete([
      "     1  0:00:02.000  0:00:02.000  Ett",
      "     2  0:00:04.000  0:00:04.000  Kapitel 2",
    ])

    expect booknav("--volume-length 3s")
      == complete(["     1  0:00:03.000  0:00:03.000  Ett", "     2  0:00:03.000  0:00:03.000  Ön"])

    // A note doesn't separate the two, and it's better to split the section.
    write_file("book.txt", book.replace("h1 t", "note x En not.\nh1 t") + "s c Mer.\n")
    more_takes = "x,1,r.wav,2500,3000,approved,\nc,1,r.wav,6000,8000,approved,\n"
    write_file("log.csv", log.replace("2000,3000", "2000,2500") + more_takes)
    expect booknav("--volume-length 5s") == complete([
      "     1  0:00:02.000  0:00:02.000  Ett",
      "     2  0:00:04.000  0:00:03.500  Kapitel 2",
      "     3  0:00:02.000  0:00:02.000  sentence c (not a heading)",
    ])
  })
}
