// What --keep-pauses does to the playlists, the navigation and the volumes.

import server/scenarios
import ../helpers { catalog_lines, log_header }
import ./machine {
  booknav, clips_in, complete, draft, InputFiles, json_at, output_paths, refused, with_inputs,
}

with scenarios

type FewMs = Int where 1 <= it <= 4

const paused_book = catalog_lines + """
  page 1
  h1 a Ett
  s b Första meningen.
  note n En not.
  s c Andra meningen.
  page 2
  h1 d Två
  s e Tredje meningen.
  """

// The pauses are 400, 1,000, 300, 1,001 and 250 ms.
const paused_takes = """
  a,1,dag1.wav,500,1500,approved
  b,1,dag1.wav,1900,3900,approved
  n,1,dag1.wav,4900,5900,approved
  c,1,dag1.wav,6200,8200,approved
  d,1,dag1.wav,9201,10201,approved
  e,1,dag1.wav,10451,12451,approved

  """

fn paused_inputs(takes: Str) -> InputFiles {
  InputFiles {
    book: paused_book,
    recordings: "recording,length_ms\ndag1.wav,30000\nomtag.wav,9000\n",
    log: log_header + takes,
  }
}

test "the lengths count the pauses that are kept, and a note's goes with it" {
  retaken = paused_takes + "b,2,omtag.wav,1800,4000,approved"
  out_of_order =
    paused_takes.replace("9201,10201", "22200,23200").replace("10451,12451", "20000,22000")
  cases: List<(Text, Text, Text)> = [
    (paused_takes, "1s", "0:00:10.950  0:00:09.650"),
    (paused_takes, "999ms", "0:00:09.950  0:00:08.650"),
    (paused_takes, "999.9ms", "0:00:09.950  0:00:08.650"),
    (paused_takes, "0s", "0:00:09.000  0:00:08.000"),
    (retaken, "1s", "0:00:09.750  0:00:08.450"),
    (out_of_order, "1s", "0:00:10.700  0:00:09.400"),
  ]

  (takes, longest, lengths) = cases[each(0..6)]
  with_inputs(paused_inputs(takes), () => {
    expect booknav("--keep-pauses {longest}") == complete(["     1  {lengths}  Ett"])
  })
}

test "a volume's last sentence keeps its pause, and a jump goes past it" {
  with_inputs(paused_inputs(paused_takes), () => {
    expect booknav("--keep-pauses 2s --daisy --volume-length 8900ms") == complete([
      "     1  0:00:08.701  0:00:07.401  Ett",
      "     2  0:00:03.250  0:00:03.250  Två",
      "DAISY 2.02: SMIL files 2, headings 2, pages 2 (front 0, normal 2, special 0), notes 1",
    ])

    expect clips_in("out/volume-01.full.m3u8") == ["0.500 9.201 ../dag1.wav"]
    expect clips_in("out/volume-01.no-notes.m3u8")
      == ["0.500 4.900 ../dag1.wav", "6.200 9.201 ../dag1.wav"]
    expect json_at("out/volume-02.full.json", "pages")
      == `[{"label":"2","sentence":"d","start":{"playlist_ms":0,"clip_index":0,"recording_ms":9201}}]`
  })
}

test "there's no pause before a sentence that's still to record" {
  takes = paused_takes.replace("b,1,dag1.wav,1900,3900,approved\n", "")
  with_inputs(paused_inputs(takes), () => {
    expect booknav("--keep-pauses 5s") == draft(["     1  0:00:08.551  0:00:07.251  Ett"])
  })
}

test "a rejected false start in a short pause isn't heard" {
  with_inputs(paused_inputs(paused_takes + "d,2,dag1.wav,8500,8900,rejected"), () => {
    expect booknav("--keep-pauses 2s").exit_code == 0
    expect clips_in("out/volume-01.full.m3u8")
      == ["0.500 8.200 ../dag1.wav", "9.201 12.451 ../dag1.wav"]
  })
}

test "a false start costs a sentence the pause before it, and not the one after" {
  log = log_header + """
    h,1,r.wav,0,1000,approved
    a,1,r.wav,1200,1500,rejected
    a,2,r.wav,1800,3000,approved
    b,1,r.wav,3400,4400,approved
    """

  with_inputs(InputFiles { book: "title Prov\nh1 h Ett\ns a Hej.\ns b Slut.\n", log }, () => {
    expect booknav("--keep-pauses 1s") == complete(["     1  0:00:03.600  0:00:03.600  Ett"])
  })
}

test "a sentence and its note have to fit in a volume with their pauses" {
  with_inputs(paused_inputs(paused_takes), () => {
    expect booknav("--keep-pauses 1s --volume-length 4300ms").exit_code == 0
    expect booknav("--keep-pauses 1s --volume-length 4299ms")
      == refused(`booknav: "b", with any notes and kept pauses, is longer than a volume of 4.299s`)
  })
}

test "a sentence that fits isn't blamed for a pause that doesn't" {
  book = "title Prov\ns b Hej.\ns c Slut.\n"
  log = "{log_header}b,1,r.wav,1500,3500,approved\nc,1,r.wav,4000,5000,approved\n"
  with_inputs(InputFiles { book, log }, () => {
    expect booknav("--keep-pauses 1s --volume-length 2s")
      == refused(`booknav: "b", with any notes and kept pauses, is longer than a volume of 2s`)
    expect output_paths().is_empty()
  })
}

test "a refusal for length names all that it counted, and that really is too long" (
  sentence: FewMs,
  note: FewMs,
  pause: FewMs,
  limit: FewMs,
) {
  (option, longest_ms) = each(("0s", 0), ("500us", 0), ("2ms", 2), ("1s", 1000))
  counted = if option == "0s" { "any notes" } else { "any notes and kept pauses" }
  note_start = sentence + pause
  log = log_header + """
    a,1,r.wav,0,{sentence},approved
    n,1,r.wav,{note_start},{note_start + note},approved
    """

  with_inputs(InputFiles { book: "title T\ns a A.\nnote n N.", log }, () => {
    run = booknav("--keep-pauses {option} --volume-length {2 * limit}ms")
    kept = if pause <= longest_ms { pause } else { 0 }
    if sentence + kept + note > 2 * limit {
      expect run
        == refused("booknav: \"a\", with {counted}, is longer than a volume of {2 * limit}ms")
    } else {
      expect run.exit_code == 0
    }
  })
}

test "a negative or unreadable length of pause is refused" {
  with_inputs(paused_inputs(paused_takes), () => {
    run = booknav("--keep-pauses {each("-1s", "-1us", "1500", "kort")}")
    expect run.exit_code == 2 and run.stdout == "" and run.stderr.contains("--keep-pauses")
    expect output_paths().is_empty()
  })
}
