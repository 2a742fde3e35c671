# booknav

booknav is a command for the producers of talking books. It combines a book's text with the
narrator's log of when each sentence was read, and writes playlists and navigation files. With
those, a listener can jump to any heading, page or sentence, and can turn the footnotes off. It
divides a long book into volumes, and can also write them as DAISY 2.02. It never opens the audio.

## Making a talking book
A narrator may read a sentence several times, and each attempt is called a *take*. booknav plays
each sentence's latest approved take, which is the one with the highest number. It does that with a
playlist of *clips*, each of which is a stretch of one recording. Takes that follow straight on from
each other are joined into one clip.

The folder example/ has a short book, a list of its recordings and a log of its takes. Run these
from the project's top, to build the program and divide that book into volumes of at most 20 seconds:

    stet build
    tmp/main example/book.txt example/recordings.csv example/log.csv --out tmp/fyren --volume-length 20s

The program prints each volume's length, with notes and without, and where the volume starts:

    volume         full     no notes  starts at
         1  0:00:16.405  0:00:12.025  Överfarten
         2  0:00:12.090  0:00:08.615  Ön

The folder tmp/fyren now has these files. The example comes with no audio, so there's nothing to hear.

| File | What it holds |
|-|-|
| volume-01.full.m3u8, volume-01.no-notes.m3u8 and so on | The playlists, with VLC's `start-time` and `stop-time` for each clip |
| volume-01.full.json, volume-01.no-notes.json and so on | The places to jump to in each playlist |
| contents.json | Which volume has each heading and page, the volumes' lengths, and `is_complete` |
| to-record.csv | The sentences with no approved take, with the reason and where they are in the book |
| booknav.sha256 | The files' checksums, by which the next run knows what it may replace |

You can run booknav before the recording is finished. While any sentence lacks an approved take, the
book is a *draft*. Its playlists leave those sentences out, and to-record.csv tells the narrator what
remains.

| Option | What it sets |
|-|-|
| `--out DIR` | The folder to write. A run replaces an earlier run's as a whole, and refuses one that holds anything else, or a file that you've edited. |
| `--volume-length TIME` | The longest that a volume may be with notes on, such as `80m` or `1h30m`. The default is `10h`. |
| `--keep-pauses TIME` | The longest pause between two sentences to keep, such as `1500ms`. The default is `0s`, which keeps none. |
| `--audio PATH` | Where the recordings are, as seen from DIR. The default is `..`, the folder that holds DIR. |
| `--daisy` | Whether to write a DAISY folder for each volume too. A draft gets none. |

The command exits with 0 for a complete book, 1 for a draft, 2 for a mistake in an input or an
option, and 3 if the output can't be saved.

## Writing the inputs
All three files are UTF-8. **The book** has one item on each line, and a line that starts with `#` is
a comment.

    title Fyren på Måsskär
    author Karin Exempel
    page 5
    h1 k1 Överfarten
    s k1-2 Vi hade två distansminuter kvar när dimman kom.
    note n1 En distansminut är 1 852 meter.

A heading starts with `h1` to `h6`, a sentence with `s`, and each sentence of a footnote with `note`.
All of those count as sentences, and the next word is an id of your choice, which the log refers to.
A note follows the sentence or heading that it belongs to. A page starts at the next sentence that
isn't a note. The author is optional.

**The recordings** are listed with their lengths. A name has `/` after each folder, even on Windows.

    recording,length_ms
    dag1.wav,40000

**The log** has a row for each take, whose status is `approved`, `pending` or `rejected`.

    sentence,take,recording,start_ms,end_ms,status
    k1,1,dag1.wav,500,2300,approved

Those two are CSV, with commas or semicolons, and may have other columns too. Times are whole
milliseconds. Each row has to be on one line, so a remark of several lines is refused.

## Navigation
A navigation file has a *point* for each of its volume's `headings`, `pages` and `sentences`. This is
the example's point for page 6 with notes off. The page starts 9,520 ms into the playlist, which is
in its second clip, at 14,400 ms in that clip's recording.

    {"label": "6", "sentence": "k1-3", "start": {"playlist_ms": 9520, "clip_index": 1, "recording_ms": 14400}}

A heading also has its `level`. A note has `skip_to_ms`, the place in the playlist where the text
goes on. In a draft, a point whose sentence isn't recorded has no `start`.

## Volumes
Volumes break at the most important headings that will do, even if that takes more volumes. A
heading is kept with what follows it if at all possible, and a sentence always stays with its notes.
NOTES.md has the exact ranking of breaks, along with the program's other fine points.

## Pauses
If the log marks only the speech, `--keep-pauses` lets the narrator breathe. A pause is the gap
between a sentence's take and the next sentence's, when that comes later in the same recording. A
kept pause is played as the end of the sentence before it.

A pause is cut out whole if it's longer than TIME, or if any take in the log reaches into it.
Whatever the log leaves out is taken for silence, so **log false starts as rejected takes.**

## DAISY
DAISY is the format that talking book players read. With `--daisy`, the book needs four more lines:

    identifier C90001
    language sv
    publisher Exempelbiblioteket
    date 2026-11-30

It also has to start with an h1, no heading may be over one level deeper than the previous one, and
every take that's played has to be in a .wav, .mp2 or .mp3. For the example, this follows the table:

    DAISY 2.02: SMIL files 3, headings 3, pages 3 (front 0, normal 3, special 0), notes 2

| In daisy-01 and so on | What it holds |
|-|-|
| ncc.html | Links to the whole book's headings, pages and notes |
| text.html | The volume's sentences |
| 0001.smil and so on | Where each sentence's audio is, with notes that a player can skip |
| audio.txt | The recordings that the volume plays |

To make a disc, copy the folder's files onto it, and beside them the recordings in audio.txt, under
the paths given there. `--audio` has no effect on those. Don't gather them in the DAISY folder
itself, since the next run refuses a folder that holds anything edited or added.

## Known limits
- An approved take may cover a rejected one, as after a mistyped end. The rejected one is then heard.
- Two names for one file, such as `a.wav` and `A.wav` on some disks, count as two recordings. An
  overlap between them goes unnoticed, and so does a take under one name in a pause under the other.
- A recording named `C:/a.wav` is a file in a folder named `C:`, and not on that drive.
- The invisible line breaks U+2028, U+2029 and U+0085 are plain text in a CSV cell. Inside quotes,
  what follows one is part of that cell, even if an editor shows it as a row.
- A note line just after a `page` line is listed to record under the page before.
- DAISY refers to a recording by a URL, so `dag 1/ö.wav` is written `dag%201/%C3%B6.wav`, which an
  old player may not follow. A path of only a to z, A to Z, digits and `-._~/` is written as it is.
- A long here-string that's given as /dev/fd/N exits with 3. A pipe or /dev/stdin works.
- **Don't add or edit a file in the output folder during a run.** A change that comes after the run's
  last check, and before it replaces the folder, is lost.
- The output folder can't be another user's, may be refused if it's another group's, and may lose its
  group permissions.
- After a disk error at the very end, a run can exit with 3 although the folder is all new.

## What's proved, and what's tested
`stet prove` proves the points below for every run that saves a book. They cover what the command
works out from the sentences, rows and options that it has read. Apart from the first point, reading
those is only tested, as is writing the M3U, CSV and XML text.
- No quote hides a row of the log. Each line below the header is read as a whole row by itself, and
  is left out only if all its cells are blank. A line ends with LF or CR LF.
- No two sentences have the same id. Each row of the log becomes a take of the sentence that it
  names, inside its recording, and no two takes of a sentence have the same number.
- Each sentence gets its approved take with the highest number, or none if no take is approved.
- A sentence's pause is kept whole if it's at most `--keep-pauses` long and no take in the log
  reaches into it. Otherwise none of it is kept.
- Played in turn, the volumes' playlists are those takes, each followed by any kept pause, millisecond
  for millisecond, once each and in the book's order. The playlists without notes are the same, less
  the notes and their own pauses.
- No millisecond of a recording plays twice, and a log is refused for an overlap only if two chosen
  takes have one. Recordings go by their names, so two names for one file count as two recordings.
- Clips that follow each other in a playlist and adjoin in a recording are joined.
- Every sentence is in exactly one volume, with its notes, and no volume is over the limit.
- Each volume gets its own playlist and navigation file, both with notes and without.
- A navigation file's JSON has a point for each of that volume's headings, pages and sentences, in
  order, and no other. With notes off, it leaves out the notes.
- A point's three numbers all lead to its own sentence's first millisecond, in both versions, and it
  has none if that sentence isn't recorded. A note's `skip_to_ms` is where the next recorded
  sentence that isn't a note starts, or else the playlist's end.
- contents.json has each volume's lengths and the volume of every heading and page, and says that
  the book is complete if every sentence has an approved take, and otherwise that it isn't.
- The list to record has exactly the sentences that got no take. The run exits with 0 only if that
  list is empty, and with 1 only if it isn't.

These are proved of DAISY, before it's written out as XML.
- A book gets DAISY if it was asked for and no sentence is left to record, and never otherwise.
- Each volume's SMIL files have that volume's sentences, in order, each with its whole take and any
  kept pause. That's the same audio as its playlists, with notes on or off. The marks that tell a
  player to skip a note are only tested.
- A SMIL file starts at each heading and each volume's start, and nowhere else, and the files are
  numbered through the book.
- The navigation has every heading, page and note, in order, and nothing else. Each link leads to
  its own sentence's take, in the right volume and SMIL file.

It's also proved that a run changes files only by replacing the output folder. It does that only if
the folder was missing, or each file in it and in its DAISY folders had the checksum that an earlier
run recorded for it. Computing the checksums, and writing and reading that record, is only tested.

The rest is only tested, by `stet test --scripts`:
- Reading the options and the book's lines, which includes finding the sentence that each page
  starts on, and that valid input is accepted, with no panic.
- Reading the recordings' names and lengths, finding a CSV file's separator and columns, and
  refusing a CR inside quotes.
- Writing a playlist as M3U and the list to record as CSV, the rest of that list's columns, the title
  and the author, and getting the files onto the disk. test/listen.py follows the saved files as a
  player would, on generated books of up to 100,000 sentences. They haven't been tried in a real
  player.
- Writing DAISY's files: their names, the XML, its ids, times and metas, the pages' classes, the
  notes' numbers and audio.txt. test/daisy_player.py plays every volume and follows every link, on
  the same generated books. The files haven't been tried in a real player or a DAISY validator.
- Finding the mistakes that only `--daisy` refuses.
- That the best breaks are chosen, and that a book is refused for length only if a sentence can't fit
  with its notes and kept pauses. Both are compared with every possible division of small books.
- That an output folder which holds an input is refused, and that a crash or a second run leaves the
  folder all old or all new.

## Finding your way in the code
Start at src/main.stet, which takes a run through four steps. inputs.stet reads the three files and
chooses the takes. production.stet adds the pauses and makes the volumes. output.stet and
daisy_files.stet turn those into files, and out_folder.stet saves them.

A module's tests are beside it. Those in src/command/ run the whole command on a simulated machine,
and the scripts in test/ run the built program.
