# booknav

Combines a book's structure with a narrator's timing marks, and writes a talking book's playlists
and navigation. It picks each sentence's latest approved take, joins clips that adjoin, and divides
the book into volumes, which it can also write as DAISY 2.02. It never opens the audio.

Build it with `stet build`, which writes tmp/main. Then try the example:

    tmp/main example/book.txt example/recordings.csv example/log.csv --out tmp/fyren --volume-length 20s

    volume         full     no notes  starts at
         1  0:00:16.405  0:00:12.025  Överfarten
         2  0:00:12.090  0:00:08.615  Ön

| Option | |
|-|-|
| `--out DIR` | The folder to write. It replaces an earlier run's as a whole, and refuses one that holds anything else, or a file that you've edited. |
| `--volume-length TIME` | The longest that a volume may be with notes on, such as `80m` or `1h30m`. The default is `10h`. |
| `--keep-pauses TIME` | The longest pause between two sentences to keep, such as `1500ms`. The default is `0s`, which keeps none. |
| `--audio PATH` | Where the recordings are, as seen from DIR. The default is `..`, the folder that holds DIR. |
| `--daisy` | Also writes a DAISY 2.02 folder for each volume, unless the book is a draft. |

It exits with 0 for a complete book, 1 for a draft that has sentences still to record, 2 for a
mistake in an input or an option, and 3 if the output can't be saved. If the book is saved but the
table can't be printed, it may exit with 101, or with 141 for a closed pipe.

## The inputs
All three are UTF-8. **The book** has one item on each line. The word after `h1` to `h6`, `s` or
`note` is an id of your choice, which the log refers to. A line that starts with `#` is a comment.
No line, even a comment, may have one of the invisible line breaks U+2028, U+2029 and U+0085.

    title Fyren på Måsskär
    author Karin Exempel
    identifier C90001
    language sv
    publisher Exempelbiblioteket
    date 2026-11-30
    page 5
    h1 k1 Överfarten
    s k1-2 Vi hade två distansminuter kvar när dimman kom.
    note n1 En distansminut är 1 852 meter.

The author is optional, and only `--daisy` needs the four lines after it. A note follows the sentence
or heading that it belongs to, with a `note` line for each of its own sentences. A page lands on the
next heading or sentence that isn't a note.

**The recordings** and **the log** are CSV, with commas or semicolons, and may have other columns
too. Times are whole milliseconds, and a status is `approved`, `pending` or `rejected`.
A recording's name has `/` after each folder, even on Windows, and one with a backslash is refused.

**A row has to be on one line.** A cell with a line break is refused in any column, and in the
header, since a stray quote could hide a retake in it. So a remark of several lines is refused too.

    recording,length_ms
    dag1.wav,40000

    sentence,take,recording,start_ms,end_ms,status
    k1,1,dag1.wav,500,2300,approved

## The output
| File | |
|-|-|
| volume-01.full.m3u8, volume-01.no-notes.m3u8 | The playlists, with VLC's `start-time` and `stop-time` for each clip |
| volume-01.full.json, volume-01.no-notes.json | Each playlist's navigation points: `headings`, `pages` and `sentences` |
| contents.json | Which volume has each heading and page, the volumes' lengths, and `is_complete` |
| to-record.csv | The sentences with no approved take, with the reason and where they are in the book |
| daisy-01/ | With `--daisy`, the volume as DAISY 2.02 |
| booknav.sha256 | The files' checksums, by which the next run knows what it may replace |

This is the point for page 6 with notes off. It's 9,520 ms into the playlist, which is in its second
clip, at 14,400 ms in that clip's recording.

    {"label": "6", "sentence": "k1-3", "start": {"playlist_ms": 9520, "clip_index": 1, "recording_ms": 14400}}

A heading also has its `level`. A note has `skip_to_ms`, the place in the playlist where the text
goes on. In a draft, a point whose sentence isn't recorded has no `start`.

Volumes break at the most important headings that will do, even if that takes more volumes. Among
equally good breaks, each volume ends at the one that's nearest to an even share of what's left. A
section is split between two sentences only if it's too long for a volume, counting any headings
just above it.

Two headings of one level with nothing but notes between them, such as "Kapitel 2" and "Ön", are
kept together, even if that splits a section. The only break that's worse than parting them is one
between a heading and its own first sentence or subheading. If such a pair has to part, it's at the
most important level that will do. Any number of better breaks is preferred to one worse break.

## Pauses
If the log marks only the speech, `--keep-pauses` lets the narrator breathe. A sentence has a pause
when the book's next sentence has its chosen take later in the same recording. The pause runs from
the one take's end to the other's start. Headings and note lines count as sentences here.

- A pause of at most TIME is kept, and a longer one is cut out whole.
- **A pause is also cut out whole if any take in the log reaches into it,** such as a rejected false
  start or another sentence. Whatever the log leaves out is taken for silence, so log false starts.
- A kept pause becomes the end of the sentence before it, in the playlists, in DAISY and in every
  length. So a volume's last sentence keeps its pause, and a jump never lands in one.
- With notes off, a note line's pause goes with it, and the pause just before the note stays.

## DAISY
With `--daisy`, the book has to start with an h1, no heading may be over one level deeper than the
previous one, and every chosen take has to be in a .wav, .mp2 or .mp3. A line follows the table:

    DAISY 2.02: SMIL files 3, headings 3, pages 3 (front 0, normal 3, special 0), notes 2

| In daisy-01 and so on | |
|-|-|
| ncc.html | The whole book's headings, pages and notes. A link to another volume names it, as in `rel="2 of 3"` |
| text.html | The volume's sentences |
| 0001.smil and so on | Each sentence's take, with notes that a player can skip. A file starts at each heading and each volume's start |
| audio.txt | The recordings that the volume plays |

To make a disc, copy the folder's files onto it, and beside them the recordings in audio.txt, under
the paths given there. `--audio` has no effect on those. Don't gather them in the DAISY folder
itself, since the next run refuses a folder that holds anything edited or added.

**An old player may not follow an escaped name.** DAISY refers to a recording by a URL, so
`dag 1/ö.wav` is written `dag%201/%C3%B6.wav`. A path that has only a to z, A to Z, digits and
`-._~/` is written as it is.

A page is normal if it's digits with no leading 0, a front page if it has only the letters ivxlcdm,
and otherwise special. A sentence's note lines make one note, whose link goes to that sentence.

## Known limits
- An approved take may cover a rejected one, as after a mistyped end. The rejected one is then heard.
- Two names for one file, such as `a.wav` and `A.wav` on some disks, count as two recordings. An
  overlap between them goes unnoticed, and so does a take under one name in a pause under the other.
- A recording named `C:/a.wav` is a file in a folder named `C:`, and not on that drive.
- The invisible line breaks U+2028, U+2029 and U+0085 are plain text in a CSV cell. Inside quotes,
  what follows one is part of that cell, even if an editor shows it as a row.
- A note line just after a `page` line is listed to record under the page before.
- A long here-string that's given as /dev/fd/N exits with 3. A pipe or /dev/stdin works.
- **Don't add or edit a file in the output folder during a run.** A change that comes after the run's
  last check, and before it replaces the folder, is lost.
- The output folder can't be another user's, may be refused if it's another group's, and may lose its
  group permissions.
- After a disk error at the very end, a run can exit with 3 although the folder is all new.

## What's proved, and what's tested
These are proved of every run that saves a book. They cover what the command works out from the
sentences, rows and options that it has read. Apart from the first point, reading those is only
tested, as is writing the M3U, CSV and XML text.
- No quote hides a row of the log. Each line below the header is read as a whole row by itself, and
  is left out only if all its cells are blank. A line ends with LF or CR LF.
- No two sentences have the same id. Each row of the log becomes a take of the sentence that it
  names, inside its recording, and no two takes of a sentence have the same number.
- Each sentence gets its approved take with the highest number, or none if no take is approved.
- A sentence's pause is kept whole if it's at most `--keep-pauses` long and no take in the log
  reaches into it. Otherwise none of it is kept.
- Played in turn, the volumes' playlists are those takes, each followed by any kept pause, millisecond
  for millisecond, once each and in the book's order. The playlists without notes are the same, less
  the notes and their own pauses.
- No millisecond of a recording plays twice, and a log is refused for an overlap only if two chosen
  takes have one. Recordings go by their names, so two names for one file count as two recordings.
- Clips that follow each other in a playlist and adjoin in a recording are joined.
- Every sentence is in exactly one volume, with its notes, and no volume is over the limit.
- Each volume gets its own playlist and navigation file, both with notes and without.
- A navigation file's JSON has a point for each of that volume's headings, pages and sentences, in
  order, and no other. With notes off, it leaves out the notes.
- A point's three numbers all lead to its own sentence's first millisecond, in both versions, and it
  has none if that sentence isn't recorded. A note's `skip_to_ms` is where the next recorded
  sentence that isn't a note starts, or else the playlist's end.
- contents.json has each volume's lengths and the volume of every heading and page, and says that
  the book is complete if every sentence has an approved take, and otherwise that it isn't.
- The list to record has exactly the sentences that got no take. The run exits with 0 only if that
  list is empty, and with 1 only if it isn't.

These are proved of DAISY, before it's written out as XML.
- A book gets DAISY if it was asked for and no sentence is left to record, and never otherwise.
- Each volume's SMIL files have that volume's sentences, in order, each with its whole take and any
  kept pause. That's the same audio as its playlists, with notes on or off. The marks that tell a
  player to skip a note are only tested.
- A SMIL file starts at each heading and each volume's start, and nowhere else, and the files are
  numbered through the book.
- The navigation has every heading, page and note, in order, and nothing else. Each link leads to
  its own sentence's take, in the right volume and SMIL file.

It's also proved that a run changes files only by replacing the output folder. It does that only if
the folder was missing, or each file in it and in its DAISY folders had the checksum that an earlier
run recorded for it. Computing the checksums, and writing and reading that record, is only tested.

The rest is only tested:
- Reading the options and the book's lines, which includes finding the sentence that each page
  starts on, and that valid input is accepted, with no panic.
- Reading the recordings' names and lengths, finding a CSV file's separator and columns, and
  refusing a CR inside quotes.
- Writing a playlist as M3U and the list to record as CSV, the rest of that list's columns, the title
  and the author, and getting the files onto the disk. test/listen.py follows the saved files as a
  player would, on generated books of up to 100,000 sentences. They haven't been tried in a real
  player.
- Writing DAISY's files: their names, the XML, its ids, times and metas, the pages' classes, the
  notes' numbers and audio.txt. test/daisy_player.py plays every volume and follows every link, on
  the same generated books. The files haven't been tried in a real player or a DAISY validator.
- Finding the mistakes that only `--daisy` refuses.
- That the best breaks are chosen, and that a book is refused for length only if a sentence can't fit
  with its notes and kept pauses. Both are compared with every possible division of small books.
- That an output folder which holds an input is refused, and that a crash or a second run leaves the
  folder all old or all new.
