# Notes

## Open questions
There are none. The limits that the owner accepts are under "Known limits" in README.md.

## Rules that must always hold
1. With notes on, I hear every recorded sentence exactly once, in the book's order, and nothing else
   but the pauses that `--keep-pauses` keeps. Without that option, no file has any pause in it.
2. I hear each sentence's latest approved take, and never one that's rejected or still pending.
3. With notes off, I hear the same, less the notes and their own pauses.
4. A volume never breaks inside a sentence, or between a sentence and its note, and it's never longer
   than the producer allowed.
5. A jump to a heading, a page, a sentence or a note lands on its own sentence's first millisecond,
   never in the pause before it, whether notes are on or off. From any DAISY volume, it also takes me
   to the right volume.
6. Every sentence that I can't hear yet is on the list of sentences to record.
7. The command never changes or removes my audio or any other file of mine, even inside a DAISY
   folder, and never leaves a mix of old and new output.
8. Played through, the DAISY volumes give me just the audio of the playlists, with notes on or off.
9. No quote can hide a row of my log: each line is read by itself, or the log is refused.
10. A volume ends between a heading and its own first sentence or subheading, or between two headings
    of one level, only if every other division has a break that's as bad or worse.

## Other rules

### Mistakes in the inputs
- A mistake stops the run before anything is written. The mistakes reported are those of the first
  bad file, in the order book, recordings, log.
- The recordings and the log are read only as far as their first broken row, which is one that isn't
  CSV on one line, or has the wrong number of cells. Only that row is reported.

### The book
- No line, even a comment, may have one of the invisible line breaks U+2028, U+2029 and U+0085. They
  don't end a line when lines are numbered, and a line that has several is reported once.
- Several pages may land on one sentence, as blank pages do, and a page's number may be any text and
  may repeat. A page with no heading or sentence after it is refused.
- A repeated `identifier`, `language`, `publisher` or `date`, and a date that isn't a real day, are
  mistakes with or without `--daisy`.

### The recordings and the log
- A cell with a line break is refused in any column, and in the header. A CR inside quotes counts as
  one, even with no LF after it.
- Ids and recording names have to match exactly. A recording's name is a path inside the audio
  folder, with no backslash in it, and no `.` or `..` as a step.
- The recordings may add up to 2^53 - 1 ms, which is the most that JSON readers hold exactly.
- Every row of the log has to name a sentence of the book and fit inside a listed recording, even if
  its take was rejected. Two rows with the same sentence and take number are refused.
- A take includes its start and not its end, so one may start where another ends. Two chosen takes
  may not share any audio, but takes that aren't played may.

### Pauses
- A kept pause is part of the sentence before it in the playlists, in DAISY and in every length. So a
  volume's last sentence keeps its pause, and with notes off, the pause just before a note stays.

### Volumes
- Both versions break into volumes at the same places.
- Any number of better breaks is preferred to one worse break. From best to worst, a break is:
  1. before a heading that follows a sentence or a less important heading, and the more important the
     better;
  2. between two sentences of a section, which is therefore split only if it's too long for a volume,
     counting any headings just above it;
  3. between two headings of one level with nothing but notes between them, such as "Kapitel 2" and
     "Ön", and again the more important the better;
  4. between a heading and its own first sentence or subheading.
- Among equally good breaks, a volume ends at the one that's nearest to an even share of what's left.
- A volume may be short: with 80-minute volumes, a chapter of 82 before nine of 79 is split into 72
  and 10.
- A sentence that, with its notes and any kept pauses, is longer than a volume is refused. A pause is
  never cut to make it fit. The message names pauses whenever `--keep-pauses` is above 0.
- In a draft, unrecorded sentences take no time, so the volumes may move once they're recorded. A
  recorded note plays even if its sentence is missing.

### The output
- A playlist writes `%`, `#` and `?` in a path as `%25`, `%23` and `%3F`, as in a URL.
- to-record.csv has semicolons and a byte-order mark, for Swedish spreadsheets. A cell that a
  spreadsheet would run or convert starts with an apostrophe.
- The command takes a file for its own only if it has the checksum that the folder's booknav.sha256
  gives it, and a folder only if that lists a file in it. A file that's gone is no obstacle, but if
  booknav.sha256 is gone or edited, the command takes none for its own.
- The output folder's parent has to exist, and the folder can't be a link or hold an input.
- If the book is saved but the table can't be printed, the command may exit with 101, or with 141 for
  a closed pipe.

### DAISY
- With `--daisy`, even a draft has to have all that DAISY needs of the inputs. A recording that DAISY
  can't play is reported once, as a mistake in the log.
- A draft gets no DAISY folders, and like any run it removes those of the run before.
- A link to another volume names it, as in `rel="2 of 3"`.
- A sentence's note lines make one note, whose link goes to that sentence.
- A page is normal if it's any number of digits with no leading 0, a front page if it has only the
  letters ivxlcdm, and otherwise special. So page `0` is special.
- Upper and lower case may be mixed, so `a.Wav` is accepted and page `Xiv` is a front page.
- The ids in the files come from a sentence's place, and never from the book's own ids.
- XML can't hold U+FFFE or U+FFFF, so the files have U+FFFD in their place.
- A number takes more digits when it needs them, as in daisy-100, 10000.smil and 100:00:00.000.
