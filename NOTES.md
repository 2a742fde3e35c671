# Notes

## Open questions
There are none. The limits that the owner accepts are under "Known limits" in README.md.

## Rules that must always hold
1. With notes on, I hear every recorded sentence exactly once, in the book's order, and nothing else
   but the pauses that `--keep-pauses` keeps.
2. I hear each sentence's latest approved take, and never one that's rejected or still pending.
3. With notes off, I hear the same, less the notes and their own pauses.
4. A volume never breaks inside a sentence, or between a sentence and its note, and it's never longer
   than the producer allowed.
5. A jump to a heading, a page or a sentence lands on that sentence's first millisecond, never in the
   pause before it, whether notes are on or off.
6. Every sentence that I can't hear yet is on the list of sentences to record.
7. The command never changes or removes my audio or any other file of mine, and never leaves a mix
   of old and new output. A file of mine inside a DAISY folder is as safe as one beside it.
8. Played through, the DAISY volumes give me just the audio of the playlists, with notes on or off.
9. In any DAISY volume, every heading, page and note takes me to the right volume and to its own
   sentence's first millisecond.
10. Without `--keep-pauses`, no file has any pause in it.
11. No quote can hide a row of my log: each line is read by itself, or the log is refused.
12. A volume ends between two headings of one level only if every other division has a break that's
    as bad or worse.

## Other rules
- The latest take is the one with the highest number, wherever it is in the log. Two rows with the
  same sentence and take number are refused.
- Clips with a pause between them adjoin only if it's kept. No other audio that the log doesn't cover
  is ever played.
- A volume may be short: with 80-minute volumes, a chapter of 82 before nine of 79 is split into 72
  and 10.
- A mistake in an input stops the run before anything is written. The mistakes reported are those of
  the first bad file, in the order book, recordings, log.
- U+2028, U+2029 and U+0085 don't end a line when lines are numbered. A line of the book that has
  several of them is reported once.
- Every row of the log has to name a sentence of the book and fit inside a listed recording, even if
  its take was rejected.
- In the recordings and the log, a CR inside quotes counts as a line break, even with no LF after it.
  Only the first row that isn't on one line is reported.
- A take includes its start and not its end, so one may start where another ends.
- Two chosen takes may not share any audio. Takes that aren't played may.
- Ids and recording names have to match exactly. A recording's name is a path inside the audio
  folder, with no `.` or `..` in it.
- A playlist writes `%`, `#` and `?` in a path as `%25`, `%23` and `%3F`, as in a URL.
- The recordings may add up to 2^53 - 1 ms, which is the most that JSON readers hold exactly.
- Several pages may land on one sentence, as blank pages do, and a page's number may be any text and
  may repeat. A page with no heading or sentence after it is refused.
- Both versions break into volumes at the same places.
- A volume ends between a heading and its own first sentence or subheading only if there's no other
  way to divide the book. A break between a heading and a more important one is as good as any other
  before a heading of that level.
- A sentence that, with its notes and any kept pauses, is longer than a volume is refused. A pause is
  never cut to make it fit. The message names pauses whenever `--keep-pauses` is above 0.
- In a draft, unrecorded sentences take no time, so the volumes may move once they're recorded. A
  recorded note plays even if its sentence is missing.
- The command takes a file for its own only if it has the checksum that the folder's booknav.sha256
  gives it. A file that's gone is no obstacle, but if booknav.sha256 is gone or edited, the command
  takes none for its own.
- The output folder's parent has to exist, and the folder can't be a link or hold an input.
- to-record.csv has semicolons and a byte-order mark, for Swedish spreadsheets. A cell that a
  spreadsheet would run or convert starts with an apostrophe.
- A repeated `identifier`, `language`, `publisher` or `date`, and a date that isn't a real day, are
  mistakes with or without `--daisy`.
- With `--daisy`, even a draft needs those four lines, an h1 as its first sentence, no heading over
  one level deeper than the previous one, and .wav, .mp2 or .mp3 for every chosen take. A recording
  of another kind is reported once, as a mistake in the log.
- A draft gets no DAISY folders, and like any run it removes those of the run before.
- In DAISY, page `0` has a leading 0, so it's a special page. A normal page may have any number of
  digits.
- In DAISY, upper and lower case may be mixed, so `a.Wav` is accepted and page `Xiv` is a front page.
- The ids in DAISY files come from a sentence's place, and never from the book's own ids.
- XML can't hold U+FFFE or U+FFFF, so the DAISY files have U+FFFD in their place.
- A DAISY number takes more digits when it needs them, as in daisy-100, 10000.smil and 100:00:00.000.
- A folder inside the output folder is the command's own only if booknav.sha256 lists a file in it.
