# Notes

## Open questions
SPEC.md is a short brief, so these were decided without the owner.

1. **Which players have to read the files?** The brief names no format. Playlists are M3U with
   VLC's start and stop options, and navigation is JSON. They aren't DAISY or EPUB, which a
   library's own players may need. VLC is taken to read a playlist's entry as a URL. That hasn't been
   tried, and it matters for a recording with `%`, `#` or `?` in its path.
2. **What should happen while sentences are still unrecorded?** They can't play exactly once. The
   command writes a draft without them, marks it as incomplete and exits with 1. Their navigation
   points have no start, so that none lands on the wrong sentence.
3. **Which take is the latest?** The one with the highest take number, wherever it is in the log.
   Two rows with the same sentence and take number are refused, since either could be meant.
4. **How long is a volume?** At most 10 hours with notes on, unless the producer gives another
   length. That's taken to be a disc's capacity, so a section that's longer, and has no heading
   inside it, is split between two sentences.
5. **Do clips with a short pause between them adjoin?** No. Audio that the log doesn't cover could
   be a cough or a false start, so it's never played.
6. **May I save a file in the output folder during a run?** It isn't safe. The folder is checked
   once the new files are written, but a file that's added or edited between that check and the swap
   is lost, against rule 7. To close that gap, the command would need the right to change the folder
   above, where the audio usually is.
7. **Does a short volume matter?** It's allowed. Each volume aims at an even share of the rest of the
   book, so with 80-minute volumes, a chapter of 82 before nine of 79 is split into 72 and 10.
   Weighing all the breaks together would give 41 and 41, but would move breaks in existing books.
8. **Can one recording be listed under two names?** They count as two recordings, as `a.wav` and
   `A.wav` do, or two encodings of å, even on a disk where they're one file. An overlap between them
   then goes unnoticed. Such names could be refused, though on other disks they're different files.

## Rules that must always hold
1. With notes on, I hear every recorded sentence exactly once, in the book's order, and nothing else.
2. I hear each sentence's latest approved take, and never one that's rejected or still pending.
3. With notes off, I hear the same, less the notes.
4. A volume never breaks inside a sentence, or between a sentence and its note, and it's never longer
   than the producer allowed.
5. A jump to a heading, a page or a sentence lands on that sentence's first millisecond, whether
   notes are on or off.
6. Every sentence that I can't hear yet is on the list of sentences to record.
7. The command never changes or removes my audio or any other file of mine, and never leaves a mix
   of old and new output.

## Other rules
- A mistake in an input stops the run before anything is written. The mistakes reported are those of
  the first bad file, in the order book, recordings, log.
- Every row of the log has to name a sentence of the book and fit inside a listed recording, even if
  its take was rejected.
- A quoted cell may run over several lines, but not if two of those look like rows, with a cell for
  each column and a whole number in one. A stray quote, such as a ditto mark, would hide a retake.
- A take includes its start and not its end, so one may start where another ends.
- Two chosen takes may not share any audio. Takes that aren't played may.
- Ids and recording names have to match exactly. A recording's name is a path inside the audio
  folder, with no `.` or `..` in it.
- A playlist writes `%`, `#` and `?` in a path as `%25`, `%23` and `%3F`, as in a URL.
- The recordings may add up to 2^53 - 1 ms, which is the most that JSON readers hold exactly.
- Several pages may land on one sentence, as blank pages do, and a page's number may be any text and
  may repeat. A page with no heading or sentence after it is refused.
- Both versions break into volumes at the same places.
- A volume ends with a heading whose text is in the next one only if there's no other way to divide
  the book.
- A sentence that, with its notes, is longer than a volume is refused.
- In a draft, unrecorded sentences take no time, so the volumes may move once they're recorded. A
  recorded note plays even if its sentence is missing.
- The command takes a file for its own only if it has the checksum that the folder's booknav.sha256
  gives it. A file that's gone is no obstacle, but if booknav.sha256 is gone or edited, the command
  takes none for its own.
- The output folder's parent has to exist, and the folder can't be a link or hold an input.
- to-record.csv has semicolons and a byte-order mark, for Swedish spreadsheets. A cell that a
  spreadsheet would run or convert starts with an apostrophe.
