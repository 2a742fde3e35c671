# Notes

## Open questions
SPEC.md is a short brief, so these were decided without the owner.

1. **Which players have to read the files?** The brief names no format. Playlists are M3U with
   VLC's start and stop options, and navigation is JSON. They aren't DAISY or EPUB, which a
   library's own players may need.
2. **What should happen while sentences are still unrecorded?** They can't play exactly once. The
   command writes a draft without them, marks it as incomplete and exits with 1. Their navigation
   points have no start, so that none lands on the wrong sentence.
3. **Which take is the latest?** The one with the highest take number, wherever it is in the log.
   Two rows with the same sentence and take number are refused, since either could be meant.
4. **How long is a volume?** At most 10 hours with notes on, unless the producer gives another
   length. That's taken to be a disc's capacity, so a section that's longer, and has no heading
   inside it, is split between two sentences.
5. **Do clips with a short pause between them adjoin?** No. Audio that the log doesn't cover could
   be a cough or a false start, so it's never played.

## Rules that must always hold
1. With notes on, I hear every recorded sentence exactly once, in the book's order, and nothing else.
2. I hear each sentence's latest approved take, and never one that's rejected or still pending.
3. With notes off, I hear the same, less the notes.
4. A volume never breaks inside a sentence, or between a sentence and its note, and it's never longer
   than the producer allowed.
5. A jump to a heading, a page or a sentence lands on that sentence's first millisecond, whether
   notes are on or off.
6. Every sentence that I can't hear yet is on the list of sentences to record.
7. The command never changes or removes my audio or any other file of mine, and never leaves a mix
   of old and new output.
