# Reviews

## 2027-01-08, at 9b5bc54
**No bug found.** I tried:
- 2,500 generated books, with retakes, notes, drafts, odd text and names, and pauses and volumes at
  their limits. The playlists, navigation, list to record and DAISY all matched a separate model.
- Byte-order marks, CR and CR LF, UTF-16, stray quotes, doubled and cut-off logs, piped inputs, the
  largest take number, and odd values of `--keep-pauses`, `--audio` and `--out`.
- Output folders that held links, named pipes, names that aren't UTF-8 or another book, four runs at
  once, and killed runs. None of those lost a file or left a mix of old and new.
- 100,000 sentences with DAISY and pauses, also as one chapter, as a draft and with a recording for
  each sentence. Each run took at most 1.4 s and 511 MB.

### Gaps for the owner to decide
README.md or NOTES.md allows each of these, but each could hurt a user. The worst come first. The
short examples are for a book with `h1 h Ett` and `s a Hej.`

1. **Ditto marks can still hide a retake, if a row also leaves off its last, empty cell.** This log
   plays take 1 of `a` and not take 2, and exits with 0 and no warning. Either slip alone is refused.

       sentence,take,recording,start_ms,end_ms,status,narrator,remark
       h,1,r.wav,0,1000,approved,Eva,
       a,1,r.wav,1000,2000,approved,"
       a,2,r.wav,5000,6000,approved,",omtag

   A quote that opens in the header hides the rows up to the next quote in the same way. Meanwhile
   a real remark can be refused: under `recording,remark,length_ms`, a quoted cell with the two lines
   `kapitel 1, 2` and `Eva, studio B` exits with 2.
2. **The time in which a saved file is lost is more than an instant.** The limit is accepted already,
   but it lasts while all the new files are synced, so expect it to be longer on a slow disk. With
   100,000 sentences and `--daisy`, a file added 0.09 s before the swap was lost, and so was an edit
   to contents.json 0.3 s before it. Both runs exited with 0.
3. **A false start that isn't logged is heard.** With `h` at 0–1000, take 2 of `a` at 1800–3000 and
   no row for take 1, `--keep-pauses 1s` plays all of 0–3000, with no warning.
4. **An approved take may cover a rejected one.** With `a` approved at 1000–9000, as after a mistyped
   end, and another take rejected at 3000–4000, the rejected audio plays, with no warning.
5. **A small overlap costs a whole pause** (open question 1 in NOTES.md). If `h` at 0–1010 is trimmed
   by a take 2 at 0–1000, and `a` starts at 1500, `--keep-pauses 1s` keeps none of the 500 ms.
6. **A note can be listed under the wrong page.** If a `note` line comes straight after `page 6`, as
   when a footnote runs over from page 5, to-record.csv sends the narrator to page 5 for that line.
7. **A refusal for length doesn't mention pauses.** With `h` at 0–1000 and `a` from 1500,
   `--keep-pauses 1s --volume-length 1200ms` says that `h`, with any notes, is longer than 1.2s.

Two names for one recording behave as NOTES.md says, which the owner has accepted. One thing isn't
written down anywhere: a run can change the output folder's permissions. Mode 2775 became 755 under
umask 022, so the group could no longer write there.
