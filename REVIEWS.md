# Reviews

## 2027-01-08, at 9b5bc54
**No bug found.** I tried:
- 2,500 generated books, with retakes, notes, drafts, odd text and names, and pauses and volumes at
  their limits. The playlists, navigation, list to record and DAISY all matched a separate model.
- Byte-order marks, CR and CR LF, UTF-16, stray quotes, doubled and cut-off logs, piped inputs, the
  largest take number, and odd values of `--keep-pauses`, `--audio` and `--out`.
- Output folders that held links, named pipes, names that aren't UTF-8 or another book, four runs at
  once, and killed runs. None of those lost a file or left a mix of old and new.
- 100,000 sentences with DAISY and pauses, also as one chapter, as a draft and with a recording for
  each sentence. Each run took at most 1.4 s and 511 MB.

### Gaps for the owner to decide
README.md or NOTES.md allows each of these, but each could hurt a user. The worst come first. The
short examples are for a book with `h1 h Ett` and `s a Hej.`

1. **Ditto marks can still hide a retake, if a row also leaves off its last, empty cell.** This log
   plays take 1 of `a` and not take 2, and exits with 0 and no warning. Either slip alone is refused.

       sentence,take,recording,start_ms,end_ms,status,narrator,remark
       h,1,r.wav,0,1000,approved,Eva,
       a,1,r.wav,1000,2000,approved,"
       a,2,r.wav,5000,6000,approved,",omtag

   A quote that opens in the header hides the rows up to the next quote in the same way. Meanwhile
   a real remark can be refused: under `recording,remark,length_ms`, a quoted cell with the two lines
   `kapitel 1, 2` and `Eva, studio B` exits with 2.
2. **The time in which a saved file is lost is more than an instant.** The limit is accepted already,
   but it lasts while all the new files are synced, so expect it to be longer on a slow disk. With
   100,000 sentences and `--daisy`, a file added 0.09 s before the swap was lost, and so was an edit
   to contents.json 0.3 s before it. Both runs exited with 0.
3. **A false start that isn't logged is heard.** With `h` at 0–1000, take 2 of `a` at 1800–3000 and
   no row for take 1, `--keep-pauses 1s` plays all of 0–3000, with no warning.
4. **An approved take may cover a rejected one.** With `a` approved at 1000–9000, as after a mistyped
   end, and another take rejected at 3000–4000, the rejected audio plays, with no warning.
5. **A small overlap costs a whole pause** (open question 1 in NOTES.md). If `h` at 0–1010 is trimmed
   by a take 2 at 0–1000, and `a` starts at 1500, `--keep-pauses 1s` keeps none of the 500 ms.
6. **A note can be listed under the wrong page.** If a `note` line comes straight after `page 6`, as
   when a footnote runs over from page 5, to-record.csv sends the narrator to page 5 for that line.
7. **A refusal for length doesn't mention pauses.** With `h` at 0–1000 and `a` from 1500,
   `--keep-pauses 1s --volume-length 1200ms` says that `h`, with any notes, is longer than 1.2s.

Two names for one recording behave as NOTES.md says, which the owner has accepted. One thing isn't
written down anywhere: a run can change the output folder's permissions. Mode 2775 became 755 under
umask 022, so the group could no longer write there.

## 2027-01-08, at a34cb04
**One minor bug,** which loses nothing. I tried what the review above didn't:
- 4,162 runs that each set a disk error, a full disk or a kill at one system call, with an added
  file, with an edited one, and as on a disk that can't swap folders in one step. None lost a user's
  file or left a mix, and the next run always tidied up.
- Limits on file size and open files, one output folder inside another, folders reached through links
  or with another owner or group, and inputs that are moved, deleted or given as here-documents.
- Odd values of `--volume-length`, repeated options, backslashes in names, Unicode line separators,
  Swedish dialogue dashes in to-record.csv, and a draft with nothing recorded.
- 50,000 headings or notes as DAISY, 20,000 volumes, 100,000 pages on one sentence, 100,000 mistakes,
  a million blank rows, 16,384 columns and a line of 4 MB. No run took over 9 s, and the most memory
  that I measured was 899 MB.

### Bug
1. **A valid input is refused, as "access is denied", if it's an open file that has no name.** That's
   how bash passes a long here-string or here-document, so a script that works on a short log fails
   on a long one.

       { echo 'title T'; seq -f 's %g Hej.' 3000; } > book.txt
       printf 'recording,length_ms\nr.wav,9000000\n' > recordings.csv
       log=$(echo sentence,take,recording,start_ms,end_ms,status
             for i in $(seq 3000); do echo $i,1,r.wav,${i}000,${i}900,approved; done)
       tmp/main book.txt recordings.csv /dev/fd/5 --out out 5<<<"$log"

   It should save one volume of 0:45:00.000 and exit with 0, since the log is valid and `out` can be
   written. It does that when the same log comes as `/dev/stdin`, as `<(…)` or by `5<log.csv`. Here
   it saves nothing, exits with 3 and says `can't save out: "/dev/fd/5": access is denied`.

### Gaps for the owner to decide
The worst come first.

1. **A volume can end with the first line of the next chapter's heading.** Take `h1 h Ett`,
   `s a Hej.`, `h1 n Kapitel 2` and `h1 t Ön` at 1 s each, and then `s b Slut.` at 2 s. With
   `--volume-length 5s`, volume 1 ends with "Kapitel 2" and volume 2 starts with "Ön", though a break
   before "Kapitel 2" fits. A part's heading on its chapters' level goes the same way. With "Ön" as an
   h2, the break is right. NOTES.md keeps a heading with its text, but doesn't say whether one that's
   followed by another of its own level has any.
2. **Ditto marks can hide a retake even if no cell is left off,** which widens gap 1 above. A remark
   of two lines is enough. This log plays take 1 of `a`, and exits with 0 and no warning.

       sentence,take,recording,start_ms,end_ms,status,narrator,remark,date
       h,1,r.wav,0,1000,approved,Eva,,7/1
       a,1,r.wav,1000,2000,approved,",,7/1
       a,2,r.wav,5000,6000,approved,","omtag
       hosta",8/1

3. **A Windows path is taken for one file's name.** `dag1\a.wav` becomes `dag1%5Ca.wav` in DAISY,
   which as a URL isn't a file in the folder dag1. `..\x.wav` and `C:\a.wav` are accepted too, and an
   overlap between `r.wav` and `.\r.wav` goes unnoticed.
4. **A Unicode line separator hides the book's next line.** With U+2028 between `s a Hej.` and
   `s b Två.`, `b` is part of `a`'s text. It isn't listed to record, and the book counts as complete.
   A `page` line is lost in the same way.
5. **Two producers can't share an output folder.** A run exits with 3 if the folder is another user's,
   even if it's empty and open to all. It does so too, saying only "access is denied", if the folder
   has mode 775 and has been given to another group. README.md mentions neither.
6. **Exit 3 doesn't always mean that the old output is still there.** After a disk error at the very
   end of the save, the run says "can't save", though the folder is all new.
