# Reviews

## 2027-01-06, of 504decf

One bug was found. It's in the film's playing, and none was in the contest or the finished pages.

### Bug: the longer the season, the less of the film plays
- **Input:** `tmp/main -n 10`, and then open `notebook/film.svg` in Chromium.
- **Right answer:** each night races past in 145 frames, at 10 a second, as nights 1 and 2 do with
  `-n 2`. The spec has a notebook that "plays as a film", with needles that spread cell by cell.
  README.md says that it plays at 27 seconds a night, and names no limit on the nights.
- **What it did:** it showed a few frames of each night, and froze for seconds between them. The
  film's clock ran on, so what fell in a freeze was never seen. Even the default season stutters.
  At `-n 100` the tab hangs for minutes.

| Nights | Runs | Opens in | Frames shown of night 1's 145 | Night 2 | Night 3 | Night 4 | Longest freeze |
|-|-|-|-|-|-|-|-|
| 2 | 2 | 2 s | 145 | 145 | | | none |
| 4, the default | 3 | 3 to 4 s | 28 to 138 | 79 to 126 | 24 to 77 | 5 to 50 | 1 to 4 s |
| 10 | 2 | 6 to 7 s | 6 to 10 | 30 to 39 | 5 to 6 | 2 to 3 | 7 to 10 s |
| 20 | 1 | 18 s | 0 | 8 | 4 | 8 | 32 s |
| 100 | 2 | 98 to 109 s | not counted | | | | 79 s, and over 150 s |

That's headless Chromium 156 on four cores with no GPU, and no other browser was tried. A faster
machine may do better, but nights 1 and 2 are the same drawings in every row. To count the frames,
collect `Math.floor(document.documentElement.getCurrentTime() * 10)` in each `requestAnimationFrame`,
once the file has loaded.

### For the owner to decide
README.md or NOTES.md allows each of these.
1. **A kept habit is often lost, and the note doesn't say that it was the kept one.** The ticket's own
   wish, `--keeper Ada --wall 6 --keep wall`, loses the wall at dawn 3. With
   `--keeper Kaveh --layer 1 --rest 0 --wall 6 --keep wall` it goes at dawn 1. This is the first open
   question in NOTES.md.
2. **An entrant who starts with layers can lose it to an experiment too,** by stealing a flood that
   same dawn. See night 4 of
   `--seed 578 --keeper Ada --layer 6 --rest 90 --wall 0 --bed straw --keep wall`. This falls under
   the second open question.
3. **A page that the user has copied or written on is removed, if it's named like a still.** After
   `-n 6`, copy `dawn-5.svg` to `dawn-2027.svg`, and add some text to the end of `dawn-4.svg`. A run
   with `-n 2` removes both without a word.

### What else was tried
- 1,500 random seasons (12,031 nights), with and without `--keep`, against a separate model of the
  rules. The circles, margins, thefts, grudges, experiments, "Keeping my", totals and results all
  matched. The model took the harvests and the choice of habit to steal from the printout, and
  didn't check the excuses' figures.
- 42 odd names, with markup, other scripts, invisible marks and bad UTF-8. Each was refused with a
  message, or gave well-formed files. Also extreme seeds, and bad or repeated options.
- Dawn pages with a very long note, a long name and a Persian name, and closing pages for 1, 4 and
  100 nights, looked at in Chromium. So was the film's loop.
- Links, pipes and folders in place of its files, an emptied still, one notebook inside another, five
  runs at once in one folder, and runs that were killed and then run again.

## 2027-01-06, a second review, of 9611505

No new bug was found, but this review ran out of time: see "Not tried". No code has changed since
the review above, so its bug still stands.

### For the owner to decide
1. **The saved frames leave out the film's ending.** README.md says that `--every 1` "saves them
   all". For four nights it saves 1,080 of the film's 1,230 frames, and none is the closing page. So a
   video made from `frames/` never shows the champion. That page is saved as `season.svg`.
2. **From 100 nights on, the frames' names sort out of order.** After `-n 365 --every 270`,
   `frame-100-000.svg` comes straight after `frame-10-000.svg`. A tool that takes them in the order
   of their bytes would play night 100 before night 11.
3. **A run that fails leaves the earlier season's result beside the new pages.** Run `-n 3`, and then
   `-n 3 --seed 5 --keeper Ada` under `trap '' XFSZ; ulimit -f 4000`. It reports the error and exits
   with 1. Then `dawn-1.svg` has Ada, and `season.svg` is the old one, without her. NOTES.md says only
   that the earlier film is left.

### What else was tried
- Reading all of the code but the `.tests` files against the spec, the last two feature tickets and
  NOTES.md, with the physics, the excuses and the running log in mind.
- A frame from the middle of a night and one from the middle of a weighing, looked at in Chromium.
- 24 odd folders, such as an empty name, `-`, `..`, a file, a new line, bad UTF-8, and 255 and 256
  letters. Each run either succeeded or was refused with a message.
- Standard output that's full or closed. The run says so, fails, and leaves the earlier film.
- A season of 365 nights. It took 28 s and 24 MB of memory, and its film is 1.2 GB.

### Not tried
Neither review has checked the harvests, the excuses' figures or the running log against a separate
model of the physics, or the mid-night pictures against the books for an entrant with extreme habits.
