# Reviews

## 2027-01-09, at 93c055d
Four bugs, all seen in the built server. Unless it says otherwise, a session is named and has a
sample every 2 ms at a rate of 500. Its one trial starts at 0 and ends with its last look, and looks
last 200 ms, with no time between them. `row` and `two` are the texts in TICKET.md.

### Bugs, worst first
**1. One sweep that lands a little high or low puts the rest of the text on the wrong lines, in a
trial that's `usable 100`.**
- Input: four lines of six words. Word c (1 to 6) of line l (0 to 3) has the box
  `100c 100+40l 100c+90 140+40l`. The reader looks at the middle of each word in turn, with no drift,
  noise or gap. Only two looks differ: word 7's is at `150 172` (12 pixels low) and word 8's is at
  `250 151` (9 high).
- Right: all 24 words are `fixated 200 200 1 0`. Every look is well inside its own word's box, and
  the other 22 are at the very middle, so there's no drift to correct.
- Got: `usable 100`, with every look from the 8th on a line too high. Words 2 to 7 each have a return
  and a total of 400, and words 19 to 24 are `unreached`.
- With `150 148` and `250 169` they go a line too low. Words 8 to 13 are `skipped`, the last line's
  looks are off the text, and it's still `usable 100`.
- It isn't rare. Take eight lines of ten words, 60 pixels apart, and scatter each look vertically
  with a standard deviation of 10 pixels, always inside its own line. Of 100 trials, 19 had five or
  more looks on the wrong word, and all 19 were `usable`. It was 1 with a deviation of 8, and 0
  with 5. With lines 40 apart, it was 9 with a deviation of 6, and 44 with 8.

**2. One flicker makes a word that was read first `skipped`.** Both inputs gave `unknown` before the
ticket on flickers.
- Input: the ticket's case 5 on `two`, with no sample missing. The one at 460 is a stray, at
  `220 200`, and the one at 462 is `. .`.
- Right: the third look gets no word, and all four words are `fixated 200 200 1 0`. TICKET.md and
  README.md say that a flicker in that look doesn't stop it from being recognized, whether its
  samples were missing or had no eye. That's the answer if 462 is missing, or is an ordinary sample.
- Got: `usable 99`, with looks `400 460` and `464 520` both on word 4. Word 3 is `skipped - 200 1 1`,
  and word 4 is `doubtful 116 316 3 1`.
- Another input: on `row`, read 1, 2, 3 (for 90 ms), 2, 4. The sample at 444 is at `350 140`, and
  the one at 446 is `. .`.
- Right: word 3 is `fixated 90 90 1 0`, as it is if 446 is missing or ordinary, or at worst `unknown`.
- Got: word 3 is `skipped - 0 0 0`, and word 2 is `fixated 400 400 2 0` in place of
  `fixated 200 400 2 1`. Without the look at word 4, word 3 is `unreached`.
- No stray is needed if the look is briefer: give word 3 just 56 ms, and drop 400 to 406. It's
  `skipped`, though it's `fixated 56 56 1 0` with those samples.

**3. Late or repeated datagrams from one clock wipe out a named session's samples,** if a 2,000 Hz
tracker stamps whole milliseconds and is opened as 1,000, as NOTES.md says to.
- Input: `OPEN s booth 1000 named`, and a trial from 0 to 4000 on `row`. For each time t from 0 to
  4000, send `t 150 115` and then `t 151 115`, five samples to a datagram. Then repeat the last 250
  datagrams in reverse order, and send `END s 4000`.
- Right: `OK 1 usable 100`. Datagrams may be repeated or reordered, and by rule 8 a late one never
  costs a named session other samples from the same clock.
- Got: `STATUS` counts 3 samples, and END gives `OK 1 lost 0`, which can't be undone.
- It needs no repeats. With one sample to a datagram, and every second one of the last 200 arriving
  after the others (at most 100 ms late), END gives `OK 1 lost 2`.
- After one sample with a wild time, slight reordering is enough. Send `99999 150 115` at 1000, and
  then, every 20 ms until 3500, swap a time's second sample with the next time's first. The trial is
  `usable 75`, with the gap `0 1000 lost`. Without the wild sample it's `usable 100`.

**4. Minor: a wide space doesn't belong to the word after it,** though NOTES.md says that "the space
before a word belongs to it". A test expects this, so it may be the note that's wrong.
- Input: the boxes `100 100 190 130`, `260 100 350 130` and `420 100 510 130`, as in justified text,
  and looks at x 150, 200, 225 and 450, all at y 115.
- Right, by the note: word 1 has 200 ms, and word 2 has 400.
- Got: word 1 is `fixated 400 400 2 0`, the third look has no word, and word 2 is `skipped`.

### Known gaps that could hurt, for the owner to decide
README.md or NOTES.md names each of these, and each happened when tried.
- **A flicker still makes a word `unknown` if it was being passed,** against the ticket's words. On
  `row`, read 1, 2, 4 with the sample at 400 missing: word 3 is `unknown`. So is word 1, on reading
  2, 3 with the sample at 100 missing. This is the open question in NOTES.md.
- **A blink can hide a leap, against SPEC.md's rule on skips.** Read 1, 2, 6 (for 150 ms, all `. .`),
  2, 3, 4, 5, 7. Word 6 is `skipped`, in a `usable` trial.
- **A short loss at the start can shift every line.** Lines are 60 pixels apart, the tracker reports
  35 pixels too high, and the first line's 400 ms are missing. The looks on lines 2 and 3 go to lines
  1 and 2, in a trial that's `usable 80`.
- **A sweep that stops twice makes the line's first word `skipped`,** with a return, at `usable 100`.
- **A session that isn't named can lose a trial, or hold another's gaze.** One late datagram in a
  hole of 1.4 s gave `lost 3`. The last volunteer's samples, arriving after the next OPEN, became a
  look in the next one's trial.

### What was tried, and held
- The ticket's seven cases. Also 150 random trials with no flicker, which got the same WORDS, LOOKS
  and GAPS as from the build before the ticket, and that build's saved data, which read the same.
- Wrong tokens, a tracker's token at LOGIN, and datagrams for another session or tracker.
- Sixteen trackers at once, each END sent twice at once, a second server on the same data, and
  `kill -9` between trials and during one. Data reached through a link. A journal that's cut short
  loses what was cut, and the log says so.
- Odd words, CR LF, a clock that counts from 1970, the latest time allowed, studies whose names
  share a prefix, and the order of TABLE.
- 600,000 samples on 2,000 words and 1,000 regions, clean and with 300,000 flickers: END and TABLE
  each took under a second. A late datagram still found its place in the full buffer.

## 2027-01-09, a second review, at f9bdc14
Five more bugs, three of them minor, all seen in the built server. The code hasn't changed since the
review above, and its findings aren't repeated. Sessions and looks are as they were there. The text
`page` has four lines of ten words, and word c (1 to 10) of line l (0 to 3) has the box
`100c 100+60l 100c+90 130+60l`. Reading that word is a look at `100c+50 115+60l`.

### Bugs, worst first
**1. Two looks just above or below the text put all later reading on the wrong lines, in a trial
that's `usable 100`.**
- Input: on `page`, with no drift, noise or gap, read 1 to 10. Look at `150 80` and then `175 80`,
  which are 20 pixels above the first word's box. Then read 11 to 40.
- Right: words 11 to 40 are `fixated 200 200 1 0`, as they are if both looks are at `150 80`. Each of
  the 40 reading looks is at the middle of its word.
- Got: words 11 to 20 are `skipped - 0 0 0`. The looks on lines 2 and 3 go to lines 3 and 4, and
  those on line 4 are off the text.
- Another input: read 1 to 40, look at `150 335` and `250 335`, as at a prompt under the text, and
  then reread 11 to 40.
- Right: words 11 to 40 each have a return, and words 1 to 10 have none. That's the answer with only
  one of those looks, or with the two in the other order.
- Got: words 1 to 10 each have a return and a total of 400, and words 33 to 40 have no return.
- NOTES.md lets a step outside the text change the drift. But neither it nor README.md warns that
  one step can cost the rest of the trial.

**2. If the drift slants across the screen, going back to reread makes words that were read
`skipped`, at `usable 100`.** Rereading despite drift is what SPEC.md asks for.
- Input: on `page`, the tracker reports word c of every line 4(c-1) pixels too low, so 36 at the
  right edge. Read 1 to 9, go back to 1 and 2, and carry on from 10 to 40.
- Right: words 1 and 2 are `fixated 200 400 2 1`, and the rest are `fixated 200 200 1 0`. With the
  same slant and no going back, every look gets its true word. The tests expect a slant of 45 to be
  followed.
- Got: the look at word 10 goes to word 20. Word 10 is `skipped - 0 0 0`, and words 11 to 19 are
  `skipped - 200 1 1`. So a line's first reading is reported as rereading, and MEANS counts the skips.
- Reading 1 to 11, back to 9 and 10, and then 11 to 40 makes words 12 to 18 `skipped`, and words 9
  and 10 get no return.
- With the slant upward, reading 1 to 18, back to 11 and 12, and then 19 to 40 makes words 19 and 20
  `skipped`, and gives their looks to words 9 and 10.
- It takes a slant of about half a line, and a long jump to the right. The first two readings were
  right with a slant of 27.

**3. Minor: where the eye happened to be counts as reading, if a brief look off the text came first.**
- Input: on `row`, look at `450 400` for 60 ms, and then read 4, 1, 2, 3, 4.
- Right: the first look at word 4 gets no word, and words 1 to 4 are `fixated 200 200 1 0`. By
  NOTES.md, that's so "if the eye is on a word within the trial's first 80 ms" and then goes back.
  It's the answer without the look off the text.
- Got: words 1 to 3 are `skipped - 200 1 1`, and word 4 is `fixated 200 400 2 1`.

**4. Minor: a token with spaces can't log in.**
- Input: start with `ann:correct horse battery staple` in TOKENS, and send
  `LOGIN correct horse battery staple`.
- Right: `OK`, or else a refusal to start. NOTES.md says that "a token may have spaces in it" (of
  trackers), and that anyone with a token in TOKENS may read and write.
- Got: the server starts with no warning about it, and the reply is `ERR login`.

**5. Minor: one BEGIN can block a tracker for good.** It takes this very time, so it's unlikely.
- Input: `OPEN m booth 500`, and `BEGIN m row 4000000000000`.
- Right: the BEGIN is refused, or the trial can be ended.
- Got: `OK 1`. END at that time is `ERR order`, and at a later one it's `ERR bad`. So a new session
  on that tracker is `ERR running`, even after a restart.

### Known gaps that could hurt, for the owner to decide
Each follows from a rule in NOTES.md, and each gave `usable 100` when tried.
- **A small move to the right while waiting makes the text so far `skipped`.** On `row`, start at
  `485 115`, move to `505 115`, and read from word 1: words 1 to 3 are `skipped`, each with a return.
  On `page`, starting on words 25 and 26 does that to words 1 to 24. A fixation cross in the middle
  of the screen would invite this.
- **Noise shortens first-pass times, and the word is still `fixated`.** On `row`, read 1 to 4, with
  the samples at 448, 450, 548 and 550 each 25 pixels low. Word 3 is `fixated 96 96 1 0`, in place of
  200 ms. At 1,000 samples a second and the default radius, noise with a standard deviation of 6
  pixels cut the mean to 192 ms and the worst to 107. With 7, those were 170 and 82.
- **On a text of one line, a look well outside it gets a word.** On `row`, read 1 to 3, look at
  `750 180` (50 pixels under the boxes), and read on. Words 4 to 6 are `skipped`, each with a return.

### What was tried, and held
- 1,309 regions of random trials with gaps and glances away, against a separate model that works
  from LOOKS, GAPS and the saved statuses.
- Ragged, indented and short lines, blank lines between paragraphs, and long regressions, under
  drift that starts up to 20 pixels off, grows, and slants by up to 25. Negative coordinates.
- 90 named sessions with uneven times, whose datagrams were shuffled and repeated. Each gave what it
  did in order. Twelve rates from 30 to 10,000, with whole milliseconds too up to 1,200.
- Eight trackers at 1,000 datagrams a second lost no sample while the largest trial was ended, 20,000
  WORDS requests were answered in one burst, or a TABLE of two million lines was read.
- A disk that refused END's write: `ERR down`, and the retry saved the whole trial.
- A client that closes its side early, or in the middle of an END or a TEXT, and one that's silent
  for 70 s. Words with no-break spaces, soft hyphens and joiners.
