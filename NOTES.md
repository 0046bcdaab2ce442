# Notes

## Rules that must always hold
1. A steady look is counted for at most one word.
2. A steady look never spans two trials, and no moment belongs to two trials.
3. A word that was passed while tracking was lost, or while the tracker reported no eye, is never
   called skipped.
4. A word's first-pass time never exceeds its total time.
5. One volunteer's gaze never ends up in another's trial.
6. A trial whose end was confirmed is never lost or changed, even by a crash.
7. A named session's trials hold only samples that were sent under its name.
8. While there's room, no repeat, and nothing up to 250 ms late, costs a named session other samples
   from the same clock. Nor does a later datagram, if its samples fill holes.
9. A region's first-pass time never exceeds its go-past time or its total time.
10. A region of one word has just the status, first-pass time, total and returns that WORDS gives
    it.
11. A region that was passed while tracking was lost is never called skipped.
12. A flicker gives the same looks and words whether its samples were missing or had no eye.

## Other rules
### Samples
- A datagram's whole first line is tried as a token, before its last word is taken for a session's
  name. One with a wrong token or no open session is dropped, and so is a line that can't be read.
  A position that isn't a number within 100,000 pixels means that the eye wasn't seen.
- When there's no room, the sample with the earliest time makes way, even if it has just arrived.
  So a full named session keeps nothing from a clock that restarts before all that it holds.
- A sample that's behind the newest is a repeat, is late, or is a **suspect**, which suggests that
  the clock has restarted. It's held if it fills a hole, and otherwise it **clashes**. A tenth of a
  second's worth of suspects, with no newest sample between them, is a restart, and fewer go
  unnoticed. A restart drops what came before, but keeps the samples that came late just before it
  as the new clock's. A datagram is ignored if, leaving aside its first sample, it only repeats the
  last clock's, even if it would fill a hole. But a match is taken as chance if the datagram is due
  next, which a session's first never is, and the eye is unseen or within 10 pixels of where it was.
  - **In a session that isn't named,** a new sample is a suspect if it clashes, or is over 1 s
    earlier than the next one held. If suspects carry on from within 100 ms of a sample, and into
    untracked time, only the samples ahead of them are dropped, as having wild times. Repeats from
    the last session's last two clocks are ignored too. One that held no sample doesn't count as the
    last.
  - **In a named session,** a suspect has to clash, which the samples of a datagram that's in order
    and fills holes can't make each other do. It also has to be due just after another suspect, or
    be over 250 ms behind a held sample whose time isn't wild. A time is wild if under half of the
    samples for the 100 ms before it are held, and under a tenth of those for the second from it. No
    repeat is a suspect, and a datagram of them is ignored: the session remembers at least the last
    600,000 samples that it doesn't hold, from any of its clocks. Of the late samples, a restart
    keeps those with times before its first suspect, and those that came after that one and are up
    to 250 ms ahead of its last.

### Trials and looks
- A trial includes its start time but not its end time, and a look that crosses a marker is cut
  there. Once a sample from its end has arrived, the earlier ones have only 50 ms more to come. If a
  restart puts the clock before the last trial's end, the session can't begin another there.
- A missing sample is taken to have been on time. So if a tracker's times are uneven, its gap may
  start up to half a period from where one with no eye would, and a look just before it ends there.
- A gap is a blink if it lasts 50 to 500 ms, and the tracker reported no eye for most of it.
- A look lasts at least 50 ms. It carries on through a **spike**, which is one sample that's
  somewhere else, through a gap of up to 40 ms, or through both if they come to no more than that.
  Two looks with no time between them are one, if their middles are within the radius.

### Lines
- A sweep goes left by at least a third of the text's width, and lands in its left third.
- Drift is measured afresh in each trial, from when the eye first steps along a line: right by over
  a fiftieth of the text's width, and level to within a third of a line. At the start it's corrected
  up to three quarters of a line, and up to two lines if that puts at least three more looks on the
  text. If the reader has had time to get to a later line when they're first seen, at ten words a
  second, the smallest drift that fits is believed, and a larger one needs those three more looks.
- One or two **outliers**, which are looks that are out of place, don't move the reading that
  carries on after them. So a slip in the drift is only believed if more looks bear it out. It's
  followed up to half a line, or three quarters if it takes the first or last line out of the text.
- If a look could be on either of two lines, it's likelier to carry on the reading than to leap. To
  carry on is to keep to a line without sweeping back, or to go from its end to the next one's
  start.
- A look is off the text if, once corrected, it's over three quarters of the line spacing from any
  line, or over one spacing to the side. Otherwise, if it's over half a spacing from any line, it's
  a glance, and has the nearest line but no word. Three such looks in a row, or a trial's last two,
  may be taken for reading that has slipped out there. A text of one line has a spacing of three
  times its height.

### Words
- A look just past a word's end belongs to it, for as far as the word is tall, unless it's in the
  part of the space that belongs to the next word.
- If the trial's very first look is on a word and starts within 80 ms, and the next word that the
  eye looks at is an earlier one, the looks until then get no word.
- A look of up to 180 ms on a new line may be where a sweep fell short. It gets no word if the eye
  came by a sweep, or went left and to a later line, and its next look is at an earlier word, with
  no gap but a flicker in or beside it. If it keeps its word, any gap but a flicker in it or just
  after it makes the words that it passed unknown, and any gap at all around a first pass that
  begins with it makes that doubtful.
- A word is being passed from the end of the last look at an earlier word, or else the trial's
  start, until the first look at a later one. If the trial's first look is beyond it, that's until a
  second word is looked at. Any gap in that time makes it unknown.
- For a word's status, over 120 ms with no steady look counts as a gap. During any gap but a
  flicker, the reader may go on at up to ten words a second and come back, so no word in that range
  is called skipped.
- A first pass is doubtful if a gap of over 40 ms touches it or the jumps beside it, or could hide
  an earlier reading of the word.
- A visit ends with a look anywhere else, even off the text, but not with a gap.

### Studies
- The one look that a region's visit carries on through may be of any length, on or off the text,
  and the eye may be going down a line or up.
- A region's go-past period runs from the start of its first look to the start of the first look
  beyond it, or to the trial's end. Regressed is 0 if the next look that has a word is in the region
  again.
- A region's measures come from the trial's saved looks and gaps. If it has one word, or no first
  pass, its status is the one that was saved for its first word, even by an earlier version.
- REGIONS checks its lines first, then that the text exists, then that the regions are inside it,
  and then whether it's defined already. As with TEXT, a bad first line is refused at once, and the
  lines after it are taken for requests.
- TABLE and MEANS show the study as it was when they were asked for.
