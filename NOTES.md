# Notes

## Rules that must always hold
1. A steady look is counted for at most one word.
2. A steady look never spans two trials, and no moment belongs to two trials.
3. A word that was passed while tracking was lost, or while the tracker reported no eye, is never
   called skipped.
4. A word's first-pass time never exceeds its total time.
5. One volunteer's gaze never ends up in another's trial.
6. A trial whose end was confirmed is never lost or changed, even by a crash.
7. A named session's trials hold only samples that were sent under its name.
8. While there's room, no repeat, and nothing up to 250 ms late, costs a named session other samples
   from the same clock. Nor does a later datagram, if its samples fill holes.
9. A region's first-pass time never exceeds its go-past time or its total time.
10. A region of one word has just the status, first-pass time, total and returns that WORDS gives
    it.
11. A region that was passed while tracking was lost is never called skipped.
12. A flicker gives the same looks and words whether its samples were missing or had no eye.

## Other rules
- First-pass time is gaze duration: the looks on a word from first entering it until first leaving
  it, provided that no later word was looked at before.
- Text runs left to right, since the sweeps go to the left margin.
- Anyone with a token in TOKENS may read and write everything. Nothing can be deleted, even if a
  volunteer withdraws, and an END can't be undone, even if it has the wrong time.
- Raw samples aren't saved, so a trial can't be analyzed again with other thresholds. Its looks,
  gaps and word measures are, but not the radius that they were found with.
- A trial includes its start time but not its end time. A look that crosses a marker is cut there.
- A sample that's over half a period late leaves a gap, so a session's rate has to be the true one.
  A 2,000 Hz tracker that stamps whole milliseconds should be opened as 1,000.
- Of two samples with the same time, the first to arrive counts.
- A sample whose position isn't a number within 100,000 pixels means that the eye wasn't seen. A
  line that can't be read is dropped, and so is a datagram with a wrong token or no open session.
- A sample is a suspect if it isn't a repeat, and is over 1 s earlier than the next one held, or is
  for a time that was already tracked. The second kind is left out, and is the only kind in a named
  session. There, the samples of a datagram that's in order and fills holes can't make each other
  suspects.
- In a named session, a repeat of any sample that has arrived is never a suspect, even if that was
  left out or was on an earlier clock. It remembers at least the last 600,000 that it doesn't hold.
  A datagram that only repeats is ignored, so it doesn't change the time in STATUS.
- Nor is a sample a suspect there if it's up to 250 ms behind all that are held, leaving aside wild
  times. So a clock that goes back no further goes unnoticed. One that does is noticed, since a
  sample that's due just after a suspect is one too. Samples that share a time, and first arrive over
  250 ms late, look the same, and may be taken for a restart.
- For that rule, a time is wild if under half of the samples for the 100 ms before it are held, and
  under a tenth of those for the second from it.
- If a tenth of a second's worth of suspects arrive with no newest sample between them, the tracker
  has restarted its clock, and what it sent before is dropped. If that puts it before the last
  trial's end, open a new session. But if the suspects carry on from within 100 ms of a sample, and
  into untracked time, only the samples ahead of them are dropped, as having wild times.
- A tracker needs a new session whenever its clock restarts, since a name says whose the samples are
  but not which clock they're on. Otherwise a datagram from the old clock that first arrives after
  the restart can count as another restart, and cost samples. And one that only repeats the old
  clock's samples is ignored, even if it would fill a hole.
- Samples that came late just before a restart are kept as the new clock's. In a named session,
  that's only those with times before its first suspect. It also keeps those that came after that
  suspect, and are up to 250 ms ahead of the one that showed the restart.
- So a datagram finds its place in a hole of up to a second, however late it is. In a longer hole it
  may cost the samples that overtook it, or all of them, unless the session is named.
- A restart goes unnoticed if under a tenth of a second of the new clock's samples are suspects, as
  when all of those before the old clock's last time are lost. Nor can a sample that names no
  session be told from the next volunteer's, if it first arrives after theirs have begun, or if an
  abandoned trial is ended after they sit down. So restart the clock before opening the session.
- When there's no room, the sample with the earliest time makes way, even if it has just arrived.
  So a full named session keeps nothing from a clock that restarts before all that it holds.
- Once a sample from a trial's end has arrived, the earlier ones have only 50 ms more to come.
- A datagram is ignored if it only repeats samples, leaving aside its first, from before this
  session's last restart or, unless this one is named, from the last session's last two clocks. But
  it's taken as chance if it's due next, and the eye is unseen or within 10 pixels of where it was.
  A session's first datagram is never due. A session that held no sample doesn't count as the last.
- A datagram's whole first line is tried as a token before its last word is taken for a session's
  name, since a token may have spaces in it.
- A gap is a blink if it lasts 50 to 500 ms, and the tracker reported no eye for most of it. Blinks
  count as lost tracking.
- A look lasts at least 50 ms. It carries on through one spike, a dropout of up to 40 ms, or
  both together if they come to no more than that. Two looks with no time between them are one, if
  their middles are within the radius.
- Over 120 ms with no steady look counts as lost tracking for a word's status.
- While tracking is lost, the reader may go on and come back. They're assumed to cover at most ten
  words a second, and no word in that range is called skipped. One who leapt further unseen, and
  came back, can't be told from one who didn't. A single blink can hide such a leap.
- A flicker is a gap of 10 ms or less that doesn't touch the trial's start or end. Each gap is
  judged alone. A flicker makes a word unknown only if the word was being passed then.
- A missing sample is taken to have been on time. So if a tracker's times are uneven, its gap may
  start up to half a period from where one with no eye would, and a look just before it ends there.
- A word is being passed from the end of the last look at an earlier word, or else the trial's
  start, until the first look at a later one.
- Any gap makes a word that was passed in it unknown, but only one of over 40 ms makes a first pass
  doubtful.
- A look of up to 180 ms on a new line may be where a sweep fell short. So any gap but a flicker, in
  it or just after it, makes the words that it passed unknown. Any gap at all around a first pass
  that begins with it makes that doubtful.
- The words before the trial's first look are still being passed until a second word is looked at,
  since the eye may only have happened to start there. So even a flicker then makes them unknown.
- A line is as tall as its first word's box, so give every word on a line a box of much the same
  height. The reply to TEXT says how many lines were found.
- A sweep goes left by at least a third of the text's width, and lands in its left third.
- A look is off the text if, once corrected, it's over three quarters of the line spacing from any
  line, or over one spacing to the side. A text of one line has a spacing of three times its height.
- One or two looks that are out of place don't move the reading that carries on after them. So a
  slip in the drift is only believed if more looks bear it out, and it's followed up to half a line,
  or three quarters if it takes the first or last line out of the text.
- A look that's over half the line spacing from any line, but not off the text, is a glance. It has
  the nearest line but no word, unless the reading has slipped out there. Three such looks in a row,
  or a trial's last two, may be taken for that.
- If a look could be on either of two lines, it's likelier to carry on the reading than to leap. To
  carry on is to keep to a line without sweeping back, or to go from its end to the next one's
  start.
- If the reader has had time to get to a later line, at ten words a second, when they're first seen,
  the smallest drift that fits is believed. A larger one needs three more looks.
- Drift at the start of a trial is corrected up to three quarters of a line, and up to two lines if
  that puts at least three more looks on the text. It's measured afresh in each trial, from when the
  eye first steps along a line: right by over a fiftieth of the text's width, and level to within a
  third of a line.
- The space before a word belongs to it, for as far as the word is tall. What's left of the space
  belongs to the word before, for as far as that one is tall, and any more to neither.
- If the trial's very first look is on a word and starts within 80 ms, and the next word that the
  eye looks at is an earlier one, the looks until then get no word.
- Nor does a look of up to 180 ms where a sweep to a new line fell short, if the next look is at an
  earlier word, and there's no gap but a flicker in or beside it. Any jump that goes left and to a
  later line counts as a sweep for this.
- Any other stop on the way to a line's start counts as reading. So after a second stop, one that
  noise splits in two, or one on the line that the eye came from, the line's first words are called
  skipped.
- A visit ends with a look anywhere else, even off the text, but not with a gap. The one look that a
  region's visit carries on through may be of any length, on or off the text, and the eye may be
  going down a line or up.
- A region's go-past period runs from the start of its first look to the start of the first look
  beyond it, or to the trial's end. Any part of it in a gap of over 40 ms makes the path doubtful.
- Regressed goes by the next look that has a word, so it's 0 if that's in the region again.
- A region's measures come from the trial's saved looks and gaps. If it has one word, or no first
  pass, its status is the one that was saved for its first word, even by an earlier version.
- A study has one definition for each text, and it can't be changed or removed. Texts may share an
  item or a condition.
- REGIONS checks its lines first, then that the text exists, then that the regions are inside it,
  and then whether it's defined already. As with TEXT, a bad first line is refused at once, and the
  lines after it are taken for requests.
- TABLE and MEANS show the study as it was when they were asked for.
- A trial that was abandoned has to be ended before its tracker can have another trial or session.
- A connection that's silent for an hour is closed.
