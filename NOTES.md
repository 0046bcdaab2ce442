# Notes

## Open questions
SPEC.md is a brief, so these were decided here. The lab should confirm them before it publishes.

- **What is first-pass time?** It's taken to be gaze duration: the looks on a word from first
  entering it until first leaving it, provided that no later word was looked at before.
- **How poor is too poor?** A trial is unusable if over a quarter of its time wasn't tracked, if
  under half of its time was steady looks, or if over a quarter of its looks were off the text.
- **Should raw samples be kept?** They aren't, so a trial can't be analyzed again with other
  thresholds. Its looks, gaps and word measures are.
- **Which scripts?** Text is taken to run left to right, since the sweeps go to the left margin.

## Rules that must always hold
1. A steady look is counted for at most one word.
2. A steady look never spans two trials, and no moment belongs to two trials.
3. A word that was passed while tracking was lost is never called skipped.
4. A word's first-pass time never exceeds its total time.
5. One volunteer's gaze never ends up in another's trial.
6. A trial whose end was confirmed is never lost or changed, even by a crash.
