// Decides whether a trial was tracked well enough to use.
import ./placing { Placed }
import ./recording { Gap }
import ./timing { ms, Span }

// If the reader is first seen late, drift can't be told from having gone on to another line.
const opening = 1_000 * ms
const longest_opening_loss = 500 * ms

pub type Verdict =
  | usable
  | lost      // Gaps took over a quarter of it, or too much of its opening to know the line.
  | unsteady  // Under half of its time was steady looks.
  | off_text  // Over a quarter of its looks were off the text.

// The percentage is rounded down, so 100 means that there was no gap at all.
pub data Quality { verdict: Verdict, tracked_percent: Int }

// Whether over 500 ms of the trial's first second is in its gaps.
pub spec fn has_lost_start(trial: Span, gaps: [Gap]) -> Bool {
  gaps.sum(gap => max(min(gap.span.end, trial.start + 1_000_000) - gap.span.start, 0)) > 500_000
}

pub fn judge(trial: Span, line_count: Size, looks: [Placed], gaps: [Gap]) -> Quality {
  // A trial in which nothing was seen is never usable.
  claim if result.verdict is :usable {
    any placed in looks { placed.line is not none }
  }

  claim (result.tracked_percent == 100) == gaps.is_empty()

  spec length = trial.end - trial.start
  spec untracked = gaps.sum(gap => gap.span.end - gap.span.start)
  claim 0 <= 100 * (length - untracked) - result.tracked_percent * length < length
    or untracked > length
  spec is_lost = 4 * untracked > length or (line_count >= 2 and has_lost_start(trial, gaps))
  claim (result.verdict is :lost) == is_lost
  claim (result.verdict is :usable)
    == (not is_lost
      and 2 * looks.sum(placed => placed.look.span.end - placed.look.span.start) >= length
      and 4 * looks.count(placed => placed.line is none) <= looks.size)

  duration = trial.duration()
  lost_time = gaps.sum(gap => gap.span.duration())
  opening_loss = gaps.sum(gap => max(min(gap.span.end, trial.start + opening) - gap.span.start, 0))
  is_line_unknown = line_count > 1 and opening_loss > longest_opening_loss
  steady_time = looks.sum(placed => placed.look.span.duration())
  off_text_count = looks.count(placed => placed.line is none)
  verdict: Verdict = if 4 * lost_time > duration or is_line_unknown {
    :lost
  } else if 2 * steady_time < duration {
    :unsteady
  } else if 4 * off_text_count > looks.size {
    :off_text
  } else {
    :usable
  }

  Quality { verdict, tracked_percent: 100 * (duration - lost_time) / duration }
}
