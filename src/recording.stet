// Puts a trial's samples in order, and finds the gaps in which the eye wasn't tracked.
import ./samples { Point, Sample }
import ./timing { ms, Rate, Span, Time }

const shortest_blink = 50 * ms
const longest_blink = 500 * ms

// A sample, and the stretch of time that it stands for.
pub data Tick { span: Span, gaze: Point? }

pub type Recording { pub readonly trial: Span, pub readonly ticks: List<Tick> }
  claim every tick in @ticks { @trial.covers(tick.span) }
  claim every i in 0..@ticks.size {
    every j in i + 1..@ticks.size { @ticks[i].span.end <= @ticks[j].span.start }
  }

spec fn stands_for(sample: Sample, tick: Tick, rate: Int) -> Bool {
  sample.gaze == tick.gaze
    and (sample.time - tick.span.start) * rate <= 1_500_000
    and (tick.span.end - sample.time) * rate <= 1_500_000
}

// A sample stands for the time until the next one, if that's on schedule. If the next is over half
// a period late then one is missing, and the sample stands for just one period.
//
// The samples may be in any order, repeated, or from outside the trial.
pub fn Recording.new(trial: Span, rate: Rate, samples: [Sample]) -> Recording {
  claim result.trial == trial

  // No gaze is made up: every moment of a tick is within one and a half periods of a real sample.
  claim every tick in result.ticks {
    any sample in samples { stands_for(sample, tick, rate) }
  }

  (period, patience) = (timing.period(rate), timing.patience(rate))
  ordered = in_order(samples, trial)
  var ticks = List<Tick>()
  for index, sample in ordered {
    next = ordered.get(index + 1)?.time else trial.end
    is_prompt_first = index == 0 and sample.time - trial.start <= patience
    start = if is_prompt_first { trial.start } else { sample.time }
    end = if next - sample.time <= patience { next } else { sample.time + period }
    ticks.push(Tick { span: Span { start, end }, gaze: sample.gaze })
  }

  Recording { trial, ticks }
}

// Of several samples with the same time, this keeps the one that arrived first.
fn in_order(samples: [Sample], trial: Span) -> List<Sample> {
  claim every sample in result { trial.has(sample.time) and samples.has(sample) }
  claim every i in 1..result.size { result[i - 1].time < result[i].time }

  var ordered = List<Sample>()
  for sample in samples.sorted_by(sample => sample.time) {
    is_repeat = ordered.last() is some(last) and sample.time <= last.time
    if trial.has(sample.time) and not is_repeat { ordered.push(sample) }
  }

  ordered
}

// In a blink, the tracker kept saying that it couldn't see the eye, for as long as a blink takes.
// Any other gap is `lost`, as when datagrams went missing or the volunteer turned away.
pub type GapKind = blink | lost
pub data Gap { span: Span, kind: GapKind }

// `eyeless` is how much of the gap the tracker reported on.
fn gap_between(start: Time, end: Time, eyeless: Int) -> Gap {
  span = Span { start, end }
  lasts_like_blink = shortest_blink <= span.duration() <= longest_blink
  is_blink = lasts_like_blink and eyeless > span.duration() / 2
  Gap { span, kind: if is_blink { :blink } else { :lost } }
}

pub spec fn Recording.saw_eye(self, time: Int) -> Bool {
  any tick in @ticks {
    tick.gaze is not none and tick.span.start <= time < tick.span.end
  }
}

pub spec fn is_in_gap(gaps: [Gap], time: Int) -> Bool {
  any gap in gaps { gap.span.start <= time < gap.span.end }
}

pub fn Recording.gaps(self) -> List<Gap> {
  claim every gap in result { @trial.covers(gap.span) }

  // No untracked moment is overlooked.
  claim every time in @trial.start..@trial.end { @saw_eye(time) or is_in_gap(result, time) }

  var gaps = List<Gap>(), seen_until: Time = @trial.start, eyeless = 0
  for tick in @ticks {
    if tick.gaze is none {
      eyeless += tick.span.duration()
      continue
    }

    if seen_until < tick.span.start { gaps.push(gap_between(seen_until, tick.span.start, eyeless)) }
    seen_until = tick.span.end
    eyeless = 0
  }

  if seen_until < @trial.end { gaps.push(gap_between(seen_until, @trial.end, eyeless)) }
  gaps
}
