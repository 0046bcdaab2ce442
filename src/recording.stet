// Puts a trial's samples in order, and finds the gaps in which the eye wasn't tracked.
import ./samples { Point, Sample }
import ./timing { ms, Rate, Span, Time }

const shortest_blink = 50 * ms
const longest_blink = 500 * ms
const longest_flicker = 10 * ms

// A sample, and the stretch of time that it stands for.
pub data Tick { span: Span, gaze: Point? }

pub type Recording { pub readonly trial: Span, pub readonly ticks: List<Tick> }
  claim every tick in @ticks { @trial.covers(tick.span) }
  claim every i in 0..@ticks.size {
    every j in i + 1..@ticks.size { @ticks[i].span.end <= @ticks[j].span.start }
  }

spec fn stands_for(sample: Sample, tick: Tick, rate: Int) -> Bool {
  sample.gaze == tick.gaze
    and (sample.time - tick.span.start) * rate <= 1_500_000
    and (tick.span.end - sample.time) * rate <= 1_500_000
}

// Whether the time is between two samples that are at most one and a half periods apart. The
// trial's start or end can take the place of one of them.
pub spec fn is_on_schedule(samples: [Sample], trial: Span, rate: Rate, time: Int) -> Bool {
  longest = 1_000_000 / rate * 3 / 2
  any sample in samples {
    trial.start <= sample.time < trial.end
      and if time < sample.time {
        sample.time - trial.start <= longest
      } else {
        trial.end - sample.time <= longest
          or any next in samples { time < next.time and next.time - sample.time <= longest }
      }
  }
}

// A sample stands for the time until the next one, if that's on schedule. If the next is over half
// a period late then one is missing, and the sample stands for just one period.
//
// The samples may be in any order, repeated, or from outside the trial.
pub fn Recording.new(trial: Span, rate: Rate, samples: [Sample]) -> Recording {
  claim result.trial == trial

  // No gaze is made up: every moment of a tick is within one and a half periods of a real sample.
  claim every tick in result.ticks {
    any sample in samples { stands_for(sample, tick, rate) }
  }

  // None is lost: while the samples come on schedule, every moment is in a tick.
  claim every time in trial.start..trial.end {
    if is_on_schedule(samples, trial, rate, time) {
      any tick in result.ticks { tick.span.has(time) }
    }
  }

  (period, patience) = (timing.period(rate), timing.patience(rate))
  ordered = in_order(samples, trial)
  var ticks = List<Tick>()
  for index, sample in ordered {
    invariant ticks.size == index
    invariant every i in 0..index {
      every time in trial.start..trial.end {
        if is_paced(ordered, i, trial, patience, time) { ticks[i].span.has(time) }
      }
    }

    next = ordered.get(index + 1)?.time else trial.end
    is_prompt_first = index == 0 and sample.time - trial.start <= patience
    start = if is_prompt_first { trial.start } else { sample.time }
    end = if next - sample.time <= patience { next } else { sample.time + period }
    ticks.push(Tick { span: Span { start, end }, gaze: sample.gaze })
  }

  prove every time in trial.start..trial.end {
    if is_on_schedule(samples, trial, rate, time) {
      any i in 0..ordered.size { is_paced(ordered, i, trial, patience, time) }
    }
  } by {
    keeps_schedule(samples, ordered, trial, rate, time)
  }

  Recording { trial, ticks }
}

// Whether the time is in the stretch that this sample stands for, with no sample missing.
spec fn is_paced(ordered: [Sample], index: Int, trial: Span, patience: Int, time: Int) -> Bool {
  own = ordered.get(index)?.time else return false
  next = ordered.get(index + 1)?.time else trial.end
  if time < own {
    index == 0 and own - trial.start <= patience
  } else {
    time < next and next - own <= patience
  }
}

proof fn keeps_schedule(samples: [Sample], ordered: [Sample], trial: Span, rate: Rate, time: Time) {
  require trial.has(time), is_on_schedule(samples, trial, rate, time)
  require every i in 1..ordered.size { ordered[i - 1].time < ordered[i].time }
  require every sample in samples {
    if trial.has(sample.time) {
      any kept in ordered { kept.time == sample.time }
    }
  }

  require every kept in ordered { trial.has(kept.time) }
  claim any i in 0..ordered.size { is_paced(ordered, i, trial, 1_000_000 / rate * 3 / 2, time) }

  prove every i in 0..ordered.size {
    every j in i..ordered.size { ordered[i].time <= ordered[j].time }
  }
}

// Of several samples with the same time, this keeps the one that arrived first.
fn in_order(samples: [Sample], trial: Span) -> List<Sample> {
  claim every sample in result { trial.has(sample.time) and samples.has(sample) }
  claim every i in 1..result.size { result[i - 1].time < result[i].time }
  claim every sample in samples {
    if trial.has(sample.time) {
      any kept in result { kept.time == sample.time }
    }
  }

  var ordered = List<Sample>()
  by_time = samples.sorted_by(sample => sample.time)
  for index, sample in by_time {
    invariant every kept in ordered {
      any i in 0..index { by_time[i].time == kept.time }
    }

    invariant every i in 0..index {
      if trial.has(by_time[i].time) {
        any kept in ordered { kept.time == by_time[i].time }
      }
    }

    is_repeat = ordered.last() is some(last) and sample.time <= last.time
    if trial.has(sample.time) and not is_repeat { ordered.push(sample) }
  }

  ordered
}

// In a blink, the tracker kept saying that it couldn't see the eye, for as long as a blink takes.
// Any other gap is `lost`, as when datagrams went missing or the volunteer turned away.
pub type GapKind = blink | lost
pub data Gap { span: Span, kind: GapKind }

// `eyeless` is how much of the gap the tracker reported on.
fn gap_between(start: Time, end: Time, eyeless: Int) -> Gap {
  span = Span { start, end }
  lasts_like_blink = shortest_blink <= span.duration() <= longest_blink
  is_blink = lasts_like_blink and eyeless > span.duration() / 2
  Gap { span, kind: if is_blink { :blink } else { :lost } }
}

// Whether the span lasts 10 ms or less, and touches neither end of the trial.
pub spec fn only_flickers(trial: Span, span: Span) -> Bool {
  span.end - span.start <= 10_000 and span.start > trial.start and span.end < trial.end
}

// Whether a gap with this span is too brief to hide any reading. One at the trial's start or end
// may be part of a longer one.
pub fn is_flicker(trial: Span, span: Span) -> Bool {
  claim result == only_flickers(trial, span)

  span.duration() <= longest_flicker and trial.start < span.start and span.end < trial.end
}

pub spec fn Recording.saw_eye(self, time: Int) -> Bool {
  any tick in @ticks {
    tick.gaze is not none and tick.span.start <= time < tick.span.end
  }
}

pub spec fn is_in_gap(gaps: [Gap], time: Int) -> Bool {
  any gap in gaps { gap.span.start <= time < gap.span.end }
}

pub fn Recording.gaps(self) -> List<Gap> {
  claim every gap in result { @trial.covers(gap.span) }

  // No untracked moment is overlooked.
  claim every time in @trial.start..@trial.end { @saw_eye(time) or is_in_gap(result, time) }

  // A gap is really untracked time, and no moment is in two.
  claim every time in @trial.start..@trial.end { not (@saw_eye(time) and is_in_gap(result, time)) }
  claim every i in 0..result.size {
    every j in i + 1..result.size { result[i].span.end < result[j].span.start }
  }

  var gaps = List<Gap>(), seen_until: Time = @trial.start, eyeless = 0
  for tick in @ticks {
    if tick.gaze is none {
      eyeless += tick.span.duration()
      continue
    }

    if seen_until < tick.span.start { gaps.push(gap_between(seen_until, tick.span.start, eyeless)) }
    seen_until = tick.span.end
    eyeless = 0
  }

  if seen_until < @trial.end { gaps.push(gap_between(seen_until, @trial.end, eyeless)) }
  gaps
}
