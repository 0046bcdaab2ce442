// These trials last a second, and have a sample every 10 ms.
const trial = Span { start: 1_000 * ms, end: 2_000 * ms }

// Returns the samples from one time up to another, in milliseconds.
fn run(from: Int, to: Int, gaze: Point? = Point { x: 0, y: 0 }) -> List<Sample> {
  List.filled_by((to - from) / 10, i => Sample { time: (from + 10 * i) * ms, gaze })
}

fn gaps_in(samples: [Sample]) -> List<(Int, Int, GapKind)> {
  Recording(trial, 100, samples).gaps().map(it => (it.span.start / ms, it.span.end / ms, it.kind))
}

test "a steady stream has no gaps, whatever its phase, order or repeats" {
  expect gaps_in(run(each(900, 903, 909), 2_100)).is_empty()
  expect gaps_in(run(1_500, 2_000).reversed() + run(1_000, 1_700)).is_empty()
}

test "a sample may be half a period late, but a missing one leaves a gap" {
  expect gaps_in(run(1_000, 1_500) + run(1_505, 2_005)).is_empty()
  expect gaps_in(run(1_000, 1_500) + run(1_510, 2_000)) == [(1_500, 1_510, :lost)]
}

test "time before the first sample or after the last is a gap" {
  expect gaps_in([]) == [(1_000, 2_000, :lost)]
  expect gaps_in(run(1_100, 1_900)) == [(1_000, 1_100, :lost), (1_900, 2_000, :lost)]
}

test "a gap is a blink only if the tracker saw no eye, for as long as a blink takes" {
  (end, kind) = each((1_140, GapKind.lost), (1_150, :blink), (1_600, :blink), (1_610, :lost))
  around = run(1_000, 1_100) + run(end, 2_000)
  expect gaps_in(around + run(1_100, end, none)) == [(1_100, end, kind)]
  expect gaps_in(around) == [(1_100, end, :lost)]
}

test "a flicker lasts at most 10 ms, and doesn't touch the trial's start or end" {
  (start, end, expected) = each(
    (1_500 * ms, 1_510 * ms, true),
    (1_500 * ms, 1_510 * ms + 1, false),
    (trial.start + 1, trial.start + 2, true),
    (trial.start, trial.start + 2, false),
    (trial.end - 2, trial.end - 1, true),
    (trial.end - 2, trial.end, false),
  )
  expect is_flicker(trial, Span { start, end }) == expected
}

test "a sample with no eye is always in a gap" (steps: List<(u16, Bool)>) {
  var samples = List<Sample>(), time = trial.start
  for (wait, has_eye) in steps {
    samples.push(Sample { time, gaze: if has_eye { Point { x: 0, y: 0 } } else { none } })
    time += 1 + wait
  }

  gaps = Recording(trial, 100, samples).gaps()
  for sample in samples.filter(sample => trial.has(sample.time)) {
    expect gaps.any(gap => gap.span.has(sample.time)) == (sample.gaze is none)
  }
}
