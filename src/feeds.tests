import ./timing { ms }

fn at(times: [Int]) -> List<Sample> { times.map(time => Sample { time: time * ms, gaze: none }) }

const whole = Span { start: 0, end: 100 * ms }

test "a session never sees the samples of another" {
  var buffers = Buffers()
  buffers.add("booth", "ann", 1_000, at([1, 2]), is_named: false)
  buffers.add("annex", "cy", 1_000, at([3]), is_named: false)
  expect buffers.samples_in("booth", "bo", whole).is_empty()

  buffers.add("booth", "bo", 1_000, at([4]), is_named: false)
  expect buffers.samples_in("booth", "bo", whole) == at([4])
  expect buffers.samples_in("booth", "ann", whole).is_empty()
  expect buffers.samples_in("annex", "cy", whole) == at([3])
}

test "a full buffer drops its earliest samples" {
  var buffers = Buffers(limit: 3)
  buffers.add("booth", "ann", 1_000, at([2, 1, 4, 3]), is_named: false)
  expect buffers.samples_in("booth", "ann", whole) == at([2, 3, 4])
  expect buffers.status("booth", "ann") == Status { sample_count: 3, latest: 3 * ms }
}
