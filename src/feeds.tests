fn at(times: [Time]) -> List<Sample> { times.map(time => Sample { time, gaze: none }) }

const whole = Span { start: 0, end: 100 }

test "a session never sees the samples of another" {
  var buffers = Buffers()
  buffers.add("booth", "ann", at([1, 2]))
  buffers.add("annex", "cy", at([3]))
  expect buffers.samples_in("booth", "bo", whole).is_empty()

  buffers.add("booth", "bo", at([4]))
  expect buffers.samples_in("booth", "bo", whole) == at([4])
  expect buffers.samples_in("booth", "ann", whole).is_empty()
  expect buffers.samples_in("annex", "cy", whole) == at([3])
}

test "a full buffer drops the samples that arrived first" {
  var buffers = Buffers(limit: 3)
  buffers.add("booth", "ann", at([99, 1, 3, 2]))
  expect buffers.samples_in("booth", "ann", whole) == at([1, 3, 2])
  expect buffers.status("booth", "ann") == Status { sample_count: 3, latest: 2 }
}
