fn at(times: [Time]) -> List<Sample> { times.map(time => Sample { time, gaze: none }) }

const whole = Span { start: 0, end: 100 }

test "a session never sees the samples of another" {
  var buffers = Buffers()
  buffers.add("booth", "ann", at([1, 2]), Clock.monotonic())
  buffers.add("annex", "cy", at([3]), Clock.monotonic())
  expect buffers.samples_in("booth", "bo", whole).is_empty()

  buffers.add("booth", "bo", at([4]), Clock.monotonic())
  expect buffers.samples_in("booth", "bo", whole) == at([4])
  expect buffers.samples_in("booth", "ann", whole).is_empty()
  expect buffers.samples_in("annex", "cy", whole) == at([3])
}

test "a full buffer drops the samples that arrived first" {
  var buffers = Buffers(limit: 3)
  buffers.add("booth", "ann", at([99, 1, 3, 2]), Clock.monotonic())
  expect buffers.samples_in("booth", "ann", whole) == at([1, 3, 2])
  expect buffers.status("booth", "ann") == Status { sample_count: 3, latest: 2 }
}

test "a restarted clock drops the old samples, but a late datagram or a pause doesn't" {
  (silence, time, kept) = each((2s, 8_000, 1), (1s, 8_000, 2), (2s, 9_000, 2), (1h, 20_000, 2))
  now = Clock.monotonic()
  var buffers = Buffers()
  buffers.add("booth", "ann", at([10_000 * ms]), now)
  buffers.add("booth", "ann", at([time * ms]), now + silence)
  expect buffers.status("booth", "ann").sample_count == kept
}
