import ./samples { Sample }

// Each step is a number of milliseconds and where the gaze was, at 1,000 samples a second. Returns
// each look's start, end and x.
fn looks_in(steps: [(Int, Int?)]) -> List<(Int, Int, Int)> {
  var samples = List<Sample>()
  for (duration, place) in steps {
    for _ in 0..duration {
      samples.push(Sample { time: samples.size * ms, gaze: place.map(x => Point { x, y: 300 }) })
    }
  }

  recording = Recording(Span { start: 0, end: samples.size * ms }, 1_000, samples)
  find(recording, 15).map(look => (look.span.start / ms, look.span.end / ms, look.at.x))
}

test "a jump separates two looks, and is part of neither" {
  expect looks_in([(200, 100), (10, 130), (10, 160), (150, 190)])
    == [(0, 200, 100), (220, 370, 190)]
}

test "a look lasts at least 50 ms" {
  expect looks_in([(49, 100), (50, 200), (49, 300)]) == [(49, 99, 200)]
}

test "gaze may move as far as the radius within a look" {
  expect looks_in([(100, 100), (50, 115)]) == [(0, 150, 105)]
  expect looks_in([(100, 100), (50, 116)]) == [(0, 100, 100), (100, 150, 116)]
}

test "a look isn't split because its first samples pulled its middle aside" {
  expect looks_in([(50, 100), (2, 116), (98, 110)]) == [(0, 150, 106)]
}

test "a spike neither splits a look nor moves it" {
  expect looks_in([(100, 100), (1, 900), (100, 100)]) == [(0, 201, 100)]
}

test "a look carries on through a dropout, but not through a blink" {
  expect looks_in([(100, 100), (40, none), (100, 100)]) == [(0, 240, 100)]
  expect looks_in([(100, 100), (41, none), (100, 100)]) == [(0, 100, 100), (141, 241, 100)]
  expect looks_in([(300, none)]).is_empty()
}
