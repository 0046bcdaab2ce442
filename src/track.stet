// Samples in order of time. One is cheap to add near either end, which is where they nearly all go.
import ./samples { Point, Sample }
import ./timing { Span, Time }

pub type Track { samples: Deque<Sample> = Deque() }
  claim are_in_order(@samples.items())

pub spec fn are_in_order(samples: [Sample]) -> Bool {
  every i in 0..samples.size {
    every j in i + 1..samples.size { samples[i].time < samples[j].time }
  }
}

// The samples, for claims.
pub spec fn Track.all(self) -> [Sample] { @samples.items() }

pub fn Track.new() -> Track {
  claim result.all().size == 0

  Track {}
}

pub fn Track.count(self) -> Size {
  claim result == @all().size

  @samples.size
}

// Returns how many of the samples are earlier than this time.
fn Track.count_before(self, time: Int) -> Size {
  claim result <= @samples.size
  claim every i in 0..@samples.size { (@samples[i].time < time) == (i < result) }

  var low = 0, high = @samples.size
  if @samples.last() is some(last) and last.time < time { return high }
  while low < high {
    middle = low + (high - low) / 2
    if @samples[middle].time < time { low = middle + 1 } else { high = middle }
  }

  low
}

pub fn Track.has(self, sample: Sample) -> Bool {
  claim result == @all().has(sample)

  @first_from(sample.time) == sample
}

pub fn Track.last(self) -> Sample? { try @samples.last() }

// Where the eye was last seen.
pub fn Track.last_gaze(self) -> Point? {
  for index in reverse 0..@samples.size {
    if @samples[index].gaze is some(point) { return point }
  }

  none
}

pub fn Track.first_from(self, time: Time) -> Sample? {
  claim if result is some(first) { @all().has(first) and first.time >= time }
  claim every sample in @all() {
    if sample.time >= time { result is some(first) and first.time <= sample.time }
  }

  try @samples.get(@count_before(time))
}

pub fn Track.last_before(self, time: Time) -> Sample? {
  claim if result is some(last) { @all().has(last) and last.time < time }
  claim every sample in @all() {
    if sample.time < time { result is some(last) and last.time >= sample.time }
  }

  try @samples.get(@count_before(time) - 1)
}

pub fn Track.samples_in(self, span: Span) -> List<Sample> {
  claim every sample in result { @all().has(sample) and span.has(sample.time) }
  claim every sample in @all() {
    if span.has(sample.time) { result.has(sample) }
  }

  first = @count_before(span.start)
  List.filled_by(@count_before(span.end) - first, i => @samples[first + i])
}

// Does nothing if there's already a sample with that time. The earliest makes way, if there would
// be more than `limit`.
pub fn Track.add(edit self, sample: Sample, limit: Size) {
  claim every held in @all() { held == sample or (old self).all().has(held) }
  claim if (old self).all().size < limit {
    (every held in (old self).all() { @all().has(held) })
      and (@all().has(sample) or any held in (old self).all() { held.time == sample.time })
  }

  claim @all().size <= (old self).all().size + 1

  index = @count_before(sample.time)
  if index < @samples.size and @samples[index].time == sample.time { return }
  @samples.insert(index, sample)
  if @samples.size > limit { @samples.pop_front() }
}

pub fn Track.drop_after(edit self, time: Int) {
  claim every held in @all() { held.time <= time and (old self).all().has(held) }

  while @samples.last() is some(last) and last.time > time { @samples.pop_back() }
}
