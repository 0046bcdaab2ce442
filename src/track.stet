// Samples in order of time. One is cheap to add near either end, which is where they nearly all go.
import ./samples { Sample }
import ./timing { Span, Time }

pub type Track { samples: Deque<Sample> = Deque() }

pub fn Track.new() -> Track { Track {} }

pub fn Track.count(self) -> Size { @samples.size }

// Returns how many of the samples are earlier than this time.
fn Track.count_before(self, time: Int) -> Size {
  var low = 0, high = @samples.size
  if @samples.last() is some(last) and last.time < time { return high }
  while low < high {
    middle = low + (high - low) / 2
    if @samples[middle].time < time { low = middle + 1 } else { high = middle }
  }

  low
}

pub fn Track.has(self, sample: Sample) -> Bool { @first_from(sample.time) == sample }

pub fn Track.last(self) -> Sample? { try @samples.last() }

pub fn Track.first_from(self, time: Time) -> Sample? { try @samples.get(@count_before(time)) }

pub fn Track.last_before(self, time: Time) -> Sample? { try @samples.get(@count_before(time) - 1) }

pub fn Track.samples_in(self, span: Span) -> List<Sample> {
  var found = List<Sample>()
  for index in @count_before(span.start)..@count_before(span.end) { found.push(@samples[index]) }

  found
}

// Does nothing if there's already a sample with that time. The earliest makes way, if there would
// be more than `limit`.
pub fn Track.add(edit self, sample: Sample, limit: Size) {
  index = @count_before(sample.time)
  if @samples.get(index)?.time == sample.time { return }
  @samples.insert(index, sample)
  if @samples.size > limit { @samples.pop_front() }
}

pub fn Track.drop_after(edit self, time: Time) {
  while @samples.last() is some(last) and last.time > time { @samples.pop_back() }
}
