// Samples in order of time. One is cheap to add at either end, or near the last that went between
// two others, which is where they nearly all go.
import ./samples { Point, Sample }
import ./timing { Span, Time }

// The two parts meet where a sample last went between two others.
pub type Track { front: Deque<Sample> = Deque(), back: Deque<Sample> = Deque() }
  claim are_in_order(@front.items() + @back.items())

pub spec fn are_in_order(samples: [Sample]) -> Bool {
  every i in 0..samples.size {
    every j in i + 1..samples.size { samples[i].time < samples[j].time }
  }
}

// The samples, for claims.
pub spec fn Track.all(self) -> [Sample] { @front.items() + @back.items() }

pub fn Track.new() -> Track {
  claim result.all().size == 0

  Track {}
}

pub fn Track.count(self) -> Size {
  claim result == @all().size

  @front.size + @back.size
}

fn Track.at(self, index: Size) -> Sample {
  require index < @count()
  claim result == @all()[index]

  if index < @front.size { @front[index] } else { @back[index - @front.size] }
}

fn Track.get(self, index: Int) -> Sample? {
  if 0 <= index < @count() { @at(index) } else { none }
}

// Returns how many of the samples are earlier than this time.
fn Track.count_before(self, time: Int) -> Size {
  claim result <= @all().size
  claim every i in 0..@all().size { (@all()[i].time < time) == (i < result) }

  var low = 0, high = @count()
  if @last() is some(last) and last.time < time { return high }
  while low < high {
    middle = low + (high - low) / 2
    if @at(middle).time < time { low = middle + 1 } else { high = middle }
  }

  low
}

pub fn Track.has(self, sample: Sample) -> Bool {
  claim result == @all().has(sample)

  @first_from(sample.time) == sample
}

pub fn Track.last(self) -> Sample? { @get(@count() - 1) }

// Where the eye was last seen.
pub fn Track.last_gaze(self) -> Point? {
  for index in reverse 0..@count() {
    if @at(index).gaze is some(point) { return point }
  }

  none
}

pub fn Track.first_from(self, time: Int) -> Sample? {
  claim if result is some(first) { @all().has(first) and first.time >= time }
  claim every sample in @all() {
    if sample.time >= time { result is some(first) and first.time <= sample.time }
  }

  @get(@count_before(time))
}

pub fn Track.last_before(self, time: Time) -> Sample? {
  claim if result is some(last) { @all().has(last) and last.time < time }
  claim every sample in @all() {
    if sample.time < time { result is some(last) and last.time >= sample.time }
  }

  @get(@count_before(time) - 1)
}

// Counts the samples from one time up to, but not including, another.
pub fn Track.count_between(self, from: Int, to: Int) -> Int {
  @count_before(to) - @count_before(from)
}

pub fn Track.list(self) -> List<Sample> { List.filled_by(@count(), i => @at(i)) }

pub fn Track.samples_in(self, span: Span) -> List<Sample> {
  claim every sample in result { @all().has(sample) and span.has(sample.time) }
  claim every sample in @all() {
    if span.has(sample.time) { result.has(sample) }
  }

  first = @count_before(span.start)
  List.filled_by(@count_before(span.end) - first, i => @at(first + i))
}

// Does nothing if there's already a sample with that time. The earliest makes way, if there would
// be more than `limit`.
pub fn Track.add(edit self, sample: Sample, limit: Size) {
  claim every held in @all() { held == sample or (old self).all().has(held) }
  claim if (old self).all().size < limit {
    (every held in (old self).all() { @all().has(held) })
      and (@all().has(sample) or any held in (old self).all() { held.time == sample.time })
  }

  claim @all().size <= (old self).all().size + 1

  index = @count_before(sample.time)
  if @get(index)?.time == sample.time { return }
  if index == @count() {
    @back.push_back(sample)
  } else if index == 0 {
    @front.push_front(sample)
  } else {
    @divide_at(index)
    @front.push_back(sample)
  }

  if @count() > limit {
    if @front.is_empty() { @back.pop_front() } else { @front.pop_front() }
  }
}

fn Track.divide_at(edit self, index: Size) {
  require index <= @count()
  claim @all() == (old self).all() and @front.size == index

  while @front.size < index and @back.pop_front() is some(sample) { @front.push_back(sample) }
  while @front.size > index and @front.pop_back() is some(sample) { @back.push_front(sample) }
}

pub fn Track.drop_after(edit self, time: Int) {
  claim every held in @all() { held.time <= time and (old self).all().has(held) }

  while @back.last() is some(last) and last.time > time { @back.pop_back() }
  while @front.last() is some(last) and last.time > time { @front.pop_back() }
}
