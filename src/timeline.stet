// A session's samples, on the clock that its tracker is using now. Both kinds of session have one.
//
// A sample that's behind the newest one may be a repeat, may be late, or may be from a clock that
// has restarted. Silence doesn't tell these apart, but the samples themselves do: a repeat has been
// here before, and a late one fills a hole. One that suggests a restart is a suspect. A few
// suspects are a glitch, but a tenth of a second of them means that the clock has gone back.
//
// Which samples are suspects is for named_stream and unnamed_stream to say.
import ./samples { Sample }
import ./timing { ms, Rate, Time }
import ./track { Track }

// This much time's worth of suspects shows that the clock has gone back.
const proof_of_restart = 100 * ms

// How many pixels a still eye may seem to move, from one sample to another.
const jitter = 10

pub type Timeline {
  pub readonly rate: Rate,
  pub readonly limit: Size,
  pub readonly held: Track = Track(),
  pub readonly latest: Time? = none,         // The time of the sample that arrived last.
  pub readonly last_clock: Track = Track(),  // What was held when the clock last restarted.

  // What has arrived since the newest sample did, leaving out repeats. If the clock turns out to
  // have restarted, these are the new clock's first samples.
  pub readonly late: Track = Track(),
  pub readonly suspect_count: Size = 0,
  pub readonly last_suspect: Time? = none,
}
  claim @suspect_count < @tenth_of_a_second()

// ## Terms for claims

// How many samples the tracker takes in that time.
pub spec fn Timeline.tenth_of_a_second(self) -> Int { @rate / 10 }

// Whether the sample is held, or may yet be.
pub spec fn Timeline.knows(self, sample: Sample) -> Bool {
  @held.all().has(sample) or @late.all().has(sample)
}

pub spec fn Timeline.has_room_for(self, datagram: [Sample]) -> Bool {
  @held.all().size + datagram.size <= @limit
}

// There's room for the datagram, and all of it is later than all that's held.
pub spec fn Timeline.is_followed_by(self, datagram: [Sample]) -> Bool {
  @has_room_for(datagram) and every sample in datagram {
    @latest != sample.time and every held in @held.all() { held.time < sample.time }
  }
}

// The datagram starts within one and a half periods after the newest sample.
pub spec fn Timeline.is_due(self, datagram: [Sample]) -> Bool {
  datagram.size > 0
    and @held.all().last() is some(newest)
    and 0 < datagram[0].time - newest.time <= 1_000_000 / @rate * 3 / 2
}

// Every sample that the earlier timeline held is still held.
pub spec fn Timeline.keeps(self, earlier: Timeline) -> Bool {
  every held in earlier.held.all() { @held.all().has(held) }
}

// Every sample that's known was known to the earlier timeline, or is one of these.
pub spec fn Timeline.comes_from(self, earlier: Timeline, samples: [Sample]) -> Bool {
  every known: Sample {
    if @knows(known) { earlier.knows(known) or samples.has(known) }
  }
}

// The first `count` samples of the datagram have been added after the earlier timeline's.
pub spec fn Timeline.has_appended(self, earlier: Timeline, datagram: [Sample], count: Int) -> Bool {
  0 <= count <= datagram.size
    and @held.all().size <= earlier.held.all().size + count
    and @keeps(earlier)
    and (every i in 0..count { @held.all().has(datagram[i]) })
    and every held in @held.all() {
      every i in count..datagram.size { held.time < datagram[i].time }
    }
}

// Nothing is held that the earlier timeline didn't hold, unless it's this sample.
pub spec fn Timeline.adds_at_most(self, earlier: Timeline, sample: Sample) -> Bool {
  @held.all().size <= earlier.held.all().size + 1
    and every held in @held.all() { held == sample or earlier.held.all().has(held) }
}

// What holds once the earlier timeline has been given one more sample, in either kind of session. A
// twin or a repeat changes nothing that's held, and the newest sample is held while there's room.
pub spec fn Timeline.has_received(self, earlier: Timeline, sample: Sample) -> Bool {
  is_ignored = earlier.latest == sample.time or earlier.held.all().has(sample)
  @rate == earlier.rate
    and @limit == earlier.limit
    and @latest == sample.time
    and @comes_from(earlier, [sample])
    and (if is_ignored {
      @held.all() == earlier.held.all() and @suspect_count == earlier.suspect_count
    })
    and if earlier.is_followed_by([sample]) {
      @held.all().has(sample) and @keeps(earlier) and @adds_at_most(earlier, sample)
    }
}

// ## Taking samples

pub fn Timeline.new(rate: Rate, limit: Size) -> Timeline {
  claim every sample: Sample { not result.knows(sample) }

  Timeline { rate, limit }
}

pub type Arrival =
  | newest  // It's later than all the others, and is now held.
  | twin    // It has the time of the sample that arrived just before, as a fast tracker's may.
  | known   // It's already here.
  | behind  // It's new here, and either late or a suspect.

// Notes that the sample has arrived, and holds it if it's the newest.
pub fn Timeline.receive(edit self, sample: Sample) -> Arrival {
  is_twin = @latest == sample.time
  @latest = sample.time
  if is_twin { return :twin }
  if @held.first_from(sample.time) is some(next) {
    return if next == sample or @late.has(sample) { :known } else { :behind }
  }

  @held.add(sample, @limit)
  @forget_late()
  :newest
}

// Whether there's no hole at this time for a sample to fill.
pub fn Timeline.clashes(self, time: Time) -> Bool {
  next = @held.first_from(time)?.time else return false
  if next == time { return true }
  @held.last_before(time) is some(previous) and next - previous.time <= timing.patience(@rate)
}

pub fn Timeline.fill_hole(edit self, sample: Sample) {
  @late.add(sample, @limit)
  @held.add(sample, @limit)
}

// Keeps a sample that clashes, in case it's from a new clock.
pub fn Timeline.set_aside(edit self, sample: Sample) { @late.add(sample, @limit) }

// ## Going back

// Returns true if this suspect is the one that shows that the clock has gone back.
pub fn Timeline.count_suspect(edit self, time: Time) -> Bool {
  if @suspect_count + 1 >= timing.sample_count(@rate, proof_of_restart) { return true }
  @suspect_count += 1
  @last_suspect = time
  false
}

// Whatever has come late so far, from this time on, won't be taken for a new clock's.
pub fn Timeline.disown_late_from(edit self, time: Time) { @late.drop_after(time - 1) }

// Holds only the samples that came late, up to this time. The rest were on the last clock.
pub fn Timeline.restart(edit self, until: Int) {
  @last_clock = replace(edit @held, replace(edit @late, Track()))
  @rewind(until)
}

// Drops the samples after this time.
pub fn Timeline.rewind(edit self, until: Int) {
  @held.drop_after(until)
  @forget_late()
}

fn Timeline.forget_late(edit self) {
  @late = Track()
  @suspect_count = 0
  @last_suspect = none
}

// Returns the samples of the last clock and of this one.
pub fn Timeline.into_clocks(take self) -> List<Track> { [take @last_clock, take @held] }

// ## Repeats

// Whether the datagram is due next, and only says that the eye stayed put or wasn't seen. Two
// volunteers often have such samples in common, so it isn't taken for a repeat.
pub fn Timeline.is_seamless(self, datagram: [Sample]) -> Bool {
  newest = @held.last() else return false
  first = datagram.first() else return false
  if not 0 < first.time - newest.time <= timing.patience(@rate) { return false }

  points = datagram.filter_map(sample => sample.gaze)
  if points.is_empty() { return true }
  seen = @held.last_gaze() else return false
  points.all(point => (point.x - seen.x).abs() <= jitter and (point.y - seen.y).abs() <= jitter)
}

// Whether these are a datagram's samples that were once held. A twin never was, and the first may
// be a twin too.
pub fn were_held(datagram: [Sample], was_held: fn(Sample) -> Bool) -> Bool {
  for index in 1..datagram.size {
    is_twin = datagram[index].time == datagram[index - 1].time
    if not is_twin and not was_held(datagram[index]) { return false }
  }

  datagram.any(sample => was_held(sample))
}
