// How a named session takes its samples.
//
// It's only sent its own, so a sample that fills a hole is just late, however far behind it is.
// Only one that clashes with those that are held can be a suspect.
//
// Samples may share a time, and then only the first is held. So a repeat may clash, and so may a
// sample that's a little late. Neither is a suspect.
import ./recent { Recent }
import ./samples { Sample }
import ./timeline { Timeline, were_held }
import ./timing { ms, Rate, Time }
import ./track { Track }

// A sample that's only this far behind those that overtook it is just late.
const longest_delay = 250 * ms

// A time is believed if half of the samples that lead up to it are held, or a tenth of those that
// follow it. Leading up takes more, since other wild times may be near it.
const lead_up = 100 * ms
const enough_lead_up = lead_up / 2
const follow_up = 1_000 * ms
const enough_follow_up = follow_up / 10

// `left_out` is whatever else has arrived, and is neither held nor from the last clock.
pub type NamedStream { pub readonly timeline: Timeline, left_out: Recent }

pub spec fn NamedStream.remembers(self, sample: Sample) -> Bool {
  @timeline.last_clock.all().has(sample) or @left_out.has(sample)
}

// The datagram's samples are in order, and none has been here before.
spec fn NamedStream.is_news(self, datagram: [Sample]) -> Bool {
  (every sample in datagram { not @timeline.knows(sample) and not @remembers(sample) })
    and track.are_in_order(datagram)
}

// No sample that's held has this time, and no two on either side of it are on schedule.
spec fn NamedStream.has_hole_at(self, time: Int) -> Bool {
  every earlier in @timeline.held.all() {
    every later in @timeline.held.all() {
      if earlier.time <= time <= later.time {
        later.time - earlier.time > 1_000_000 / @timeline.rate * 3 / 2
      }
    }
  }
}

// The datagram's samples are in order, there's room for them, and each is a repeat or fills a hole.
// The time before all that's held counts as a hole, and so does the time after it.
spec fn NamedStream.can_fit(self, datagram: [Sample]) -> Bool {
  track.are_in_order(datagram) and @timeline.has_room_for(datagram) and every sample in datagram {
    @timeline.held.all().has(sample) or @has_hole_at(sample.time)
  }
}

// There's room for the datagram, no suspects are being counted, and none of its samples is over 250
// ms behind another, or behind one that's held.
spec fn NamedStream.is_timely(self, datagram: [Sample]) -> Bool {
  @timeline.has_room_for(datagram) and @timeline.last_suspect is none and every sample in datagram {
    (every held in @timeline.held.all() { held.time <= sample.time + 250_000 })
      and every other in datagram { other.time <= sample.time + 250_000 }
  }
}

pub fn NamedStream.new(rate: Rate, limit: Size) -> NamedStream {
  NamedStream { timeline: Timeline(rate, limit), left_out: Recent() }
}

// Returns what the next session has to remember, unless that's named too.
pub fn NamedStream.into_clocks(take self) -> List<Track> { (take @timeline).into_clocks() }

pub fn NamedStream.add(edit self, datagram: [Sample]) {
  spec start = old self

  claim @timeline.comes_from(start.timeline, datagram)

  // **Rule 8.** However late a datagram is, it costs nothing, and finds its place.
  claim if start.can_fit(datagram) { @timeline.keeps(start.timeline) }
  claim if start.can_fit(datagram) and start.is_news(datagram) {
    every sample in datagram {
      start.timeline.latest == sample.time or @timeline.held.all().has(sample)
    }
  }

  // **Rule 8.** Nor does one that's up to 250 ms late cost anything, even if it shares its times.
  claim if start.is_timely(datagram) { @timeline.keeps(start.timeline) }

  // **Rule 8.** Nor does any mix of repeats, whether they were held or left out.
  claim if every sample in datagram {
    start.timeline.held.all().has(sample) or start.remembers(sample)
  } {
    start.timeline.is_due(datagram) or identical(self, start)
  }

  if @is_repeat(datagram) { return }

  has_place = @has_place_for(datagram)
  spec is_in_order = track.are_in_order(datagram) and start.timeline.is_followed_by(datagram)
  for index, sample in datagram {
    invariant @timeline.comes_from(start.timeline, datagram[..index])
    invariant @timeline.latest
      == if index == 0 { start.timeline.latest } else { some(datagram[index - 1].time) }

    // Stream.add's claim about new samples rests on this.
    invariant if is_in_order { @timeline.has_appended(start.timeline, datagram, index) }

    invariant if start.is_timely(datagram) { @timeline.last_suspect is none }
    invariant if start.can_fit(datagram) or start.is_timely(datagram) {
      @timeline.held.all().size <= start.timeline.held.all().size + index
        and @timeline.keeps(start.timeline)
        and every held in @timeline.held.all() {
          start.timeline.held.all().has(held) or datagram[..index].has(held)
        }
    }

    invariant if start.can_fit(datagram) and start.is_news(datagram) {
      every i in 0..index {
        start.timeline.latest == datagram[i].time or @timeline.held.all().has(datagram[i])
      }
    }

    @add_sample(sample, has_place)
  }
}

// Whether the datagram has been here before. One from the last clock is known by what was held of
// it, even if its twins have been forgotten.
fn NamedStream.is_repeat(self, datagram: [Sample]) -> Bool {
  claim if result {
    (any sample in datagram { @remembers(sample) })
      or every sample in datagram { @timeline.held.all().has(sample) }
  }

  claim if every sample in datagram { @timeline.held.all().has(sample) or @remembers(sample) } {
    result or @timeline.is_due(datagram)
  }

  is_old = were_held(datagram, sample => @timeline.last_clock.has(sample))
    or datagram.all(sample => @has_had(sample))
  is_old and not @timeline.is_seamless(datagram)
}

fn NamedStream.has_had(self, sample: Sample) -> Bool {
  @timeline.held.has(sample) or @left_out.has(sample) or @timeline.last_clock.has(sample)
}

// Whether the datagram is in order, and clashes with nothing. That's asked before any of it is
// added, since uneven samples could close up their hole before the last of them got in.
fn NamedStream.has_place_for(self, datagram: [Sample]) -> Bool {
  claim if @can_fit(datagram) { result }

  for index, sample in datagram {
    if index > 0 and sample.time < datagram[index - 1].time { return false }
    if @timeline.clashes(sample.time) and not @timeline.held.has(sample) { return false }
  }

  true
}

fn NamedStream.add_sample(edit self, sample: Sample, has_place: Bool) {
  spec before = old @timeline
  claim @timeline.has_received(before, sample)

  // Either it's just added, or the clock has gone back to it.
  claim @timeline.adds_at_most(before, sample)
    or every held in @timeline.held.all() { held.time <= sample.time + longest_delay }

  claim if has_place and before.has_room_for([sample]) {
    @timeline.keeps(before)
      and @timeline.adds_at_most(before, sample)
      and (@timeline.held.all().has(sample)
        or before.latest == sample.time
        or before.knows(sample)
        or any held in before.held.all() { held.time == sample.time })
  }

  claim if (old self).is_timely([sample]) {
    @timeline.last_suspect is none
      and @timeline.keeps(before)
      and @timeline.adds_at_most(before, sample)
  }

  match @timeline.receive(sample) {
    :newest | :known => {}
    :twin => if not @timeline.held.has(sample) { @leave_out(sample) }
    :behind if has_place or not @timeline.clashes(sample.time) => @timeline.fill_hole(sample)
    :behind => {
      is_harmless = @has_had(sample) or @is_just_late(sample.time)
      @leave_out(sample)
      if not is_harmless { @add_suspect(sample) }
    }
  }
}

fn NamedStream.leave_out(edit self, sample: Sample) { @left_out.add(sample, @timeline.limit) }

// Whether no sample is over 250 ms ahead of this time, unless its own is wild. But a clock that has
// only gone a little further back soon gets that near, so a sample that's due after a suspect is
// one too.
fn NamedStream.is_just_late(self, time: Time) -> Bool {
  patience = timing.patience(@timeline.rate)
  if @timeline.last_suspect is some(suspect) and 0 < time - suspect <= patience { return false }
  ahead = @timeline.held.first_from(time + longest_delay + 1) else return true
  @is_wild(ahead.time)
}

// Whether the stream neither led up to this time nor went on from it, as it would after a pause.
fn NamedStream.is_wild(self, time: Time) -> Bool {
  Timeline { held, rate, .. } = @timeline
  held.count_between(time - lead_up, time) < timing.sample_count(rate, enough_lead_up)
    and held.count_between(time, time + follow_up) < timing.sample_count(rate, enough_follow_up)
}

fn NamedStream.add_suspect(edit self, sample: Sample) {
  // If this one begins a new clock, whatever came late from its time on was the old clock's.
  if @timeline.suspect_count == 0 { @timeline.disown_late_from(sample.time) }
  @timeline.set_aside(sample)
  if @timeline.count_suspect(sample.time) { @restart(sample.time) }
}

// The timeline keeps only one earlier clock, so the one before that is remembered here. The new
// clock's samples that overtook the one at `time` are kept.
fn NamedStream.restart(edit self, time: Time) {
  for sample in @timeline.last_clock.list() { @leave_out(sample) }

  @timeline.restart(until: time + longest_delay)
}
