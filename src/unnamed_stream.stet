// How a session that isn't named takes its samples.
//
// They needn't say whose they are, so some may be the last volunteer's. A repeat of those is
// ignored. A sample is a suspect if it clashes with those that are held, or is far behind them.
import ./samples { Sample }
import ./timeline { Timeline, were_held }
import ./timing { ms, Rate, Time }
import ./track { Track }

// A sample is far behind if the next one held is further ahead than this.
const widest_hole = 1_000 * ms

// A stream carries on where it left off, if it's missing no more than this.
const longest_hiccup = 100 * ms

// `last_session` has a track for each of that session's last two clocks.
pub type UnnamedStream { pub readonly timeline: Timeline, last_session: List<Track> }

pub spec fn UnnamedStream.remembers(self, sample: Sample) -> Bool {
  @timeline.last_clock.all().has(sample) or any clock in @last_session { clock.all().has(sample) }
}

// The datagram's samples are in order, and none has been here before.
spec fn UnnamedStream.is_news(self, datagram: [Sample]) -> Bool {
  (every sample in datagram { not @timeline.knows(sample) and not @remembers(sample) })
    and track.are_in_order(datagram)
}

// Nothing is held from the datagram's start until a second after its end.
spec fn UnnamedStream.is_clear_of(self, datagram: [Sample]) -> Bool {
  datagram.size > 0 and every held in @timeline.held.all() {
    held.time < datagram[0].time or held.time > datagram[datagram.size - 1].time + 1_000 * ms
  }
}

spec fn UnnamedStream.holds_nothing_after(self, time: Int) -> Bool {
  every held in @timeline.held.all() { held.time <= time }
}

pub fn UnnamedStream.new(rate: Rate, limit: Size, take last_session: List<Track>) -> UnnamedStream {
  UnnamedStream { timeline: Timeline(rate, limit), last_session }
}

// Returns what the next session has to remember. One that never held a sample doesn't count as the
// last, so it passes on what it was given.
pub fn UnnamedStream.into_clocks(take self) -> List<Track> {
  is_unused = @timeline.held.count() == 0 and @timeline.last_clock.count() == 0
  if is_unused { take @last_session } else { (take @timeline).into_clocks() }
}

pub fn UnnamedStream.add(edit self, datagram: [Sample]) {
  spec start = old self
  spec is_far_behind = start.is_news(datagram) and start.is_clear_of(datagram)

  claim @timeline.comes_from(start.timeline, datagram)

  // **Rule 5.** Once the clock has gone back by over a second, for over a tenth of a second, none
  // of the samples that it went back past is held.
  claim if is_far_behind and datagram.size > start.timeline.tenth_of_a_second() {
    @holds_nothing_after(datagram[datagram.size - 1].time)
  }

  // That's so for small datagrams too, since each sample adds to a count that has a limit.
  claim if is_far_behind {
    start.timeline.latest == datagram[0].time
      or @timeline.suspect_count >= start.timeline.suspect_count + datagram.size
      or @holds_nothing_after(datagram[datagram.size - 1].time)
  }

  if @is_repeat(datagram) { return }

  spec twin_count = if start.timeline.latest == datagram.first()?.time { 1 } else { 0 }
  spec is_in_order = track.are_in_order(datagram) and start.timeline.is_followed_by(datagram)
  for index, sample in datagram {
    invariant index > 0 or @timeline.suspect_count == start.timeline.suspect_count
    invariant @timeline.comes_from(start.timeline, datagram[..index])
    invariant @timeline.latest
      == if index == 0 { start.timeline.latest } else { some(datagram[index - 1].time) }

    // Stream.add's claim about new samples rests on this.
    invariant if is_in_order { @timeline.has_appended(start.timeline, datagram, index) }

    invariant if is_far_behind {
      every held in @timeline.held.all() {
        held.time < datagram[0].time
          or (index > 0 and held.time <= datagram[index - 1].time)
          or (held.time > datagram[datagram.size - 1].time + 1_000 * ms
            and @timeline.suspect_count >= start.timeline.suspect_count + index - twin_count)
      }
    }

    @add_sample(sample)
  }
}

// Whether the datagram is from the last session, or from before the clock restarted.
fn UnnamedStream.is_repeat(self, datagram: [Sample]) -> Bool {
  claim if result {
    any sample in datagram { @remembers(sample) }
  }

  is_old = were_held(datagram, sample => {
    @last_session.any(clock => clock.has(sample)) or @timeline.last_clock.has(sample)
  })

  is_old and not @timeline.is_seamless(datagram)
}

// **Rule 5.** What came before a restart may be another volunteer's, so all of it is dropped.
fn UnnamedStream.add_sample(edit self, sample: Sample) {
  spec before = old @timeline
  claim @timeline.has_received(before, sample)

  // Either it's just added, or the clock has gone back to it.
  claim @timeline.adds_at_most(before, sample) or @holds_nothing_after(sample.time)

  claim if before.latest != sample.time and not before.knows(sample) {
    if (old self).is_clear_of([sample]) {
      @timeline.suspect_count == before.suspect_count + 1 or @holds_nothing_after(sample.time)
    }
  }

  if @timeline.receive(sample) is not :behind { return }

  time = sample.time
  if @timeline.clashes(time) {
    @timeline.set_aside(sample)
    if @timeline.count_suspect(time) { @timeline.restart(until: time) }
    return
  }

  is_suspect = @timeline.held.first_from(time) is some(next) and next.time - time > widest_hole
  @timeline.fill_hole(sample)
  if is_suspect and @timeline.count_suspect(time) {
    if @has_carried_on() { @timeline.rewind(until: time) } else { @timeline.restart(until: time) }
  }
}

// Whether the late samples only carry on from where the stream left off. Then the clock hasn't
// restarted, and it's the samples ahead of them that had wild times.
fn UnnamedStream.has_carried_on(self) -> Bool {
  first = @timeline.late.first_from(0)?.time else return false
  @timeline.held.last_before(first) is some(previous) and first - previous.time <= longest_hiccup
}
