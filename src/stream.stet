// One session's samples, on the clock that its tracker is using now.
//
// A sample that's earlier than the newest one may be a repeat, may be late, or may be from a clock
// that has restarted. Silence doesn't tell these apart, but the samples themselves do: a repeat is
// already here, and a late one fills a hole. Any other is a stray. A few strays are a glitch, but
// a tenth of a second of them means that the clock has gone back.
//
// A sample that's far behind the next may be from a restarted clock too, and another volunteer's.
// But a named session is only sent its own, so there it's taken to be late.
//
// Samples may share a time, and then only the first is held. So a late one may fill no hole, and a
// repeat may not be here. A named session remembers those that it left out, and lets a sample be a
// little late without calling it a stray.
import ./recent { Recent }
import ./samples { Sample }
import ./timing { ms, Rate, Span, Time }
import ./track { Track }

// Unless the session is named, a late sample is a stray if the next one held is further ahead.
const widest_hole = 1_000 * ms

// A stream carries on where it left off, if it's missing no more than this.
const longest_hiccup = 100 * ms

// In a named session, a sample that's only this far behind those that overtook it is just late.
const longest_delay = 250 * ms

// How many pixels a still eye may seem to move, from one sample to another.
const jitter = 10

pub type Stream {
  rate: Rate,
  limit: Size,
  is_named: Bool,  // Every sample was sent under the session's name.
  pub readonly held: Track = Track(),
  pub readonly latest: Time? = none,  // The time of the sample that arrived last.

  // What has arrived since the newest sample did, leaving out repeats.
  late: Track = Track(),
  stray_count: Size = 0,
  last_stray: Time? = none,

  // What was dropped when this session began, and when its clock last restarted. A datagram from
  // then can still be repeated. The last session has a track for each of its last two clocks.
  last_session: List<Track> = [],
  last_clock: Track = Track(),

  // Whatever else has arrived in a named session, and isn't held.
  left_out: Recent = Recent(),
}
  claim @stray_count < @rate / 10

// Whether the sample is held, or may yet be.
pub spec fn Stream.knows(self, sample: Sample) -> Bool {
  @held.all().has(sample) or @late.all().has(sample)
}

spec fn Stream.remembers(self, sample: Sample) -> Bool {
  @last_clock.all().has(sample)
    or (@is_named and @left_out.has(sample))
    or any dropped in @last_session { dropped.all().has(sample) }
}

// The datagram's samples are in order, and none has been here before.
spec fn Stream.is_news(self, datagram: [Sample]) -> Bool {
  (every sample in datagram { not @knows(sample) and not @remembers(sample) })
    and track.are_in_order(datagram)
}

spec fn Stream.is_followed_by(self, datagram: [Sample]) -> Bool {
  @held.all().size + datagram.size <= @limit and every sample in datagram {
    @latest != sample.time and every held in @held.all() { held.time < sample.time }
  }
}

// Nothing is held from the datagram's start until a second after its end.
spec fn Stream.is_clear_of(self, datagram: [Sample]) -> Bool {
  datagram.size > 0 and every held in @held.all() {
    held.time < datagram[0].time or held.time > datagram[datagram.size - 1].time + 1_000 * ms
  }
}

// No sample that's held has this time, and no two on either side of it are on schedule.
spec fn Stream.has_hole_at(self, time: Int) -> Bool {
  every earlier in @held.all() {
    every later in @held.all() {
      if earlier.time <= time <= later.time {
        later.time - earlier.time > 1_000_000 / @rate * 3 / 2
      }
    }
  }
}

// The datagram's samples are in order, there's room for them, and each is a repeat or fills a hole.
// The time before all that's held counts as a hole, and so does the time after it.
spec fn Stream.can_fit(self, datagram: [Sample]) -> Bool {
  track.are_in_order(datagram)
    and @held.all().size + datagram.size <= @limit
    and every sample in datagram { @held.all().has(sample) or @has_hole_at(sample.time) }
}

// There's room for the datagram, no strays are being counted, and none of its samples is over 250
// ms behind another, or behind one that's held.
spec fn Stream.is_timely(self, datagram: [Sample]) -> Bool {
  @held.all().size + datagram.size <= @limit and @last_stray is none and every sample in datagram {
    (every held in @held.all() { held.time <= sample.time + 250_000 })
      and every other in datagram { other.time <= sample.time + 250_000 }
  }
}

// The datagram starts within one and a half periods after the newest sample.
spec fn Stream.is_due(self, datagram: [Sample]) -> Bool {
  datagram.size > 0
    and @held.all().last() is some(newest)
    and 0 < datagram[0].time - newest.time <= 1_000_000 / @rate * 3 / 2
}

pub fn Stream.new(rate: Rate, limit: Size, is_named: Bool = false) -> Stream {
  claim every sample: Sample { not result.knows(sample) }

  Stream { rate, limit, is_named }
}

// **Rule 5.** A new session starts with no samples, since the old ones could have the same times
// as those to come.
pub fn Stream.begin_session(edit self, rate: Rate, is_named: Bool = false) {
  claim every sample: Sample { not @knows(sample) }

  // What the last session could tell for a repeat of its own, this one can too. But a named session
  // gets none of those, so it mustn't take its own samples for them.
  claim every sample: Sample {
    if is_named {
      not @remembers(sample)
    } else if (old @held).all().has(sample) or (old @last_clock).all().has(sample) {
      @remembers(sample)
    }
  }

  // A session that never held a sample doesn't count as the last.
  if is_named {
    @last_session = []
  } else if @held.count() > 0 or @last_clock.count() > 0 {
    @last_session = [replace(edit @last_clock, Track()), replace(edit @held, Track())]
  }

  self = Stream { rate, limit: @limit, is_named, last_session: replace(edit @last_session, []) }
}

pub fn Stream.add(edit self, datagram: [Sample]) {
  // No sample is made up.
  claim every sample: Sample {
    if @knows(sample) { (old self).knows(sample) or datagram.has(sample) }
  }

  // A repeat changes nothing, whenever it comes.
  claim if datagram.all(sample => (old @held).all().has(sample)) {
    @held.all() == (old @held).all()
  }

  // **Rule 5.** Nor does a repeat from the last session or clock, unless it comes just when it's
  // due.
  claim if every sample in datagram { (old self).remembers(sample) } {
    (old self).is_due(datagram) or @held.all() == (old @held).all()
  }

  // While there's room, new samples that follow the others are all held, and nothing is dropped.
  claim if (old self).is_news(datagram) and (old self).is_followed_by(datagram) {
    every sample: Sample {
      if (old @held).all().has(sample) or datagram.has(sample) { @held.all().has(sample) }
    }
  }

  // **Rule 8.** However late a datagram is, it costs a named session nothing, and finds its place.
  claim if @is_named and (old self).can_fit(datagram) {
    every held in (old @held).all() { @held.all().has(held) }
  }

  claim if @is_named and (old self).can_fit(datagram) and (old self).is_news(datagram) {
    every sample in datagram { old @latest == sample.time or @held.all().has(sample) }
  }

  // **Rule 8.** Nor does one that's up to 250 ms late cost anything, even if it shares its times.
  claim if @is_named and (old self).is_timely(datagram) {
    every held in (old @held).all() { @held.all().has(held) }
  }

  // **Rule 8.** Nor does any mix of repeats, whether they were held or left out.
  claim if @is_named and not (old self).is_due(datagram) {
    if every sample in datagram {
      (old @held).all().has(sample) or (old self).remembers(sample)
    } {
      identical(self, old self)
    }
  }

  // **Rule 5.** Once the clock has gone back by over a second, for over a tenth of a second, a
  // session that isn't named holds none of the samples that it went back past.
  claim if not @is_named and (old self).is_news(datagram) and (old self).is_clear_of(datagram) {
    if datagram.size > @rate / 10 {
      every held in @held.all() { held.time <= datagram[datagram.size - 1].time }
    }
  }

  // That's so for small datagrams too, since each sample adds to a count that has a limit.
  claim if not @is_named and (old self).is_news(datagram) and (old self).is_clear_of(datagram) {
    old @latest == datagram[0].time
      or @stray_count >= old @stray_count + datagram.size
      or every held in @held.all() { held.time <= datagram[datagram.size - 1].time }
  }

  if @is_echo(datagram) or (@is_named and @only_repeats(datagram)) { return }

  has_place = @is_named and @has_place_for(datagram)
  spec start = self
  spec is_in_order = start.is_news(datagram) and start.is_followed_by(datagram)
  spec is_behind = not @is_named and start.is_news(datagram) and start.is_clear_of(datagram)
  spec is_late = @is_named and start.can_fit(datagram)
  spec is_timely = @is_named and start.is_timely(datagram)
  spec twin_count = if start.latest == datagram.first()?.time { 1 } else { 0 }
  for index, sample in datagram {
    invariant index > 0 or @stray_count == start.stray_count
    invariant every known: Sample {
      if @knows(known) { start.knows(known) or datagram[..index].has(known) }
    }

    invariant @latest == if index == 0 { start.latest } else { some(datagram[index - 1].time) }
    invariant if is_in_order {
      @held.all().size <= start.held.all().size + index
        and (every held in start.held.all() { @held.all().has(held) })
        and (every i in 0..index { @held.all().has(datagram[i]) })
        and every held in @held.all() {
          every i in index..datagram.size { held.time < datagram[i].time }
        }
    }

    invariant if is_behind {
      every held in @held.all() {
        held.time < datagram[0].time
          or (index > 0 and held.time <= datagram[index - 1].time)
          or (held.time > datagram[datagram.size - 1].time + 1_000 * ms
            and @stray_count >= start.stray_count + index - twin_count)
      }
    }

    invariant if is_timely { @last_stray is none }
    invariant if is_late or is_timely {
      @held.all().size <= start.held.all().size + index
        and (every held in start.held.all() { @held.all().has(held) })
        and every held in @held.all() { start.held.all().has(held) or datagram[..index].has(held) }
    }

    invariant if is_late and start.is_news(datagram) {
      every i in 0..index {
        start.latest == datagram[i].time or @held.all().has(datagram[i])
      }
    }

    @add_sample(sample, has_place)
  }
}

// Whether the datagram only repeats samples that were dropped. One with the same time as the sample
// before it was never held, and the first may be such a twin too.
fn Stream.is_echo(self, datagram: [Sample]) -> Bool {
  claim if result {
    any sample in datagram { @remembers(sample) }
  }

  for index in 1..datagram.size {
    is_twin = datagram[index].time == datagram[index - 1].time
    if not is_twin and not @was_dropped(datagram[index]) { return false }
  }

  datagram.any(sample => @was_dropped(sample)) and not @is_seamless(datagram)
}

fn Stream.only_repeats(self, datagram: [Sample]) -> Bool {
  datagram.all(sample => @is_repeat(sample)) and not @is_seamless(datagram)
}

fn Stream.is_repeat(self, sample: Sample) -> Bool {
  @held.has(sample) or @left_out.has(sample) or @was_dropped(sample)
}

// Whether the datagram is due next, and only says that the eye stayed put or wasn't seen. Two
// volunteers often have such samples in common.
fn Stream.is_seamless(self, datagram: [Sample]) -> Bool {
  newest = @held.last() else return false
  first = datagram.first() else return false
  if not 0 < first.time - newest.time <= timing.patience(@rate) { return false }

  points = datagram.filter_map(sample => sample.gaze)
  if points.is_empty() { return true }
  seen = @held.last_gaze() else return false
  points.all(point => (point.x - seen.x).abs() <= jitter and (point.y - seen.y).abs() <= jitter)
}

fn Stream.was_dropped(self, sample: Sample) -> Bool {
  @last_session.any(dropped => dropped.has(sample)) or @last_clock.has(sample)
}

// Whether the datagram is in order, and clashes with nothing. That's asked before any of it is
// added, since uneven samples could close up their hole before the last of them got in.
fn Stream.has_place_for(self, datagram: [Sample]) -> Bool {
  claim if @can_fit(datagram) { result }

  for index, sample in datagram {
    if index > 0 and sample.time < datagram[index - 1].time { return false }
    if @fit(sample.time) is :clashes and not @held.has(sample) { return false }
  }

  true
}

fn Stream.add_sample(edit self, sample: Sample, has_place: Bool) {
  claim @rate == old @rate and @limit == old @limit and @latest == sample.time
  claim @is_named == old @is_named
  claim every known: Sample {
    if @knows(known) { (old self).knows(known) or known == sample }
  }

  claim if old @latest == sample.time or (old @held).all().has(sample) {
    @held.all() == (old @held).all() and @stray_count == old @stray_count
  }

  // Either it's just added, or the clock has gone back to it.
  claim (every held in @held.all() { held == sample or (old @held).all().has(held) })
    or every held in @held.all() {
      held.time <= sample.time + if @is_named { longest_delay } else { 0 }
    }

  claim if old @latest != sample.time and (old @held).all().size < @limit {
    if every held in (old @held).all() { held.time < sample.time } {
      @held.all().has(sample)
        and @held.all().size <= (old @held).all().size + 1
        and (every held in (old @held).all() { @held.all().has(held) })
        and every held in @held.all() { held.time <= sample.time }
    }
  }

  claim if has_place and (old @held).all().size < @limit {
    @held.all().size <= (old @held).all().size + 1
      and (every held in (old @held).all() { @held.all().has(held) })
      and (every held in @held.all() { held == sample or (old @held).all().has(held) })
      and (@held.all().has(sample)
        or old @latest == sample.time
        or (old self).knows(sample)
        or any held in (old @held).all() { held.time == sample.time })
  }

  claim if @is_named and old @last_stray is none and (old @held).all().size < @limit {
    if every held in (old @held).all() { held.time <= sample.time + 250_000 } {
      @last_stray is none
        and @held.all().size <= (old @held).all().size + 1
        and (every held in (old @held).all() { @held.all().has(held) })
        and every held in @held.all() { held == sample or (old @held).all().has(held) }
    }
  }

  claim if not @is_named
      and not has_place
      and old @latest != sample.time
      and not (old self).knows(sample) {
    if every held in (old @held).all() {
      held.time < sample.time or held.time > sample.time + 1_000 * ms
    } {
      @stray_count == old @stray_count + 1 or every held in @held.all() { held.time <= sample.time }
    }
  }

  // A fast tracker may give several samples in a row the same time.
  is_twin = @latest == sample.time
  @latest = sample.time
  if is_twin {
    @leave_out(sample)
  } else if @held.first_from(sample.time) is none {
    @held.add(sample, @limit)
    @forget_late()
  } else if not @held.has(sample) and not @late.has(sample) {
    fit: Fit = if has_place { :fills_hole } else { @fit(sample.time) }
    is_harmless =
      @is_named and fit is :clashes and (@is_repeat(sample) or @is_just_late(sample.time))
    if fit is :clashes { @leave_out(sample) }
    if not is_harmless { @add_late(sample, fit) }
  }
}

fn Stream.leave_out(edit self, sample: Sample) {
  if @is_named and not @held.has(sample) { @left_out.add(sample, @limit) }
}

// Whether no sample is over 250 ms ahead of this time, unless its own is wild. But a clock that has
// only gone a little further back soon gets that near, so a sample that's due after a stray is one
// too.
fn Stream.is_just_late(self, time: Time) -> Bool {
  if @last_stray is some(stray) and 0 < time - stray <= timing.patience(@rate) { return false }
  ahead = @held.first_from(time + longest_delay + 1) else return true
  @is_wild(ahead.time)
}

// Whether the stream neither led up to this time nor went on from it, as it would after a pause.
// Other wild times may be near it, so leading up takes half of the samples that were due.
fn Stream.is_wild(self, time: Time) -> Bool {
  @held.count_between(time - longest_hiccup, time) < @rate / 20
    and @held.count_between(time, time + widest_hole) < @rate / 10
}

type Fit =
  | fills_hole
  | far_behind
  | clashes  // There's no gap at that time for it to fill.

fn Stream.fit(self, time: Time) -> Fit {
  next = @held.first_from(time)?.time else return :fills_hole
  if next == time { return :clashes }
  if @held.last_before(time) is some(previous) and next - previous.time <= timing.patience(@rate) {
    return :clashes
  }

  if next - time > widest_hole and not @is_named { :far_behind } else { :fills_hole }
}

fn Stream.add_late(edit self, sample: Sample, fit: Fit) {
  // If this stray begins a new clock, whatever came late from its time on was the old clock's.
  if @is_named and fit is :clashes and @stray_count == 0 { @late.drop_after(sample.time - 1) }

  @late.add(sample, @limit)
  if fit is not :clashes { @held.add(sample, @limit) }
  if fit is :fills_hole { return }

  if @stray_count + 1 < @rate / 10 {
    @stray_count += 1
    @last_stray = sample.time
    return
  }

  // **Rule 5.** What came before a restart may be another volunteer's. But if the stream has only
  // carried on where it left off, it's just the samples ahead of it that had wild times.
  if fit is :clashes or not @has_carried_on() {
    if @is_named {
      for dropped in @last_clock.list() { @left_out.add(dropped, @limit) }
    }

    @last_clock = replace(edit @held, replace(edit @late, Track()))
  }

  // A named session keeps the new clock's samples that overtook this one.
  @held.drop_after(sample.time + if @is_named { longest_delay } else { 0 })
  @forget_late()
}

fn Stream.has_carried_on(self) -> Bool {
  first = @late.first_from(0)?.time else return false
  @held.last_before(first) is some(previous) and first - previous.time <= longest_hiccup
}

fn Stream.forget_late(edit self) {
  @late = Track()
  @stray_count = 0
  @last_stray = none
}
