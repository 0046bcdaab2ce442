// One session's samples, on the clock that its tracker is using now.
//
// A sample that's earlier than the newest one may be a repeat, may be late, or may be from a clock
// that has restarted. Silence doesn't tell these apart, but the samples themselves do: a repeat is
// already here, and a late one fills a hole. Any other is a stray. A few strays are a glitch, but
// a tenth of a second of them means that the clock has gone back.
import ./samples { Sample }
import ./timing { ms, Rate, Span, Time }
import ./track { Track }

// A late sample is a stray if the next one that's held is further ahead than this.
const widest_hole = 1_000 * ms

// A stream carries on where it left off, if it's missing no more than this.
const longest_hiccup = 100 * ms

pub type Stream {
  rate: Rate,
  limit: Size,
  pub readonly held: Track = Track(),
  pub readonly latest: Time? = none,  // The time of the sample that arrived last.

  // What has arrived since the newest sample did, leaving out repeats.
  late: Track = Track(),
  stray_count: Size = 0,

  // What was dropped when this session began, and when its clock last restarted. A datagram from
  // then can still be repeated.
  last_session: Track = Track(),
  last_clock: Track = Track(),
}

pub fn Stream.new(rate: Rate, limit: Size) -> Stream { Stream { rate, limit } }

// **Rule 5.** A new session starts with no samples, since the old ones could have the same times
// as those to come.
pub fn Stream.begin_session(edit self, rate: Rate) {
  last_session = replace(edit @held, Track())
  self = Stream { rate, limit: @limit, last_session }
}

pub fn Stream.add(edit self, datagram: [Sample]) {
  if @is_echo(datagram) { return }
  for sample in datagram { @add_sample(sample) }
}

// Whether the datagram only repeats samples that were dropped. One with the same time as the sample
// before it was never held, and the first may be such a twin too.
fn Stream.is_echo(self, datagram: [Sample]) -> Bool {
  if @is_starting_or_replaying() { return false }
  for index in 1..datagram.size {
    is_twin = datagram[index].time == datagram[index - 1].time
    if not is_twin and not @was_dropped(datagram[index]) { return false }
  }

  datagram.any(sample => @was_dropped(sample))
}

// A recording may be played again in a new session.
fn Stream.is_starting_or_replaying(self) -> Bool {
  @last_session.has(@held.last() else return true)
}

fn Stream.was_dropped(self, sample: Sample) -> Bool {
  @last_session.has(sample) or @last_clock.has(sample)
}

fn Stream.add_sample(edit self, sample: Sample) {
  // A fast tracker may give several samples in a row the same time.
  is_twin = @latest == sample.time
  @latest = sample.time
  if is_twin { return }

  if @held.first_from(sample.time) is none {
    @held.add(sample, @limit)
    @forget_late()
  } else if not @held.has(sample) and not @late.has(sample) {
    @add_late(sample)
  }
}

type Fit =
  | fills_hole
  | far_behind
  | clashes  // There's no gap at that time for it to fill.

fn Stream.fit(self, time: Time) -> Fit {
  next = @held.first_from(time)?.time else return :fills_hole
  if next == time { return :clashes }
  if @held.last_before(time) is some(previous) and next - previous.time <= timing.patience(@rate) {
    return :clashes
  }

  if next - time > widest_hole { :far_behind } else { :fills_hole }
}

fn Stream.add_late(edit self, sample: Sample) {
  fit = @fit(sample.time)
  @late.add(sample, @limit)
  if fit is not :clashes { @held.add(sample, @limit) }
  if fit is :fills_hole { return }

  if @stray_count + 1 < @rate / 10 {
    @stray_count += 1
    return
  }

  // **Rule 5.** What came before a restart may be another volunteer's. But if the stream has only
  // carried on where it left off, it's just the samples ahead of it that had wild times.
  if fit is :clashes or not @has_carried_on() {
    @last_clock = replace(edit @held, replace(edit @late, Track()))
  }

  @held.drop_after(sample.time)
  @forget_late()
}

fn Stream.has_carried_on(self) -> Bool {
  first = @late.first_from(0)?.time else return false
  @held.last_before(first) is some(previous) and first - previous.time <= longest_hiccup
}

fn Stream.forget_late(edit self) {
  @late = Track()
  @stray_count = 0
}
