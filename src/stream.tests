import random
import ./samples { Point }
import ./timing { ms }

// Each volunteer stares at a place of their own, which shows whose a sample is.
const ann = 100
const bo = 200

// Returns the samples from one time up to another, in milliseconds. If several share each time,
// each is a pixel to the right of the one before.
fn stare(from: Int, to: Int, x: Int, rate: Rate = 250, per_time: Int = 1) -> List<Sample> {
  period = timing.period(rate)
  List.filled_by((to - from) * ms / period * per_time, i => {
    Sample { time: from * ms + i / per_time * period, gaze: Point { x: x + i % per_time, y: 0 } }
  })
}

fn shifted(samples: [Sample], microseconds: Int) -> List<Sample> {
  samples.map(sample => Sample { ..sample, time: sample.time + microseconds })
}

fn in_datagrams(samples: [Sample], size: Int) -> List<List<Sample>> {
  samples.chunks(size).map(chunk => copy chunk)
}

fn Stream.add_each(edit self, datagrams: [List<Sample>]) {
  for datagram in datagrams { @add(datagram) }
}

fn held_after(datagrams: [List<Sample>], rate: Rate = 250, limit: Size = 20_000) -> List<Sample> {
  var stream = Stream(rate, limit, is_named: false)
  stream.add_each(datagrams)
  stream.timeline().held.list()
}

// ## Sessions that aren't named

test "a restarted clock drops the old samples, wherever and in whatever phase it comes back" {
  fresh = stare(each(0, 3_000, 4_500, 5_000, 5_001, 5_002, 5_500, 5_890), 7_000, bo)
  expect held_after([stare(5_000, 6_000, ann), fresh]) == fresh
}

test "a restart is noticed after a tenth of a second, but fewer suspects are a glitch" {
  (before, start) = (stare(5_000, 6_000, ann), each(0, 5_500))
  expect held_after([before, stare(start, start + 100, bo)]) == stare(start, start + 100, bo)
  expect held_after([before, stare(start, start + 96, bo)]).last_items(before.size) == before
}

test "suspects that come far apart don't add up to a restart" {
  arrivals =
    List.filled_by(50, i => stare(100 * i, 100 * i + 100, ann) + stare(4 * i, 4 * i + 4, bo))
  expect held_after(arrivals) == stare(0, 5_000, ann)
}

test "a restart drops the old samples that are earlier than the new ones too" {
  fresh = stare(each(2_500, 5_500), 7_000, bo)
  expect held_after([stare(1_000, 2_000, ann), stare(5_000, 9_000, ann), fresh]) == fresh
}

test "the old clock's last datagram isn't taken for the new clock's first" {
  before = [stare(5_000, 5_800, ann), stare(5_900, 6_000, ann), stare(5_800, 5_900, ann)]
  expect held_after([before.join([]), stare(0, 500, bo)]) == stare(0, 500, bo)
}

test "a repeat of any size changes nothing" {
  all = stare(0, 5_000, ann)
  expect held_after([all, stare(0, each(4, 100, 5_000), ann)]) == all
}

test "a datagram that fills a hole of up to a second finds its place, however late it is" {
  start = each(0, 1_000, 50_000)
  late = stare(start, start + 1_000, ann)
  expect held_after([stare(0, start, ann), stare(start + 1_000, 60_000, ann), late])
    == stare(0, 60_000, ann)
  expect held_after([stare(0, 5_000, ann).reversed()]) == stare(0, 5_000, ann)
}

test "a pause drops nothing" {
  arrivals = [stare(0, 1_000, ann), stare(3_600_000, 3_601_000, ann)]
  expect held_after(arrivals) == arrivals.join([])
}

test "samples with wild times don't push out the others, even from a full buffer" {
  arrivals = [
    stare(0, 1_000, ann),
    stare(900_000, each(900_004, 900_400), bo),
    stare(1_000, 3_000, ann),
  ]
  expect held_after(arrivals) == stare(0, 3_000, ann)
  expect held_after(arrivals, limit: 250) == stare(2_000, 3_000, ann)
}

fn with_twins(samples: [Sample]) -> List<Sample> {
  samples.flat_map(it => [it, Sample { time: it.time, gaze: none }])
}

test "of two samples with the same time the first counts, even when both are repeated" {
  twins = with_twins(stare(0, 1_000, ann))
  expect held_after([twins, twins]) == stare(0, 1_000, ann)
  expect held_after([stare(0, 1_000, ann), stare(500, 504, bo)]) == stare(0, 1_000, ann)
}

test "a datagram from before a restart is ignored if it's repeated, even just when it's due" {
  (now, echo) =
    (each(200, 4_600, 5_000, 5_500, 7_000), stare(5_000, each(5_020, 5_100, 6_000), ann))
  expect held_after([stare(5_000, 6_000, ann), stare(0, now, bo), echo, stare(now, 7_000, bo)])
    == stare(0, 7_000, bo)
}

test "a repeat from before a restart is ignored even if its samples share their times" {
  twins = with_twins(stare(5_000, 6_000, ann))
  expect held_after([twins, stare(0, 7_000, bo), copy twins[each(0, 1)..]]) == stare(0, 7_000, bo)
}

fn held_in_next_session(last_session: [Sample], datagrams: [List<Sample>]) -> List<Sample> {
  var stream = Stream(250, 10_000, is_named: false)
  stream.add(last_session)
  stream.begin_session(250, is_named: false)
  stream.add_each(datagrams)
  stream.timeline().held.list()
}

test "a repeat from the last session is ignored, whether or not the clock has restarted since" {
  (tail, start) = each((List<Sample>(), 6_000), (stare(5_000, 6_000, ann), 0))
  fresh = stare(start, 7_000, bo)
  expect held_in_next_session(stare(0, 5_000, ann), [tail, fresh, stare(1_000, 2_000, ann)])
    == fresh
}

test "a repeat from either of the last session's clocks is ignored, even after another restart" {
  (old_clock, tail) = (stare(0, 5_000, ann), stare(0, 1_000, ann + 1))
  fresh = stare(0, 7_000, bo)
  echo = each(stare(1_000, 2_000, ann), stare(0, 1_000, ann + 1))
  expect held_in_next_session(old_clock + tail, [stare(1_000, 3_000, ann + 1), fresh, echo])
    == fresh
}

test "a sample that matches an old one by chance is kept" {
  fresh = [stare(0, 5_200, bo), stare(5_200, 5_400, ann) + stare(5_400, 7_000, bo)]
  expect held_after([stare(5_000, 6_000, ann), fresh[0], fresh[1]]) == fresh.join([])
}

test "a sample that matches the last session's by chance is kept, even in a datagram by itself" {
  fresh = [stare(0, 1_000, ann + 1), stare(1_000, 1_004, ann), stare(1_004, 2_000, ann + 1)]
  expect held_in_next_session(stare(0, 5_000, ann), fresh) == fresh.join([])
}

test "a recording that's played again in the next session is taken for repeats" {
  recorded = [stare(0, 1_000, ann), stare(2_000, 3_000, ann)]
  after_restart: List<Sample> = each([], stare(0, 500, bo))
  expect held_in_next_session(recorded.join([]) + after_restart, recorded).is_empty()
}

// ## A network that loses, repeats and reorders

// Cuts the samples into datagrams of up to 100 ms, loses a tenth of those, and has some of the rest
// overtaken by the next.
fn deliver(edit rng: random.Rng, samples: [Sample], rate: Rate) -> List<List<Sample>> {
  var datagrams = List<List<Sample>>()
  for datagram in in_datagrams(samples, rng.between(1, rate / 10)) {
    if rng.below(10) == 0 { continue }
    is_early = not datagrams.is_empty() and rng.below(5) == 0
    datagrams.insert(datagrams.size - if is_early { 1 } else { 0 }, copy datagram)
  }

  datagrams
}

// Repeats some of the datagrams, any time later.
fn add_repeats(edit rng: random.Rng, edit datagrams: List<List<Sample>>) {
  for _ in 0..10 {
    index = rng.below(datagrams.size)
    datagrams.insert(rng.between(index + 1, datagrams.size), copy datagrams[index])
  }
}

test "on one clock, every sample that arrives is held" (seed: Int) {
  var rng = random.new(seed)
  rate: Rate = each(30, 250, 1_000)
  var datagrams = deliver(edit rng, stare(0, 4_000, ann, rate), rate)
  arrived = datagrams.join([]).sorted_by(it => it.time)
  add_repeats(edit rng, edit datagrams)
  expect held_after(datagrams, rate) == arrived
}

test "after a restart, only the new volunteer's samples are held" (seed: Int) {
  var rng = random.new(seed)
  rate: Rate = each(30, 250, 1_000)
  start = rng.between(0, 3_000 * ms)
  tail = shifted(stare(0, rng.between(1_000, 2_000), ann, rate), start)
  restart = rng.between(0, tail[tail.size - 1].time - 900 * ms)
  before = deliver(edit rng, tail, rate)
  after = deliver(edit rng, shifted(stare(0, 6_000, bo, rate), restart), rate)
  var datagrams = before + after
  add_repeats(edit rng, edit datagrams)
  held = held_after(datagrams, rate)
  expect held.all(sample => sample.gaze?.x == bo)

  // A datagram that overtook the one which showed the restart is dropped with the old ones.
  var earliest_to_come = Int.max_value()
  for datagram in after.reversed() {
    if datagram[0].time > earliest_to_come { continue }
    earliest_to_come = datagram[0].time
    index = held.partition_point(sample => sample.time < earliest_to_come)
    expect held[index..].first_items(datagram.size) == datagram
  }
}

test "the next session holds none of the last one's datagrams, whenever they're repeated" (
  seed: Int,
) {
  var rng = random.new(seed)
  rate: Rate = each(30, 250, 1_000)
  before = deliver(edit rng, stare(0, 3_000, ann, rate), rate)
  start = rng.between(0, 4_000)
  var after = deliver(edit rng, stare(start, start + 2_000, bo, rate), rate)
  arrived = after.join([]).sorted_by(it => it.time)
  for _ in 0..10 {
    index = if rng.below(3) == 0 { 0 } else { rng.between(0, after.size) }
    after.insert(index, copy before[rng.below(before.size)])
  }

  var stream = Stream(rate, 20_000, is_named: false)
  stream.add_each(before)

  // A session that was opened by mistake may come between, and get nothing but a repeat.
  if each(false, true) {
    stream.begin_session(rate, is_named: false)
    stream.add(before[0])
  }

  stream.begin_session(rate, is_named: false)
  stream.add_each(after)
  expect stream.timeline().held.list() == arrived
}

// The volunteer looks at a fixation cross for four seconds, and often blinks.
fn watch_cross(edit rng: random.Rng) -> List<Sample> {
  var samples = List<Sample>()
  for stretch in stare(0, 4_000, 0).chunks(25) {
    is_blink = not samples.is_empty() and rng.below(3) == 0
    for sample in stretch {
      gaze = Point { x: 500 + rng.between(-2, 2), y: 300 + rng.between(-2, 2) }
      samples.push(Sample { time: sample.time, gaze: if is_blink { none } else { gaze } })
    }
  }

  samples
}

test "a volunteer loses only their first samples to what the last one did at the same times" (
  seed: Int,
) {
  var rng = random.new(seed)
  (earlier, fresh) = (watch_cross(edit rng), watch_cross(edit rng))
  size = each(1, 2, 10)
  datagrams = in_datagrams(fresh, size)

  // A datagram's first sample only tells it from a repeat if it's alone.
  lost_count = datagrams.find_where(
    it => not it.last_items(max(size - 1, 1)).all(s => earlier.has(s))
  ) else panic("the two differ")
  expect held_in_next_session(earlier, datagrams) == fresh[lost_count * size..]
}

// ## Named sessions

fn held_if_named(datagrams: [List<Sample>], rate: Rate = 250) -> List<Sample> {
  var stream = Stream(rate, 20_000, is_named: true)
  stream.add_each(datagrams)
  stream.timeline().held.list()
}

// Cuts the samples into datagrams of up to a second and a half, and loses a fifth of those. The
// rest come in any order.
fn scatter(edit rng: random.Rng, samples: [Sample], rate: Rate) -> List<List<Sample>> {
  datagrams = in_datagrams(samples, rng.between(3, rate * 3 / 2))
  var arrivals = datagrams.filter(_ => rng.below(5) != 0)
  rng.shuffle(edit arrivals)
  arrivals
}

test "a named session holds every sample that arrives, in any order, whatever the last held" (
  seed: Int,
) {
  var rng = random.new(seed)
  rate: Rate = each(30, 250, 1_000)
  samples = stare(0, 6_000, ann, rate)
  var datagrams = scatter(edit rng, samples, rate)
  arrived = datagrams.join([]).sorted_by(it => it.time)
  if not datagrams.is_empty() { add_repeats(edit rng, edit datagrams) }

  var stream = Stream(rate, 20_000, is_named: each(false, true))
  stream.add(samples)
  stream.begin_session(rate, is_named: true)
  stream.add_each(datagrams)
  expect stream.timeline().held.list() == arrived
}

test "a named session holds every sample that arrives, even if they're taken unevenly" (seed: Int) {
  var rng = random.new(seed)
  rate: Rate = each(30, 250)
  var samples = List<Sample>(), time = 0
  for _ in 0..6 * rate {
    samples.push(Sample { time, gaze: none })
    time += rng.between(timing.period(rate) / 2, timing.patience(rate))
  }

  datagrams = scatter(edit rng, samples, rate)
  expect held_if_named(datagrams, rate) == datagrams.join([]).sorted_by(it => it.time)
}

test "samples that are far behind show no restart in a named session, and nor do they push any out" {
  arrivals = [
    stare(5_000, 6_000, ann),
    stare(900_000, 900_400, ann),
    stare(0, 1_000, bo).reversed(),
  ]
  expect held_if_named(arrivals) == arrivals.join([]).sorted_by(it => it.time)
}

test "a tenth of a second of clashes shows a named session's restart, anywhere and in any phase" {
  before = stare(5_000, 6_000, ann)
  fresh = stare(each(0, 4_500, 5_000, 5_001, 5_500), 7_000, bo)
  expect held_if_named(each([before, fresh], [before + fresh])) == fresh
  expect held_if_named([before, stare(5_500, 5_600, bo)]) == stare(5_500, 5_600, bo)
  expect held_if_named([before, stare(5_500, 5_596, bo)]) == before
}

test "a repeat from before a named session's restart isn't taken for another restart" {
  (before, fresh) = (stare(0, 1_000, ann), stare(0, 2_000, bo))
  expect held_if_named([before, fresh, before]) == fresh
}

test "a named session's restart drops the old clock's late samples too" {
  (overtaker, late) = (stare(2_000, 3_000, ann), stare(0, 2_000, ann))
  fresh = stare(0, 4_000, bo)
  expect held_if_named([overtaker, late, fresh]) == fresh
}

test "a named session's restart drops the old clock's samples, in whatever order they came" (
  seed: Int,
) {
  var rng = random.new(seed)
  rate: Rate = each(30, 250, 1_000)
  var before = scatter(edit rng, stare(0, 3_000, ann, rate), rate)
  before.insert(rng.between(0, before.size), stare(4_000, 4_500, ann, rate))
  fresh = stare(0, 5_000, bo, rate)
  after = in_datagrams(fresh, rng.between(1, rate))
  expect held_if_named(before + after, rate) == fresh
}

// ## Samples that share a time

// A 2,000 Hz tracker that stamps whole milliseconds.
fn pairs(from: Int, to: Int, x: Int) -> List<Sample> { stare(from, to, x, 1_000, per_time: 2) }

// Delays some of the datagrams, so that no sample is over 250 ms behind any that overtakes it.
fn delay(edit rng: random.Rng, datagrams: [List<Sample>]) -> List<List<Sample>> {
  // Late ones may come one by one, or all together when a link recovers.
  (share, recovery) = (rng.between(1, 4), if rng.below(2) == 0 { 1 } else { 240 * ms })
  arrivals = datagrams.map(datagram => {
    (first, last) = (datagram[0].time, datagram[datagram.size - 1].time)
    latest = first + 250 * ms
    late = if recovery == 1 { rng.between(last, latest) } else { latest - latest % recovery }
    (if rng.below(5) < share { late } else { last }, copy datagram)
  })

  arrivals.sorted_by(((time, _)) => time).map(((_, datagram)) => copy datagram)
}

// A plain model of what's held: the first sample to arrive for each time.
fn first_for_each_time(datagrams: [List<Sample>]) -> List<Sample> {
  datagrams.join([]).sorted_by(it => it.time).chunks_by(it => it.time).map(same => same[0])
}

test "no repeat, and nothing up to 250 ms late, costs a named session a sample" (seed: Int) {
  var rng = random.new(seed)
  samples = stare(1_000, 4_000, ann, 1_000, per_time: rng.between(2, 4))
  var datagrams = delay(edit rng, in_datagrams(samples, each(1, 3, 5)))

  // A wild time may be early, a little ahead or far ahead.
  for _ in 0..each(0, 1, 3) {
    time = [rng.below(1_000), rng.between(4_101, 5_000), rng.between(5_000, 900_000)][rng.below(3)]
    datagrams.insert(rng.below(datagrams.size), pairs(time, time + 1, bo))
  }

  for _ in 0..3 {
    end = rng.below(datagrams.size)
    var repeats = copy datagrams[rng.between(0, end)..end]
    if rng.below(2) == 0 { rng.shuffle(edit repeats) }
    index = rng.between(end, datagrams.size)
    datagrams = copy datagrams[..index] + repeats + copy datagrams[index..]
  }

  expect held_if_named(datagrams, 1_000) == first_for_each_time(datagrams)
}

test "samples a full 250 ms late cost a named session nothing, even after suspects or wild times" {
  (firsts, seconds) = (stare(0, 4_001, ann, 1_000), stare(3_750, 4_001, ann + 1, 1_000))
  odd_ones: List<Sample> = each(
    [],
    stare(1_000, 1_099, bo, 1_000),
    stare(4_101, 4_102, bo, 1_000),
    stare(4_118, 4_119, bo, 1_000) + stare(4_213, 4_214, bo, 1_000),
    stare(9_000, 9_099, bo, 1_000),
    List.filled_by(300, i => Sample { time: (9_000 + 20 * i) * ms, gaze: none }),
  )
  datagrams = in_datagrams(firsts + odd_ones + seconds, each(1, 5_000))
  expect held_if_named(datagrams, 1_000) == first_for_each_time(datagrams)
}

test "a named session notices a clock that goes back over 250 ms, even after a wild time" {
  wild: List<Sample> = each([], pairs(99_999, 100_000, ann))
  fresh = pairs(4_000 - each(251, 300, 350, 1_000, 4_000), 5_000, bo)
  datagrams = in_datagrams(pairs(0, 4_001, ann) + wild + fresh, each(1, 5))
  expect held_if_named(datagrams, 1_000) == first_for_each_time([fresh])
}

test "repeats from any earlier clock aren't taken for a restart" {
  clocks = [ann, ann + 10, bo].map(x => in_datagrams(pairs(0, 2_000, x), 1))
  size = each(1, 5)
  repeats = in_datagrams(clocks[each(0..3)].join([]), size)
  arrivals = clocks[0] + clocks[1] + copy clocks[2][..2_000] + copy repeats[..repeats.size / 2]
  ending = each(repeats.reversed(), copy repeats)
  expect held_if_named(arrivals + copy clocks[2][2_000..] + ending, 1_000)
    == first_for_each_time(clocks[2])
}

test "the late datagram that shows a restart doesn't cost those that overtook it" {
  fresh = [(0, 60), (280, 310), (60, 280), (310, 2_000)].map(((a, b)) => pairs(a, b, bo))
  expect held_if_named([pairs(0, 1_000, ann)] + fresh, 1_000) == first_for_each_time(fresh)
}
