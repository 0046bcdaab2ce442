// These tests make up a reading, pass it through a made-up tracker, and compare the analysis with
// what the reader really did.
import random
import ./layout { Line, Word }
import ./pages { middle_of, page, words_per_line }
import ./samples { Point, Sample }
import ./timing { ms, Rate, Span }

const line_count = 4
const word_count = line_count * words_per_line
const jump_time = 30 * ms

// A stopover is where a sweep fell short. The word there isn't being read.
data TrueLook { word: Int, at: Point, span: Span, is_stopover: Bool = false }

// The reader mostly moves on by a word. Sometimes they skip one, go back a few, or start the line
// again.
fn make_reading(edit rng: random.Rng) -> List<TrueLook> {
  var reading = List<TrueLook>(), word = 0, start = 0
  while word < word_count {
    middle = middle_of(word)
    at = Point { x: middle.x + rng.between(-25, 25), y: middle.y + rng.between(-5, 5) }
    end = start + rng.between(190, 350) * ms
    reading.push(TrueLook { word, at, span: Span { start, end } })
    start = end + jump_time
    word = match rng.below(30) {
      0..=4 => word + 2
      5..=7 if word >= 3 => word - rng.between(1, 3)
      8 if word % words_per_line > 0 => word - word % words_per_line
      else => word + 1
    }
  }

  reading
}

fn true_gaze(reading: [TrueLook], time: Int) -> Point {
  index = reading.partition_point(look => look.span.end <= time)
  to = reading[index]
  if time >= to.span.start { return to.at }
  from = reading[index - 1]
  elapsed = time - from.span.end
  Point {
    x: from.at.x + (to.at.x - from.at.x) * elapsed / jump_time,
    y: from.at.y + (to.at.y - from.at.y) * elapsed / jump_time,
  }
}

// The tracker adds noise, starts up to a third of a line off, drifts by up to 3 pixels a second and
// slants by up to a third of a line. Its samples in `losses` never arrive, and those in `blinks`
// have no eye.
fn track(
  edit rng: random.Rng,
  reading: [TrueLook],
  rate: Rate,
  losses: [Span] = [],
  blinks: [Span] = [],
  text: Layout = page(line_count),
) -> Analysis {
  trial = Span { start: 0, end: reading[reading.size - 1].span.end }
  (offset, speed, slant) = (rng.between(-20, 20), rng.between(-3, 3), rng.between(-20, 20))
  var samples = List<Sample>()
  for time in 0..trial.end by 1_000 * ms / rate {
    if losses.any(loss => loss.has(time)) { continue }
    Point { x, y } = true_gaze(reading, time)
    drift = offset + speed * time / (1_000 * ms) + slant * x / 1_000
    gaze = Point { x: x + rng.between(-5, 5), y: y + drift + rng.between(-5, 5) }
    samples.push(Sample { time, gaze: if blinks.any(it => it.has(time)) { none } else { gaze } })
  }

  analyze(text, Recording(trial, rate, samples), 15)
}

// A plain model of the measures, which walks through the reading once.
data TrueMeasure {
  was_skipped: Bool = false,
  first_pass: Int = 0,
  first_pass_looks: Int = 0,
  total: Int = 0,
  look_count: Int = 0,
  returns: Int = 0,
}

fn true_measures(reading: [TrueLook], count: Int = word_count) -> List<TrueMeasure> {
  var truths = List.filled(count, TrueMeasure {}), furthest = -1
  for visit in reading.chunks_by(look => (look.word, look.is_stopover)) {
    if visit[0].is_stopover { continue }
    (word, time) = (visit[0].word, visit.sum(look => look.span.duration()))
    truths[word].total += time
    truths[word].look_count += visit.size
    if word <= furthest {
      truths[word].returns += 1
      continue
    }

    for passed in furthest + 1..word { truths[passed].was_skipped = true }

    truths[word].first_pass = time
    truths[word].first_pass_looks = visit.size
    furthest = word
  }

  truths
}

test "despite noise and drift, the measures are those of the true reading" {
  var rng = random.new(each(0..40))
  rate: Rate = each(60, 250, 1_000)
  reading = make_reading(edit rng)
  analysis = track(edit rng, reading, rate, losses: [])
  expect analysis.quality == Quality { verdict: :usable, tracked_percent: 100 }
  expect analysis.looks.map(placed => placed.word) == reading.map(look => Size.of(look.word))

  // A look gains the parts of the jumps on each side that are within its radius. That's less than
  // a whole jump, even between the closest words, and on average under 10 ms and half a sample.
  gain = analysis.words.sum(it => it.total) - reading.sum(look => look.span.duration())
  expect 0 <= gain < (10 * ms + 500 * ms / rate) * reading.size
  for word, truth in true_measures(reading) {
    measure = analysis.words[word]
    expect (measure.status is :skipped) == truth.was_skipped
    expect measure.returns == truth.returns
    expect (measure.first_pass - truth.first_pass).abs() < jump_time
    expect (measure.total - truth.total).abs() <= jump_time * measure.look_count
  }
}

test "however long tracking is lost, no word that was first read then is called skipped" {
  var rng = random.new(each(0..150))
  reading = make_reading(edit rng)
  start = rng.below(reading[reading.size - 1].span.end)
  loss = Span { start, end: start + rng.between(4, 2_000) * ms }
  analysis = track(edit rng, reading, 250, losses: [loss])
  for word, truth in true_measures(reading) {
    if analysis.words[word].status is :skipped { expect truth.was_skipped }
  }
}

// ## Ordinary texts and ordinary readers

const letter = 14  // Its width in pixels.
const line_width = 900

// Words of 1 to 14 letters, in boxes of two heights, on four ragged lines.
fn make_text(edit rng: random.Rng) -> Layout {
  var words = List<Word>()
  for line in 0..line_count {
    var left = 100
    loop {
      right = left + letter * rng.between(1, if rng.below(3) == 0 { 14 } else { 6 })
      if right > 100 + line_width { break }
      bottom = 215 + pages.line_spacing * line
      words.push(Word { label: "w", left, top: bottom - 24 - 6 * rng.below(2), right, bottom })
      left = right + letter
    }
  }

  Layout(words) catch _ { panic("the words are in order") }
}

fn line_of(text: Layout, word: Int) -> Line {
  text.lines.first_where(line => word < line.end_word) else panic("every word is on a line")
}

// Adds a look somewhere on the word, unless that would take a jump of under three letters.
fn look_at(
  edit rng: random.Rng,
  edit reading: List<TrueLook>,
  text: Layout,
  word: Int,
  is_stopover: Bool = false,
) -> Bool {
  Word { left, right, bottom, .. } = text.words[word]
  at = Point { x: rng.between(left + 5, right - 5), y: bottom - 13 + rng.between(-5, 5) }
  if reading.last() is some(last) and (at.x - last.at.x).abs() < 3 * letter { return false }

  start = reading.last().map(last => last.span.end + jump_time) else 0
  duration = if is_stopover { rng.between(90, 140) } else { rng.between(190, 350) }
  reading.push(TrueLook { word, at, span: Span { start, end: start + duration * ms }, is_stopover })
  true
}

// The reader skips some words, looks at long ones more than once and sometimes goes back a few.
// Half of their sweeps fall short, by one or two words.
fn read_text(edit rng: random.Rng, text: Layout) -> List<TrueLook> {
  var reading = List<TrueLook>(), word = 0
  while word < text.words.size {
    line = line_of(text, word)
    if reading.last() is some(last) and last.word < line.first_word and rng.below(2) == 0 {
      short = word + rng.between(1, 2)
      is_on_the_way = text.words[short].right < last.at.x
      if is_on_the_way {
        _ = look_at(edit rng, edit reading, text, short, is_stopover: true)
      }
    }

    has_looked = look_at(edit rng, edit reading, text, word)
    if not has_looked and reading[reading.size - 1].is_stopover { _ = reading.pop() }
    word = match rng.below(30) {
      0..=4 => word + 2
      5..=7 if word >= 3 => word - rng.between(1, 3)
      8..=15 => word
      else => word + 1
    }
  }

  reading
}

// The radius and the noise come to half of the shortest jump, so a look can gain half of the jump
// after it. It can gain all of the one before, since its middle then trails the eye by half as far
// as that has gone. Its last sample stands for one more period.
fn slack(rate: Rate) -> Int { jump_time * 3 / 2 + 1_000 * ms / rate }

fn expect_true_measure(measure: Measure, truth: TrueMeasure, rate: Rate) {
  expect (measure.status is :skipped) == truth.was_skipped
  expect (measure.status is :fixated) == (truth.first_pass_looks > 0)
  expect (measure.first_pass - truth.first_pass).abs() <= slack(rate) * truth.first_pass_looks
}

fn expect_true_analysis(seed: Int, rate: Rate) {
  var rng = random.new(seed)
  text = make_text(edit rng)
  reading = read_text(edit rng, text)
  analysis = track(edit rng, reading, rate, text: text)
  expect analysis.quality == Quality { verdict: :usable, tracked_percent: 100 }
  expect analysis.looks.map(placed => placed.word)
    == reading.map(look => if look.is_stopover { none } else { Size.of(look.word) })

  gain = analysis.looks.sum(it => it.look.span.duration()) - reading.sum(it => it.span.duration())
  expect 0 <= gain < (20 * ms + 500 * ms / rate) * reading.size
  for word, truth in true_measures(reading, text.words.size) {
    measure = analysis.words[word]
    expect_true_measure(measure, truth, rate)
    expect measure.returns == truth.returns and measure.look_count == truth.look_count
    expect (measure.total - truth.total).abs() <= slack(rate) * truth.look_count
  }
}

test "words of any size, second looks and short sweeps are measured as they happened" (seed: Int) {
  expect_true_analysis(seed, each(250, 1_000))
}

// A look has so few samples here that, in about one reading in 30,000, noise takes part of one
// beyond the radius. So the seeds are fixed.
test "ordinary readings are measured as they happened at 60 samples a second" {
  expect_true_analysis(each(0..200), 60)
}

// Whether the reader leapt to this word or beyond at over ten words a second, during the blink, and
// came straight back. README.md says that this can't be told from staying put.
fn leapt_unseen(reading: [TrueLook], blink: Span, word: Int) -> Bool {
  index = reading.find_where(look => look.word >= word) else return false
  furthest = reading[..index].map(look => look.word).max() else -1
  reading[index].span.overlaps(blink.start, blink.end)
    and word > furthest + blink.duration() / (100 * ms)
    and reading.get(index + 1) is some(next)
    and next.word < word
}

// In about one reading in 200,000, a blink leaves so little of a look at a word's edge that it's
// placed on the next word. So the seeds are fixed.
test "a blink is listed, and a word that it spoils isn't called fixated or skipped" {
  var rng = random.new(each(0..500))
  text = make_text(edit rng)
  reading = read_text(edit rng, text)
  blinks = List.filled_by(reading[reading.size - 1].span.end / (3_000 * ms), i => {
    start = 3_000 * ms * i + 4 * ms * rng.between(100, 600)
    Span { start, end: start + 4 * ms * rng.between(25, 75) }
  })

  analysis = track(edit rng, reading, 250, blinks: blinks, text: text)
  expect analysis.gaps == blinks.map(span => Gap { span, kind: :blink })
  expect analysis.quality.verdict is :usable

  true_looks = reading.filter(look => not look.is_stopover)
  for word, truth in true_measures(reading, text.words.size) {
    measure = analysis.words[word]
    if blinks.any(blink => leapt_unseen(true_looks, blink, word)) { continue }
    if measure.status is :fixated | :skipped { expect_true_measure(measure, truth, 250) }
  }
}

test "a word that a few lost samples spoil isn't called fixated or skipped" {
  var rng = random.new(each(0..300))
  text = make_text(edit rng)
  reading = read_text(edit rng, text)
  losses = List.filled_by(reading[reading.size - 1].span.end / (1_000 * ms), i => {
    start = 1_000 * ms * i + 4 * ms * rng.between(10, 200)
    Span { start, end: start + 4 * ms * rng.between(1, 5) }
  })

  analysis = track(edit rng, reading, 250, losses, text: text)
  expect analysis.gaps == losses.map(span => Gap { span, kind: :lost })
  for word, truth in true_measures(reading, text.words.size) {
    measure = analysis.words[word]
    if measure.status is :fixated | :skipped { expect_true_measure(measure, truth, 250) }
  }
}

// ## Flickers

// A plain model of when a word that has no first pass was being passed. It's none if it never was.
fn passing_of(looks: [Placed], word: Int) -> (Int, Int)? {
  var left = 0, began_on: Size? = none
  for index, placed in looks {
    own = placed.word else continue
    if index == 0 and own > word { began_on = own }
    if own == began_on { continue }
    if own > word or began_on is not none { return (left, placed.look.span.start) }
    left = placed.look.span.end
  }

  if began_on is none { none } else { (0, Int.max_value()) }
}

// The flickers are inside the looks, and the jumps take no time, so the looks keep their times and
// places. The trial may begin beyond the first word, and end before the last.
test "with flickers in its looks, a reading has the same words, save those being passed" {
  var rng = random.new(each(0..300))
  text = make_text(edit rng)
  all = read_text(edit rng, text)
  reading = all[rng.below(3)..all.size - rng.below(10)]
  flickers = reading.filter(_ => rng.below(2) == 0).map(look => {
    start = look.span.start + rng.between(10, 70) * ms
    Span { start, end: start + rng.between(1, 10) * ms }
  })

  trial = Span { start: reading[0].span.start, end: reading[reading.size - 1].span.end }
  var samples = List<Sample>()
  for time in trial.start..trial.end by ms {
    index = reading.partition_point(look => look.span.end <= time)
    samples.push(Sample { time, gaze: reading[index].at })
  }

  whole = analyze(text, Recording(trial, 1_000, samples), 15)
  samples.retain(sample => not flickers.any(flicker => flicker.has(sample.time)))
  flickering = analyze(text, Recording(trial, 1_000, samples), 15)
  expect flickering.gaps.map(gap => gap.span) == flickers
  expect flickering.looks.map(it => (it.look.span, it.line, it.word))
    == whole.looks.map(it => (it.look.span, it.line, it.word))

  for word, measure in whole.words {
    found = flickering.words[word]
    expect Measure { ..found, status: measure.status } == measure
    if measure.status is :fixated {
      expect found.status is :fixated | :doubtful
    } else {
      was_passed_unseen = passing_of(whole.looks, word) is some((from, to))
        and flickers.any(flicker => flicker.start < to and from < flicker.end)
      expect found.status == if was_passed_unseen { :unknown } else { measure.status }
    }
  }
}

// Trackers often give a bad position just as they lose the eye, or find it again. The flickers are
// anywhere but the trial's first and last 20 ms, and may be close together.
test "a flicker gives the same looks and words whether its samples were missing or had no eye" (
  seed: Int,
) {
  var rng = random.new(seed)
  rate: Rate = each(250, 500, 1_000)
  text = make_text(edit rng)
  reading = read_text(edit rng, text)
  trial = Span { start: 0, end: reading[reading.size - 1].span.end }
  period = timing.period(rate)
  var samples = List.filled_by(trial.end / period, i => {
    Sample { time: i * period, gaze: true_gaze(reading, i * period) }
  })

  margin = 20 * ms / period
  var start = margin
  while start < samples.size - 2 * margin {
    end = start + rng.between(1, 10 * ms / period)
    for index in start..end { samples[index].gaze = none }
    for index in [start - 1, end] {
      if rng.below(2) == 0 and edit samples[index].gaze is some(point) {
        point.y += rng.between(-60, 60)
      }
    }

    start = end + rng.between(1, 200 * ms / period)
  }

  eyeless = analyze(text, Recording(trial, rate, samples), 15)
  samples.retain(sample => sample.gaze is not none)
  expect eyeless == analyze(text, Recording(trial, rate, samples), 15)
}

test "with 1% of samples dropped, a word that's called fixated or skipped really was" {
  var rng = random.new(each(0..100))
  text = make_text(edit rng)
  reading = read_text(edit rng, text)
  losses = List
    .filled_by(reading[reading.size - 1].span.end / (2 * ms), i => {
      Span { start: 2 * ms * i, end: 2 * ms * (i + 1) }
    })
    .filter(_ => rng.below(100) == 0)

  analysis = track(edit rng, reading, 500, losses, text: text)
  for word, truth in true_measures(reading, text.words.size) {
    measure = analysis.words[word]
    if measure.status is :fixated | :skipped { expect_true_measure(measure, truth, 500) }
  }
}

// ## The start of a trial

// Puts a look at each of the places before the reading. The reader isn't reading there.
fn after_waiting(edit rng: random.Rng, places: [Point], reading: [TrueLook]) -> List<TrueLook> {
  var all = List<TrueLook>(), start = 0
  for at in places {
    end = start + rng.between(190, 350) * ms
    all.push(TrueLook { word: 0, at, span: Span { start, end }, is_stopover: true })
    start = end + jump_time
  }

  all + reading.map(look => {
    TrueLook { ..look, span: Span { start: start + look.span.start, end: start + look.span.end } }
  })
}

const corner = Point { x: 1_800, y: 900 }

test "whatever the eye does before it goes to the first word, no word is wrongly skipped" {
  var rng = random.new(each(0..200))
  cross = middle_of(rng.between(1, word_count - 1))
  places: List<Point> = each([cross], [cross, corner], [cross, corner, cross])
  reading = after_waiting(edit rng, places, make_reading(edit rng))
  start = rng.between(0, 500) * ms
  blinks: List<Span> = each([], [Span { start, end: start + rng.between(4, 1_500) * ms }])
  analysis = track(edit rng, reading, 250, blinks: blinks)
  for word, truth in true_measures(reading) {
    measure = analysis.words[word]
    if blinks.is_empty() { expect_true_measure(measure, truth, 250) }
    if measure.status is :skipped { expect truth.was_skipped }
  }
}

test "a trial is lost exactly if its first second mostly was, unless it has one line" (seed: Int) {
  var rng = random.new(seed)
  (lines, start) = (each(1, 2, line_count), rng.below(100_000) * ms)
  trial = Span { start, end: start + 8_000 * ms }

  // In each 20 ms of the first two seconds, the eye is seen, or it's shut, or nothing arrives.
  var samples = List<Sample>(), early_loss = 0
  for time in 0..8_000 by 20 {
    is_seen = time >= 2_000 or rng.below(2) == 0
    if not is_seen and time < 1_000 { early_loss += 20 }
    if is_seen or rng.below(2) == 0 {
      gaze = if is_seen { some(middle_of(0)) } else { none }
      samples.push(Sample { time: start + time * ms, gaze })
    }
  }

  // The first sample stands for the time before it too, if it's only a period into the trial.
  if samples[0].time == start + 20 * ms and samples[0].gaze is not none { early_loss -= 20 }

  analysis = analyze(page(lines), Recording(trial, 50, samples), 15)
  expect analysis.quality.verdict == if lines > 1 and early_loss > 500 { :lost } else { :usable }
}
