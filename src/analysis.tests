// These tests make up a reading, pass it through a made-up tracker, and compare the analysis with
// what the reader really did.
import random
import ./pages { middle_of, page, words_per_line }
import ./samples { Point, Sample }
import ./timing { ms, Rate, Span }

const line_count = 4
const word_count = line_count * words_per_line
const jump_time = 30 * ms

data TrueLook { word: Int, at: Point, span: Span }

// The reader mostly moves on by a word. Sometimes they skip one, go back a few, or start the line
// again.
fn make_reading(edit rng: random.Rng) -> List<TrueLook> {
  var reading = List<TrueLook>(), word = 0, start = 0
  while word < word_count {
    middle = middle_of(word)
    at = Point { x: middle.x + rng.between(-25, 25), y: middle.y + rng.between(-5, 5) }
    end = start + rng.between(190, 350) * ms
    reading.push(TrueLook { word, at, span: Span { start, end } })
    start = end + jump_time
    word = match rng.below(30) {
      0..=4 => word + 2
      5..=7 if word >= 3 => word - rng.between(1, 3)
      8 if word % words_per_line > 0 => word - word % words_per_line
      else => word + 1
    }
  }

  reading
}

fn true_gaze(reading: [TrueLook], time: Int) -> Point {
  index = reading.partition_point(look => look.span.end <= time)
  to = reading[index]
  if time >= to.span.start { return to.at }
  from = reading[index - 1]
  elapsed = time - from.span.end
  Point {
    x: from.at.x + (to.at.x - from.at.x) * elapsed / jump_time,
    y: from.at.y + (to.at.y - from.at.y) * elapsed / jump_time,
  }
}

// The tracker adds noise, starts up to a third of a line off, drifts by up to 3 pixels a second and
// slants by up to a third of a line. Its samples in `losses` never arrive.
fn track(edit rng: random.Rng, reading: [TrueLook], rate: Rate, losses: [Span]) -> Analysis {
  trial = Span { start: 0, end: reading[reading.size - 1].span.end }
  (offset, speed, slant) = (rng.between(-20, 20), rng.between(-3, 3), rng.between(-20, 20))
  var samples = List<Sample>()
  for time in 0..trial.end by 1_000 * ms / rate {
    if losses.any(loss => loss.has(time)) { continue }
    Point { x, y } = true_gaze(reading, time)
    drift = offset + speed * time / (1_000 * ms) + slant * x / 1_000
    gaze = Point { x: x + rng.between(-5, 5), y: y + drift + rng.between(-5, 5) }
    samples.push(Sample { time, gaze })
  }

  analyze(page(line_count), Recording(trial, rate, samples), 15)
}

// A plain model of the measures, which walks through the reading once. No word is looked at twice
// in a row, so a first pass is one look.
data TrueMeasure {
  was_skipped: Bool = false,
  first_pass: Int = 0,
  total: Int = 0,
  returns: Int = 0,
}

fn true_measures(reading: [TrueLook]) -> List<TrueMeasure> {
  var truths = List.filled(word_count, TrueMeasure {}), furthest = -1
  for look in reading {
    truths[look.word].total += look.span.duration()
    if look.word <= furthest {
      truths[look.word].returns += 1
      continue
    }

    for passed in furthest + 1..look.word { truths[passed].was_skipped = true }

    truths[look.word].first_pass = look.span.duration()
    furthest = look.word
  }

  truths
}

test "despite noise and drift, the measures are those of the true reading" {
  var rng = random.new(each(0..40))
  rate: Rate = each(60, 250, 1_000)
  reading = make_reading(edit rng)
  analysis = track(edit rng, reading, rate, losses: [])
  expect analysis.quality == Quality { verdict: :usable, tracked_percent: 100 }
  expect analysis.looks.map(placed => placed.word) == reading.map(look => Size.of(look.word))

  // A look gains the parts of the jumps on each side that are within its radius. That's less than
  // a whole jump, even between the closest words, and on average under 10 ms and half a sample.
  gain = analysis.words.sum(it => it.total) - reading.sum(look => look.span.duration())
  expect 0 <= gain < (10 * ms + 500 * ms / rate) * reading.size
  for word, truth in true_measures(reading) {
    measure = analysis.words[word]
    expect (measure.status is :skipped) == truth.was_skipped
    expect measure.returns == truth.returns
    expect (measure.first_pass - truth.first_pass).abs() < jump_time
    expect (measure.total - truth.total).abs() <= jump_time * measure.look_count
  }
}

test "however long tracking is lost, no word that was first read then is called skipped" {
  var rng = random.new(each(0..150))
  reading = make_reading(edit rng)
  start = rng.below(reading[reading.size - 1].span.end)
  loss = Span { start, end: start + rng.between(4, 2_000) * ms }
  analysis = track(edit rng, reading, 250, losses: [loss])
  for word, truth in true_measures(reading) {
    if analysis.words[word].status is :skipped { expect truth.was_skipped }
  }
}
