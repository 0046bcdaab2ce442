import random
import ./quality { Quality }
import ./readings { look_on, looks_on, lost, span_of }
import ./recording { Gap }
import ./timing { ms }

// The text has three lines of three words.
const word_count = 9

data Reading { trial: Span, analysis: Analysis }

fn on_its_line(placed: Placed) -> Placed {
  Placed { ..placed, line: placed.word.map(it => it / 3) }
}

fn reading_from(trial: Span, looks: [Placed], gaps: [Gap]) -> Reading {
  unseen = doubts.find(trial, looks, gaps)
  words = List.filled_by(word_count, word => measures.measure(looks, unseen, trial, word))
  quality = Quality { verdict: :usable, tracked_percent: 100 }
  Reading { trial, analysis: Analysis { looks, gaps, words, quality } }
}

// Look i is at `words[i]`, from 250 * i ms for 200 ms.
fn reading_of(words: [Size?], gaps: [Gap] = []) -> Reading {
  reading_from(span_of(0, 250 * words.size), looks_on(words).map(on_its_line), gaps)
}

fn Reading.measure(self, first: Size, last: Size) -> RegionMeasure {
  measure_all(@analysis, @trial, [Region { name: "r", first, last }])[0]
}

test "go-past time includes going back, but not looks with no word" {
  expect reading_of([0, 3, 4, none, 1, 3, 6, 4]).measure(3, 5) == RegionMeasure {
    status: :fixated,
    first_pass: FirstPass { time: 400 * ms, go_past: 800 * ms, path: :clear, has_regressed: true },
    total: 800 * ms,
    returns: 2,
  }
}

test "one look with no word doesn't end a visit, if the eye is changing lines" {
  expect reading_of([2, none, 3, 5, 3, none, 2]).measure(1, 4) == RegionMeasure {
    status: :fixated,
    first_pass: FirstPass { time: 400 * ms, go_past: 400 * ms, path: :clear, has_regressed: false },
    total: 800 * ms,
    returns: 1,
  }

  words: List<Size?> = each([2, none, none, 3], [2, none, 1], [2, 0, 3])
  measure = reading_of(words).measure(1, 4)
  expect measure.first_pass?.time == 200 * ms and measure.returns == 1
}

test "a path is doubtful if a gap of over 40 ms is before the first look beyond the region" {
  (loss, path) = each(
    (lost(700, 741), Clarity.doubtful),
    (lost(700, 740), Clarity.clear),
    (lost(959, 1_000), Clarity.doubtful),
    (lost(1_200, 1_250), Clarity.clear),
  )
  measure = reading_of([0, 3, 1, 2, 6, 7], [loss]).measure(3, 4)
  expect measure.status is :fixated and measure.first_pass?.path == path
}

test "a region that may have been entered unseen is unknown, though its last word was skipped" {
  reading = reading_of([0, 1, 0, 2, 8], [lost(350, 550)])
  expect reading.analysis.words[5].status is :skipped
  expect reading.measure(3, 5).status is :unknown
  expect reading.measure(4, 5).status is :skipped
}

test "a single word keeps the status that an earlier version saved" {
  var reading = reading_of([0, 1, 2])
  reading.analysis.words[1].status = :doubtful
  measure = reading.measure(1, 1)
  expect measure.status is :doubtful and measure.first_pass?.path == :doubtful
}

test "a region keeps the unknown that an earlier version saved for a flicker" {
  var reading = reading_of([1, 0, 4], [lost(300, 304)])
  expect reading.measure(2, 3).status is :skipped
  reading.analysis.words[2].status = :unknown
  expect reading.measure(2, each(2, 3)).status is :unknown
}

// ## A plain model

// The lengths of the looks, jumps and gaps are on both sides of each threshold.
fn random_reading(edit rng: random.Rng) -> Reading {
  var looks = List<Placed>(), losses = List<Gap>(), now = 0, word = 0
  count = rng.below(12)
  for index in 0..=count {
    pause = [0, 0, 0, 20, 20, 40, 41, 120, 121, 300][rng.below(10)]
    if pause > 0 and rng.below(3) == 0 { losses.push(lost(now, now + pause)) }
    now += pause
    if index == count { break }

    word = (word + rng.between(-2, 3)).clamp(0, word_count - 1)
    duration = [60, 180, 181, 250][rng.below(4)]
    var placed = on_its_line(look_on(word, span_of(now, now + duration)))
    if rng.below(4) == 0 { placed.word = none }
    if placed.word is none and rng.below(2) == 0 { placed.line = none }
    looks.push(placed)
    now += duration
  }

  reading_from(span_of(0, max(now, 1)), looks, losses)
}

// Rewrites the reading as if the region were one word, with no stops between its lines.
fn as_one_word(looks: [Placed], first: Size, last: Size) -> List<Placed> {
  merged = looks.map(placed => {
    is_inside = placed.word is some(word) and first <= word <= last
    Placed { ..placed, word: if is_inside { first } else { placed.word } }
  })

  var kept = List<Placed>()
  for i, placed in merged {
    is_stop = 0 < i < merged.size - 1
      and (merged[i - 1].word, placed.word, merged[i + 1].word) == (some(first), none, some(first))
      and merged[i - 1].line != merged[i + 1].line
    if not is_stop { kept.push(placed) }
  }

  kept
}

fn Reading.model(self, first: Size, last: Size) -> RegionMeasure {
  Analysis { looks, gaps, words, .. } = @analysis
  merged = as_one_word(looks, first, last)
  word = measures.measure(merged, doubts.find(@trial, looks, gaps), @trial, first)
  (total, returns) = (word.total, word.returns)
  if word.status is not (:fixated | :doubtful) {
    return RegionMeasure { status: words[first].status, first_pass: none, total, returns }
  }

  var entered: Int? = none, passed = @trial.end, go_past = 0
  var has_left = false, next_word: Size? = none
  for placed in merged {
    if entered is none and placed.word == first { entered = placed.look.span.start }
    if entered is none { continue }
    if placed.word != first { has_left = true }
    own = placed.word else continue
    if has_left and next_word is none { next_word = own }
    if own > last {
      passed = placed.look.span.start
      break
    }

    go_past += placed.look.span.duration()
  }

  from = entered else panic("it has a first pass")
  edges =
    [@trial.start] + looks.flat_map(it => [it.look.span.start, it.look.span.end]) + [@trial.end]
  is_hidden = gaps.any(gap => gap.span.duration() > 40 * ms and from <= gap.span.start < passed)
    or edges.chunks(2).any(jump => jump[1] - jump[0] > 120 * ms and from <= jump[0] < passed)
  first_pass = FirstPass {
    time: word.first_pass,
    go_past,
    path: if word.status is :doubtful or is_hidden { :doubtful } else { :clear },
    has_regressed: next_word is some(own) and own < first,
  }

  RegionMeasure { status: word.status, first_pass, total, returns }
}

test "every region of a reading has the measures of the plain model" {
  var rng = random.new(each(0..10))
  for _ in 0..200 {
    reading = random_reading(edit rng)
    for first in 0..word_count {
      for last in first..word_count {
        expect reading.measure(first, last) == reading.model(first, last)
      }
    }
  }
}
