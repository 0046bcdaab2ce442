import ./readings { look_on, looks_on, lost, span_of }
import ./timing { ms }

// The trial lasts from 0 to `end`. Each loss is a start and an end, and all are in ms.
fn measure_among(word: Size, looks: [Placed], end: Int, losses: [(Int, Int)]) -> Measure {
  trial = span_of(0, end)
  gaps = losses.map(((from, to)) => lost(from, to))
  measure(looks, doubts.find(trial, looks, gaps), trial, word)
}

// Look i is at `words[i]`, from 250 * i ms for 200 ms.
fn measure_of(word: Size, words: [Size?], losses: [(Int, Int)] = []) -> Measure {
  measure_among(word, looks_on(words), 250 * words.size + 50, losses)
}

test "the first pass ends when the eye leaves the word, and later visits are returns" {
  expect measure_of(1, [0, 1, 1, each(0, 2), 1, 1, 3, 1]) == Measure {
    status: :fixated,
    first_pass: 400 * ms,
    total: 1_000 * ms,
    look_count: 5,
    returns: 2,
  }

  expect measure_of(1, [1, none, 1]).returns == 1
}

test "a skipped word has no first pass, even if the reader comes back to it" {
  expect measure_of(1, [0, 2, 1, 3])
    == Measure { status: :skipped, first_pass: 0, total: 200 * ms, look_count: 1, returns: 1 }
  expect measure_of(0, [1]).status is :skipped
}

test "a word that was passed in doubt is unknown" {
  expect measure_of(1, [0, 2], [(each(200, 220), 221)]).status is :unknown
  expect measure_of(1, [none, 2], [(0, 10)]).status is :unknown
  expect measure_of(2, [1, 0, 1, 3], [(210, 240)]).status is :unknown
}

test "a doubt before or after the passing leaves a skip a skip" {
  expect measure_of(2, [0, 1, 3, 4], [(200, 250), (700, 750)]).status is :skipped
  expect measure_of(1, [0, 2], [(190, 200), (250, 260)]).status is :skipped
}

test "a word is unknown if the reader may have gone back to it, unseen, after a sweep fell short" {
  (duration, line, gap_start, gap_end, status) = each(
    (180, 1, 430, 450, Status.unknown),
    (181, 1, 431, 451, :skipped),
    (180, 0, 430, 450, :skipped),
    (180, 1, 600, 620, :skipped),
    (180, 1, 430, 441, :unknown),
    (180, 1, 430, 440, :skipped),
    (180, 1, 300, 310, :skipped),
  )
  looks = [
    look_on(0, span_of(0, 200)),
    look_on(4, span_of(250, 250 + duration), line),
    look_on(5, span_of(500, 700), line),
  ]

  expect measure_among(3, looks, 700, [(gap_start, gap_end)]).status == status
}

test "a word before where the eye began is unknown if a gap comes before a second word is seen" {
  (gap_start, status) =
    each((100, Status.unknown), (450, :unknown), (749, :unknown), (750, :skipped))
  expect measure_of(1, [3, none, 3, 4], [(gap_start, gap_start + 1)]).status == status
}

test "a word beyond the last one read is unreached, unless tracking was then lost" {
  expect measure_of(2, [0, 1], [(200, 250)]).status is :unreached
  expect measure_of(2, [0, 1], [(450, 550)]).status is :unknown
  expect measure_of(0, [], [(0, 50)]).status is :unknown
}

test "a first pass is doubtful if more than a dropout touches it" {
  words: List<Size?> = [0, 1, 1, 2, 1]
  start = each(200, 450, 700)
  expect measure_of(1, words, [(start, start + 50)]).status is :doubtful
  expect measure_of(1, words, [(start, start + 40), (950, 1_000)]).status is :fixated
}

test "a word that the reader had time to reach unseen isn't called skipped later" {
  words: List<Size?> = [0, 0, 0, 1, 2, 4]
  expect measure_of(3, words, [(200, 499)]).status is :skipped
  expect measure_of(3, words, [(200, 500)]).status is :unknown
  expect measure_of(2, words, [(200, 500)]).status is :doubtful
  expect measure_of(4, words, [(200, 500)]).status is :fixated
}

test "a flicker leaves a skip a skip, unless the word was being passed" {
  words: List<Size?> = [1, 0, none, 1, none, 3]
  start = each(200, 300, 550, 700, 940)
  expect measure_of(2, words, [(start, start + 10)]).status is :skipped
  expect measure_of(2, words, [(start, start + 11)]).status is :unknown
}

test "a word that was passed in a flicker is never called skipped" {
  start = each(950, 1_100, 1_240)
  expect measure_of(2, [1, 0, none, 1, none, 3], [(start, start + 10)]).status is :unknown
}

test "a flicker leaves a word unreached, but a gap as brief at the trial's end doesn't" {
  expect measure_of(2, [1, 0], [(200, 210), (300, 310), (450, 460), (539, 549)]).status
    is :unreached
  expect measure_of(2, [1, 0], [(549, 550)]).status is :unknown
}

test "over 120 ms without a look makes a word unknown, even with a flicker in it" {
  (pause, status) = each((120, Status.unreached), (121, :unknown))
  expect measure_among(1, looks_on([0]), 200 + pause, [(250, 260)]).status == status
}
