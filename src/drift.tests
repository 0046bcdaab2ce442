import random
import ./layout { Word }
import ./pages { middle_of, page, words_per_line }
import ./readings { looks_at, span_of }
import ./units { Pixel }

// Drift in pixels: at the start, added with each ten looks, and added across the width of a line.
data Drift { start: Int = 0, growth: Int = 0, slant: Int = 0 }

fn drifted(words: [Int], drift: Drift) -> List<Point> {
  List.filled_by(words.size, i => {
    Point { x, y } = middle_of(words[i])
    column = words[i] % words_per_line
    Point { x, y: y + drift.start + drift.growth * i / 10 + drift.slant * column / 9 }
  })
}

// The looks follow one another from the trial's start.
fn lines_of(points: [Point], line_count: Size = 4) -> List<Size?> {
  looks = looks_at(points, pace: 250, duration: 220)
  assign_lines(page(line_count), span_of(0, 60_000), looks).map(it => it.line)
}

fn true_lines(words: [Int]) -> List<Size?> { words.map(word => Size.of(word / words_per_line)) }

fn expect_true_lines(words: [Int], drift: Drift) {
  expect lines_of(drifted(words, drift)) == true_lines(words)
}

fn through(first: Int, last: Int) -> List<Int> { List.filled_by(last - first + 1, i => first + i) }

test "lines are found though the drift grows to several lines, or slants across each" {
  amount = each(-45, -20, 0, 20, 45)
  expect_true_lines(through(0, 39), Drift { growth: amount })
  expect_true_lines(through(0, 39), Drift { slant: amount })
  expect_true_lines(through(0, 39), Drift { start: amount, growth: 20, slant: each(-20, 20) })
}

test "a whole reading is found though it starts up to two lines off" {
  expect_true_lines(through(0, 39), Drift { start: each(-120, -60, 60, 85, 120) })
}

test "the drift isn't measured from where the eye happened to be when the text appeared" {
  words = [21] + through(0, 39)
  expect_true_lines(words, Drift { start: 36 })
}

test "wherever the eye waits, and for however many looks, the reading that follows is found" {
  drift = Drift { start: each(-45, -36, -20, 0, 20, 36, 45) }
  words = through(0, each(29, 39))
  for x in 150..1_200 by 150 {
    for y in 60..500 by 7 {
      for count in 1..=3 {
        waiting = List.filled_by(count, i => Point { x: x + 3 * i, y })
        expect lines_of(waiting + drifted(words, drift))[count..] == true_lines(words)
      }
    }
  }
}

test "a sweep can reread the same line, go back up or pass over a line" {
  drift = each(Drift {}, Drift { growth: 40 }, Drift { slant: 40 }, Drift { slant: -40 })
  expect_true_lines(through(0, 19) + through(10, 39), drift)
  expect_true_lines(through(0, 29) + through(0, 39), drift)
  expect_true_lines(through(0, 9) + through(20, 39), drift)
}

test "a short jump can go to the line above and back" {
  expect_true_lines(through(0, 15) + [5, 6] + through(16, 39), Drift { growth: 30 })
}

test "a reader who is first seen on the second line isn't moved to the first" {
  expect_true_lines(through(10, each(19, 39)), Drift {})
}

test "a look away from the text has no line, and doesn't disturb the drift" {
  away = each(Point { x: 500, y: 700 }, Point { x: 150, y: 20 }, Point { x: 1_500, y: 225 })
  expect lines_of([away, middle_of(0), away, middle_of(1)]) == [none, 0, none, 0]
}

test "a glance just below the last line doesn't disturb the rereading of that line" {
  glance = Point { x: 250, y: middle_of(31).y + 40 }
  points = drifted(through(0, 39), Drift {}) + [glance] + drifted(through(30, 39), Drift {})
  expect lines_of(points)[41..] == true_lines(through(30, 39))
}

test "no glances above or below the text move the reading around them to other lines" {
  words = through(0, 39) + through(0, 39)
  drift = each(-20, 0, 20)
  points = drifted(words, Drift { start: drift })
  (edge, direction) = each((middle_of(0).y, -1), (middle_of(39).y, 1))
  for index in 2..words.size by 3 {
    for distance in 31..100 by 6 {
      for x in [150, 650] {
        away = List.filled(3, Point { x, y: edge + drift + direction * distance })
        lines = lines_of(copy points[..index] + away + copy points[index..])
        expect copy lines[..index] + copy lines[index + away.size..] == true_lines(words)
      }
    }
  }
}

test "a slip that lifts the first line's reading out of the text is followed" {
  points = drifted(through(0, 3), Drift {}) + drifted(through(4, 39), Drift { start: -40 })
  expect lines_of(points) == true_lines(through(0, 39))
}

// From the look at `index` on, the tracker reports this much lower.
fn slipped(points: [Point], index: Int, slip: Int) -> List<Point> {
  List.filled_by(points.size, i => {
    Point { x: points[i].x, y: points[i].y + if i >= index { slip } else { 0 } }
  })
}

test "a slip of under half a line is followed wherever it comes, and so is one on every line" {
  words = through(0, 39)
  slip = each(-25, -15, 15, 25)
  for first in 1..words.size {
    var points = drifted(words, Drift {})
    for index in first..words.size by words_per_line {
      points = slipped(points, index, slip)
      expect lines_of(points) == true_lines(words)
    }
  }
}

test "a slip of over half a line is followed if it takes the first or last line out of the text" {
  words = through(0, 39) + through(0, 39)
  (index, direction) = each((2, -1), (7, -1), (30, 1), (35, 1), (40, -1))
  points = slipped(drifted(words, Drift {}), index, direction * each(35, 40, 45))
  expect lines_of(points) == true_lines(words)
}

test "growth and slant are followed if the reader skims, or looks at each word three times" {
  words = each(
    List.filled_by(20, i => 2 * i),
    List.filled_by(4, line => 10 * line).flat_map(first => [first, first + 4, first + 9]),
    List.filled_by(120, i => i / 3),
  )
  amount = each(-30, 30)
  expect_true_lines(
    words,
    each(Drift { slant: amount }, Drift { growth: amount * 40 / words.size }),
  )
}

test "a long stay at a question below the text doesn't move the text to meet it" {
  words = through(0, 39)
  y = middle_of(39).y + each(60, 90, 120)
  question = List.filled_by(25, i => Point { x: 150 + 100 * (i % 8), y })
  points = drifted(words, Drift {})
  expect lines_of(points + question + points)
    == true_lines(words) + List<Size?>.filled(question.size, none) + true_lines(words)
}

test "drift is followed on a text of one line" {
  points = drifted(through(0, 9), Drift { start: 50, slant: 80 })
  expect lines_of(points, line_count: 1).all(line => line == 0)
  expect lines_of([], line_count: 1).is_empty()
}

// ## Looks that are out of place

// Moves each look up or down by a normal draw, but by less than half a line.
fn scattered(edit rng: random.Rng, points: [Point], deviation: F64) -> List<Point> {
  points.map(point => {
    Point { x: point.x, y: point.y + (deviation * rng.normal()).round().to_int_clamped(-29, 29) }
  })
}

// Whether five or more of the looks are put on the wrong line.
fn goes_wrong(points: [Point], words: [Int], line_count: Size) -> Bool {
  (found, expected) = (lines_of(points, line_count), true_lines(words))
  List.filled_by(words.size, i => found[i] != expected[i]).count(it => it) >= 5
}

test "with a scatter of 10 pixels, at most 10 trials in 500 go wrong" {
  var rng = random.new(1), wrong_count = 0
  words = through(0, 79)
  for _ in 0..500 {
    points = scattered(edit rng, drifted(words, Drift {}), 10.0)
    if goes_wrong(points, words, line_count: 8) { wrong_count += 1 }
  }

  expect wrong_count <= 10
}

// The drifts that a reading has to be followed through, whatever the reader does.
fn everyday_drift(edit rng: random.Rng) -> Drift {
  Drift { start: rng.between(-20, 20), growth: rng.between(-10, 10), slant: rng.between(-36, 36) }
}

// The reader mostly goes on. Sometimes they skip a word, go back a few, start the line again, go
// back to any word, or return to where they had got to.
fn wander(edit rng: random.Rng, word_count: Int) -> List<Int> {
  var words = List<Int>(), word = 0, furthest = 0
  while word < word_count {
    words.push(word)
    furthest = max(furthest, word)
    word = match rng.below(30) {
      0..=4 => word + 2
      5..=7 if word >= 3 => word - rng.between(1, 3)
      8 => word - word % words_per_line
      9 => rng.between(0, word)
      10..=14 => furthest + 1
      else => word + 1
    }
  }

  words
}

test "with scatter, rereading and drift together, at most 10 trials in 500 go wrong" {
  var rng = random.new(2), wrong_count = 0
  for _ in 0..500 {
    (words, drift) = (wander(edit rng, 80), everyday_drift(edit rng))
    points = scattered(edit rng, drifted(words, drift), 10.0)
    if goes_wrong(points, words, line_count: 8) { wrong_count += 1 }
  }

  expect wrong_count <= 10
}

test "any two looks in a row can be a third of a line high or low, and every look keeps its line" {
  words = through(0, 39)
  errors = [-20, -10, 0, 10, 20]
  (first, second) = (each(errors), each(errors))
  for index in 1..words.size {
    var points = drifted(words, Drift {})
    points[index - 1].y += first
    points[index].y += second
    expect lines_of(points) == true_lines(words)
  }
}

// The lines of the reading, when the outliers come before its look at `index`.
fn lines_around(points: [Point], index: Size, outliers: [Point]) -> List<Size?> {
  lines = lines_of(copy points[..index] + copy outliers + copy points[index..])
  copy lines[..index] + copy lines[index + outliers.size..]
}

test "two looks at any height, at any point in a reading, move none of it" {
  words = through(0, 39) + through(10, 29)
  points = drifted(words, Drift {})
  (x, step) = each((150, 25), (150, 100), (650, 100), (950, -100))
  for index in [0, 2, 5, 9, 10, 11, 25, 30, 39, 40, 45, 57] {
    for y in 125..=455 by 5 {
      outliers = [Point { x, y }, Point { x: x + step, y }]
      expect lines_around(points, index, outliers) == true_lines(words)
    }
  }
}

test "one or two outliers move no later reading, while the reader wanders and the tracker drifts" {
  var rng = random.new(each(0..500))
  words = wander(edit rng, 40)
  points = drifted(words, everyday_drift(edit rng))
  first = Point { x: rng.between(100, 1_100), y: rng.between(100, 480) }
  second = Point { x: first.x + rng.between(-100, 200), y: first.y + rng.between(-25, 25) }
  index = rng.below(words.size)
  lines = lines_around(points, index, [first, second][..rng.between(1, 2)])
  expect lines[index..] == true_lines(words[index..])
}

test "two outliers at the start move none of the reading, when the drift is over a line" {
  words = through(0, 39)
  drift = each(-120, -70, 70, 120)
  y = middle_of(0).y + drift + each(-70, -40, 40, 220)
  outliers = [Point { x: 150, y }, Point { x: 250, y }]
  expect lines_around(drifted(words, Drift { start: drift }), 0, outliers) == true_lines(words)
}

// ## Going back

test "under a slant, the reader can go back from any word to any other, and then carry on" {
  drift = Drift { slant: each(-45, -36, 36, 45) }
  for furthest in 3..39 {
    for back_to in 0..furthest {
      words = through(0, furthest) + [back_to, back_to + 1] + through(furthest + 1, 39)
      expect_true_lines(words, drift)
    }
  }
}

test "a reader who wanders is followed through a drift that starts off, grows and slants" {
  var rng = random.new(each(0..200))
  expect_true_lines(wander(edit rng, 40), everyday_drift(edit rng))
}

// ## Odd texts

test "any looks get a line of the text or none, however narrow or far apart its lines are" (
  places: List<(Pixel, Pixel)>,
) {
  (width, spacing) = (each(1, 90_000), each(1, 45_000))
  words = List.filled_by(3, i => {
    Word { label: "w", left: 0, top: spacing * i, right: width, bottom: spacing * i + 1 }
  })

  looks = List.filled_by(places.size, i => {
    Look { span: Span { start: i, end: i + 1 }, at: Point { x: places[i].0, y: places[i].1 } }
  })

  found = assign_lines(Layout(words), span_of(0, 60_000), looks)
  expect found.size == looks.size and found.filter_map(it => it.line).all(line => line < 3)
}
