import ./pages { middle_of, page }
import ./readings { looks_at, lost }
import ./samples { Point }

const trial = Span { start: 0, end: 60_000 * ms }

// Each look is at the middle of a word.
fn words_of(
  targets: [Int],
  duration: Int = 150,
  first_at: Int = 0,
  gaps: [Gap] = [],
) -> List<Size?> {
  found = looks_at(targets.map(middle_of), 300, duration, first_at)
  place(page(3), trial, found, gaps).map(placed => placed.word)
}

test "a look has the word that it's on, unless it's off the text" {
  expect words_of([0, 4, 2, 9, 10, 95, 12]) == [0, 4, 2, 9, 10, none, 12]
}

test "one or two looks over half a line outside the text have its nearest line, but no word" {
  (line, direction) = each((0, -1), (2, 1))
  y = middle_of(10 * line).y + direction * each(31, 38, 45)
  x = each(150, 850)
  glances = [Point { x, y }, Point { x: x + 100, y }].first_items(each(1, 2))
  reading = List.filled_by(30, word => middle_of(word))
  for index in 1..reading.size - 1 {
    points = copy reading[..index] + copy glances + copy reading[index..]
    placed = place(page(3), trial, looks_at(points, 300, 150), [])
    expect placed[index..index + glances.size].all(it => it.word is none and it.line == line)
    expect placed.filter_map(it => it.word) == List.filled_by(30, word => word)
  }
}

test "reading that has slipped over half a line outside the text has its words" {
  (first, slip) = (each(20..30), each(31, 38, 45))
  points = List.filled_by(40, i => {
    Point { x, y } = middle_of(if i < 30 { i } else { i - 10 })
    Point { x, y: if i < first { y } else { y + slip } }
  })

  expect place(page(3), trial, looks_at(points, 300, 150), [])
    .all(placed => placed.word is not none)
}

test "a brief stop where a sweep fell short has no word" {
  expect words_of([0, 9, 11, 10, 11]) == [0, 9, none, 10, 11]
  expect words_of([0, 9, 11, 10], duration: 181) == [0, 9, 11, 10]
  expect words_of([0, 9, 11, 12]) == [0, 9, 11, 12]
  expect words_of([0, 9, 11, 3]) == [0, 9, 11, 3]
  expect words_of([0, 9, 1, 0]) == [0, 9, 1, 0]
}

test "a brief stop has no word however short its sweep fell, if that went left and down" {
  expect words_of([0, 9, 15, 10, 11]) == [0, 9, none, 10, 11]
  expect words_of([0, 3, 12, 10, 11]) == [0, 3, none, 10, 11]
  expect words_of([0, 3, 15, 10]) == [0, 3, 15, 10]
  expect words_of([0, 19, 7, 5]) == [0, 19, 7, 5]
}

test "where the eye happened to be when the text appeared has no word" {
  expect words_of([15, 0, 1]) == [none, 0, 1]
  expect words_of([15, 0, 1], first_at: 80) == [15, 0, 1]
}

test "where the eye waited has no word, even after several looks there or a look off the text" {
  expect words_of([15, 15, 0, 1]) == [none, none, 0, 1]
  expect words_of([15, 95, 0, 1]) == [none, none, 0, 1]
  expect words_of([15, 15, 16, 0]) == [15, 15, 16, 0]
}

// The reader takes 300 ms over each word of five lines, but isn't seen until the word `first`.
fn expect_true_words(first: Int, drift: Int) {
  points = List.filled_by(50 - first, i => {
    Point { x, y } = middle_of(first + i)
    Point { x, y: y + drift }
  })

  found = looks_at(points, pace: 300, duration: 250, first_at: 300 * first)
  expect place(page(5), trial, found, [lost(0, 300 * first)]).map(placed => placed.word)
    == List.filled_by(found.size, i => Size.of(first + i))
}

test "a reading whose first line was lost isn't moved up to it by a little drift" {
  expect_true_words(10, -16)
}

test "however much of the start was lost, a drift of under half a line is corrected" {
  expect_true_words(each(1..45), each(-29, -16, 0, 16, 29))
}

test "a drift of over half a line is corrected, if a few words of the first line were seen" {
  expect_true_words(each(1..=7), each(-45, -36, 36, 45))
}

test "a look that a gap may have cut short isn't taken for a stop" {
  start = each(450, 750)
  expect words_of([0, 9, 11, 10], gaps: [lost(start, start + 100)]) == [0, 9, 11, 10]
}

// The stop is from 600 to 750 ms.
test "flickers in or beside a stop don't hide it, but a longer gap among them does" {
  starts = [450, 590, 650, 750, 890]
  var gaps = starts.map(start => lost(start, start + 10))
  expect words_of([0, 9, 11, 10], gaps: gaps) == [0, 9, none, 10]
  longer = each(0..gaps.size)
  gaps[longer] = lost(starts[longer], starts[longer] + 11)
  expect words_of([0, 9, 11, 10], gaps: gaps) == [0, 9, 11, 10]
}
