fn word(left: Pixel, top: Pixel, height: Int = 30) -> Word {
  Word { label: "word", left, top, right: left + 80, bottom: top + height }
}

test "words form lines, even if their boxes differ in height" {
  layout = Layout([word(100, 100), word(190, 108, height: 20), word(100, 160)])
  expect layout.lines == [
    Line { middle: 115, first_word: 0, end_word: 2 },
    Line { middle: 175, first_word: 2, end_word: 3 },
  ]
}

test "words have to come in reading order, and not overlap" {
  expect Layout([]) fails :layout
  expect Layout([word(190, 100), word(100, 100)]) fails :layout
  expect Layout([word(100, 100), word(179, 100)]) fails :layout
  expect Layout([word(100, 160), word(190, 100)]) fails :layout
}

test "a space goes with the next word, and a wide one has a part that goes with neither" {
  layout = Layout([word(100, 40), word(100, 100), word(190, 100), word(500, 100)])
  expect [69, 70, 179, 180, 299, 300, 469, 470, 609, 610].map(x => layout.word_at(1, x))
    == [none, 1, 1, 2, 2, none, none, 3, 3, none]
}

test "the nearest line is found, however the lines are spaced" {
  layout = Layout([word(100, 0), word(100, 30), word(100, 130)])
  y = each(-10..200)
  expect layout.nearest_line(y) == layout.lines.find_min_by(line => (line.middle - y).abs())
}
