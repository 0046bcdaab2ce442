// Putting looks on their lines, despite drift and looks that are out of place.
import server/scenarios
import ../main {
  grid, look, measures_of, read_once, read_text, reread, send, Step, with_server, words,
}

with scenarios

test "a sweep that lands a little high or low doesn't move the rest of the text" {
  with_server(() => {
    tight = grid("tight", line_count: 4, per_line: 6, spacing: 40, height: 40)
    var steps = List.filled_by(24, i => look("{150 + 100 * (i % 6)} {120 + 40 * (i / 6)}"))
    (seventh, eighth) = each(("150 172", "250 151"), ("150 148", "250 169"))
    steps[6] = look(seventh)
    steps[7] = look(eighth)
    expect read_text("ann", steps, tight) == "OK 1 usable 100"
    expect measures_of("ann") == List<Text>.filled(24, read_once)
  })
}

const page = grid("page", line_count: 4, per_line: 10)

// Reads each range of `page`'s words, which includes both ends. The tracker reports each word of a
// line `slant` pixels lower than the one before.
fn page_looks(ranges: [(Int, Int)], slant: Int = 0) -> List<Step> {
  ranges.flat_map(((first, last)) => {
    List.filled_by(last - first + 1, i => {
      (line, column) = ((first + i - 1) / 10, (first + i - 1) % 10)
      look("{150 + 100 * column} {115 + 60 * line + slant * column}")
    })
  })
}

// Returns the measures of `page`'s words.
fn read_page(steps: [Step]) -> List<Text> {
  expect read_text("ann", steps, page) == "OK 1 usable 100"
  measures_of("ann")
}

// The measures of `page`, if the words from `first` to `last` are reread.
fn page_with_reread(first: Int, last: Int) -> List<Text> {
  List<Text>.filled_by(40, i => if first <= i + 1 <= last { reread } else { read_once })
}

test "going back to reread under a slanting drift makes no word skipped" {
  with_server(() => {
    (slant, furthest, back_to, on_from, last_reread) =
      each((4, 9, 1, 10, 2), (4, 11, 9, 11, 11), (-4, 18, 11, 19, 12))
    steps = page_looks([(1, furthest), (back_to, back_to + 1), (on_from, 40)], slant)
    expect read_page(steps) == page_with_reread(back_to, last_reread)
  })
}

test "two looks just above the text don't move the reading that follows" {
  with_server(() => {
    steps = page_looks([(1, 10)]) + [look("150 80"), look("175 80")] + page_looks([(11, 40)])
    expect read_page(steps)[1..] == List<Text>.filled(39, read_once)
  })
}

test "two looks just below the text don't move the rereading that follows" {
  with_server(() => {
    steps = page_looks([(1, 40)]) + [look("150 335"), look("250 335")] + page_looks([(11, 40)])
    (found, expected) = (read_page(steps), page_with_reread(11, 40))
    expect found[..30] == expected[..30] and found[32..] == expected[32..]
  })
}

test "a look well below a text of one line has that line, but no word" {
  with_server(() => {
    steps = words([1, 2, 3]) + [look("750 180")] + words([4, 5, 6, 7, 8])
    expect read_text("ann", steps) == "OK 1 usable 100"
    expect send("lab", "LOOKS ann 1").lines()[4] == "600 800 750 180 1 -"
    expect measures_of("ann") == List<Text>.filled(8, read_once)
  })
}
