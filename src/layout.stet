// Where the words of a text are on the screen, and the lines that they form.
import bytes { Bytes }
import ./rejection { Rejection }
import ./units { Pixel }

pub const max_words = 2_000

pub type Label = Text where 1 <= it.size <= 200 and not it.chars.any(c => c.is_unsafe_to_print())

// A word's box includes its left and top edges, but not its right and bottom ones.
pub data Word { label: Label, left: Pixel, top: Pixel, right: Pixel, bottom: Pixel }
  where left < right and top < bottom

fn Word.middle(self) -> Pixel { (@top + @bottom).floor_div(2) }

pub fn Word.height(self) -> Int { @bottom - @top }

// A line holds the words from `first_word` up to, but not including, `end_word`.
pub data Line { middle: Pixel, first_word: Size, end_word: Size }

// The words are in reading order, and the lines run from top to bottom.
pub type Layout { pub readonly words: List<Word>, pub readonly lines: List<Line> }

pub Layout is Bytes

// A line is as tall as its first word. Each later word has to continue it to the right, or begin a
// line below it.
pub fn Layout.new(take words: List<Word>) -> Layout fails Rejection {
  if words.is_empty() { fail :layout }

  var lines = List<Line>()
  for index, word in words {
    if edit lines.last() is some(line) and word.middle() < words[line.first_word].bottom {
      is_level = word.middle() >= words[line.first_word].top
      if not is_level or word.left < words[index - 1].right { fail :layout }
      line.end_word = index + 1
    } else {
      lines.push(Line { middle: word.middle(), first_word: index, end_word: index + 1 })
    }
  }

  Layout { words, lines }
}

// Returns the index of the line that's nearest to `y`, or the upper of two that are as near.
pub fn Layout.nearest_line(self, y: Int) -> Size {
  below = @lines.partition_point(line => line.middle < y)
  if below == 0 { return 0 }
  if below < @lines.size and @lines[below].middle - y < y - @lines[below - 1].middle {
    return below
  }

  below - 1
}

// Returns the index of the word at `x` on a line. The space before a word counts as part of it, and
// so does an overshoot after it if no other word is there, each for as far as the word is tall.
pub fn Layout.word_at(self, line: Size, x: Pixel) -> Size? {
  Line { first_word, end_word, .. } = @lines[line]
  next = first_word + @words[first_word..end_word].partition_point(word => word.right <= x)
  if next < end_word and x >= @words[next].left - @words[next].height() { return next }
  if next > first_word and x < @words[next - 1].right + @words[next - 1].height() {
    return next - 1
  }

  none
}
