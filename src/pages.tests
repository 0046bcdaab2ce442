// A text for tests. Each line has ten words, 100 pixels apart, and the lines are 60 pixels apart.
import ./layout { Layout, Word }
import ./samples { Point }

pub const words_per_line = 10
pub const line_spacing = 60

pub fn page(line_count: Size) -> Layout {
  words = List.filled_by(line_count * words_per_line, index => {
    Point { x, y } = middle_of(index)
    Word { label: "w{index}", left: x - 45, top: y - 15, right: x + 45, bottom: y + 15 }
  })

  Layout(words) catch _ { panic("the words are in order") }
}

pub fn middle_of(word: Int) -> Point {
  Point { x: 150 + 100 * (word % words_per_line), y: 200 + line_spacing * (word / words_per_line) }
}
