// The measures of a text that the drift's thresholds depend on, so that they suit any font and
// screen, and the kinds of move that the eye makes across it.
import ./layout { Layout }
import ./samples { Point }

pub type Page {
  pub readonly layout: read Layout,
  pub readonly line_spacing: Int,
  left: Int,
  right: Int,
}

// A look that's taken for reading, and its line.
pub data Stop { at: Point, line: Size }

// A text of one line has no spacing to measure, so it's given plenty.
pub fn Page.new(layout: Layout) -> Page {
  (words, lines) = (layout.words, layout.lines)
  spacings = List.filled_by(lines.size - 1, i => lines[i + 1].middle - lines[i].middle)
  Page {
    layout,
    line_spacing: spacings.min() else (3 * words[0].height()),
    left: words.map(word => word.left).min() else panic("a layout has a word"),
    right: words.map(word => word.right).max() else panic("a layout has a word"),
  }
}

// ## Distances

pub fn Page.half_line(self) -> Int { @line_spacing / 2 }

// How far above or below a line a look at it can be, once it's corrected.
pub fn Page.reach(self) -> Int { @line_spacing * 3 / 4 }

fn Page.third(self) -> Int { (@right - @left) / 3 }

// This is 0 at the text's left edge, and 1 at its right.
pub fn Page.across(self, point: Point) -> F64 { F64(point.x - @left) / F64(@right - @left) }

pub fn Page.in_lines(self, pixels: Int) -> F64 { F64(pixels) / F64(@line_spacing) }

// How far the point is below the line's middle.
pub fn Page.offset(self, point: Point, line: Size) -> Int { point.y - @layout.lines[line].middle }

// How far the point is from the line's middle, once it's corrected for the drift.
pub fn Page.distance(self, point: Point, line: Size, drift: Int) -> Int {
  (@offset(point, line) - drift).abs()
}

// ## Places

// Returns the nearest line, or none if the point is off the text.
pub fn Page.line_at(self, point: Point, drift: Int) -> Size? {
  if not @left - @line_spacing <= point.x <= @right + @line_spacing { return none }
  nearest = @layout.nearest_line(point.y - drift)
  if @distance(point, nearest, drift) <= @reach() { nearest } else { none }
}

// Whether the point is over half a line from every line.
pub fn Page.is_outside(self, point: Point, drift: Int) -> Bool {
  @distance(point, @layout.nearest_line(point.y - drift), drift) > @half_line()
}

pub fn Page.is_near_margin(self, point: Point) -> Bool { point.x <= @left + @third() }

// ## Moves

pub fn Page.is_sweep(self, from: Point, to: Point) -> Bool {
  from.x - to.x >= @third() and @is_near_margin(to)
}

pub fn Page.is_level(self, from: Point, to: Point) -> Bool {
  (to.y - from.y).abs() <= @line_spacing / 3
}

// Whether the eye goes on along a line, as it does in reading. A move of a letter or so is just
// unsteadiness.
pub fn Page.is_step(self, from: Point, to: Point) -> Bool {
  to.x - from.x > (@right - @left) / 50 and @is_level(from, to)
}

// Whether the eye keeps to its line without sweeping back, or goes from its end to the next one's
// start.
pub fn Page.carries_on(self, from: Stop, to: Stop) -> Bool {
  if to.line == from.line { return from.at.x - to.at.x < @third() }
  line_end = @layout.words[@layout.lines[from.line].end_word - 1].right
  to.line == from.line + 1 and from.at.x >= line_end - @third() and @is_near_margin(to.at)
}
