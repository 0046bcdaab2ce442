// Assigns looks to lines of text, despite vertical drift: the distance from a line down to where
// the tracker reports a look at it.
//
// Drift grows with time, and often with x too. Along a line it changes little from one look to the
// next, so it can be followed. A long sweep back to the left margin is where the reader may change
// lines, and where the drift is measured afresh.
import ./layout { Layout }
import ./samples { Point }

// How many more looks it has to put on the text, for a large drift at the start to be believed.
const convincing_look_count = 3

// The measures of a text that the thresholds depend on, so that they suit any font and screen.
type Page { layout: read Layout, left: Int, right: Int, line_spacing: Int }

// A text of one line has no spacing to measure, so it's given plenty.
fn Page.new(layout: Layout) -> Page {
  (words, lines) = (layout.words, layout.lines)
  spacings = List.filled_by(lines.size - 1, i => lines[i + 1].middle - lines[i].middle)
  Page {
    layout,
    left: words.map(word => word.left).min() else panic("a layout has a word"),
    right: words.map(word => word.right).max() else panic("a layout has a word"),
    line_spacing: spacings.min() else (3 * words[0].height()),
  }
}

// How far above or below a line a look at it can be, once it's corrected.
fn Page.reach(self) -> Int { @line_spacing * 3 / 4 }

fn Page.third(self) -> Int { (@right - @left) / 3 }

fn Page.is_near_margin(self, point: Point) -> Bool { point.x <= @left + @third() }

fn Page.is_sweep(self, from: Point, to: Point) -> Bool {
  from.x - to.x >= @third() and @is_near_margin(to)
}

fn Page.offset(self, point: Point, line: Size) -> Int { point.y - @layout.lines[line].middle }

// Returns none if the look is off the text.
fn Page.line_at(self, point: Point, drift: Int) -> Size? {
  if not @left - @line_spacing <= point.x <= @right + @line_spacing { return none }
  nearest = @layout.nearest_line(point.y - drift)
  if (@offset(point, nearest) - drift).abs() <= @reach() { nearest } else { none }
}

// `line` is none for a look that's off the text. `ends_sweep` says that a sweep landed there.
pub data OnLine { line: Size?, ends_sweep: Bool }

fn Page.follow(self, points: [Point], first_drift: Int) -> List<OnLine> {
  claim result.size == points.size

  var found = List<OnLine>(), previous: Point? = none
  var drift = first_drift, drift_at_margin = first_drift
  for point in points {
    // A sweep undoes the drift that came with x, but not the drift that came with time. Nothing
    // says which it was, and halfway is within half a line of both if they're under a whole line.
    ends_sweep = previous is some(from) and @is_sweep(from, point)
    line = @line_at(point, if ends_sweep { (drift + drift_at_margin) / 2 } else { drift })
    found.push(OnLine { line, ends_sweep })

    offset = @offset(point, line else continue)
    drift = if ends_sweep { offset } else { (drift + offset) / 2 }
    if @is_near_margin(point) { drift_at_margin = drift }
    previous = point
  }

  found
}

// Returns where each look was. Reading is taken to start on the first line, if the first look near
// the margin is within reach of it. If it's up to two lines away, that may be drift or the reader
// may have started elsewhere, and the looks that each guess leaves off the text decide.
pub fn assign_lines(layout: Layout, points: [Point]) -> List<OnLine> {
  claim result.size == points.size

  page = Page(layout)
  as_reported = page.follow(points, 0)
  start = points.first_where(point => page.is_near_margin(point)) else return as_reported
  first_drift = page.offset(start, 0)
  if first_drift.abs() > 2 * page.line_spacing { return as_reported }

  shifted = page.follow(points, first_drift)
  gain = as_reported.count(it => it.line is none) - shifted.count(it => it.line is none)
  needed = if first_drift.abs() <= page.reach() { 0 } else { convincing_look_count }
  if gain >= needed { shifted } else { as_reported }
}
