// Assigns looks to lines of text, despite vertical drift: the distance from a line down to where
// the tracker reports a look at it.
//
// Drift grows with time, and often with x too. Along a line it changes little from one look to the
// next, so it can be followed. A long sweep back to the left margin is where the reader may change
// lines, and where the drift is measured afresh.
import ./doubts { quickest_word }
import ./layout { Layout }
import ./looks { Look }
import ./samples { Point }
import ./timing { Span }

// How many more looks it has to put on the text, for a large drift at the start to be believed.
const convincing_look_count = 3

// The measures of a text that the thresholds depend on, so that they suit any font and screen.
type Page { layout: read Layout, left: Int, right: Int, line_spacing: Int }

// A text of one line has no spacing to measure, so it's given plenty.
fn Page.new(layout: Layout) -> Page {
  (words, lines) = (layout.words, layout.lines)
  spacings = List.filled_by(lines.size - 1, i => lines[i + 1].middle - lines[i].middle)
  Page {
    layout,
    left: words.map(word => word.left).min() else panic("a layout has a word"),
    right: words.map(word => word.right).max() else panic("a layout has a word"),
    line_spacing: spacings.min() else (3 * words[0].height()),
  }
}

// How far above or below a line a look at it can be, once it's corrected.
fn Page.reach(self) -> Int { @line_spacing * 3 / 4 }

fn Page.third(self) -> Int { (@right - @left) / 3 }

fn Page.is_near_margin(self, point: Point) -> Bool { point.x <= @left + @third() }

fn Page.is_sweep(self, from: Point, to: Point) -> Bool {
  from.x - to.x >= @third() and @is_near_margin(to)
}

// Whether the eye goes on along a line, as it does in reading. A move of a letter or so is just
// unsteadiness.
fn Page.is_step(self, from: Point, to: Point) -> Bool {
  to.x - from.x > (@right - @left) / 50 and (to.y - from.y).abs() <= @line_spacing / 3
}

// Counts the looks before the first step. They're wherever the eye happened to be when the text
// appeared, so they say nothing about the drift.
fn Page.count_idle(self, points: [Point]) -> Size {
  for index in 1..points.size {
    if @is_step(points[index - 1], points[index]) { return index - 1 }
  }

  0
}

fn Page.offset(self, point: Point, line: Size) -> Int { point.y - @layout.lines[line].middle }

// Returns none if the look is off the text.
fn Page.line_at(self, point: Point, drift: Int) -> Size? {
  if not @left - @line_spacing <= point.x <= @right + @line_spacing { return none }
  nearest = @layout.nearest_line(point.y - drift)
  if (@offset(point, nearest) - drift).abs() <= @reach() { nearest } else { none }
}

// `line` is none for a look that's off the text. `ends_sweep` says that a sweep landed there.
pub data OnLine { line: Size?, ends_sweep: Bool }

fn Page.follow(self, points: [Point], first_drift: Int) -> List<OnLine> {
  claim result.size == points.size

  var found = List<OnLine>(), previous: Point? = none
  var drift = first_drift, drift_at_margin = first_drift
  idle_count = @count_idle(points)
  for index, point in points {
    // A sweep undoes the drift that came with x, but not the drift that came with time. Nothing
    // says which it was, and halfway is within half a line of both if they're under a whole line.
    ends_sweep = previous is some(from) and @is_sweep(from, point)
    guess = if ends_sweep { (drift + drift_at_margin) / 2 } else { drift }
    line = @line_at(point, guess)
    found.push(OnLine { line, ends_sweep })

    // A look that's over half a line out is just a glance outside the text, unless it's a step.
    offset = @offset(point, line else continue)
    is_step = points.get(index - 1) is some(last) and @is_step(last, point)
    if (offset - guess).abs() > @line_spacing / 2 and not is_step { continue }
    previous = point
    if index < idle_count { continue }
    drift = if ends_sweep { offset } else { (drift + offset) / 2 }
    if @is_near_margin(point) { drift_at_margin = drift }
  }

  found
}

fn Page.count_off_text(self, reading: [Point], first_drift: Int) -> Size {
  @follow(reading, first_drift).count(it => it.line is none)
}

// Reading is taken to start on the first line. Its first look near the margin may be on any line
// that the reader has had time to get to, and each of those gives a guess at the drift. The
// smallest is believed if it's within reach. A larger one may be right too, and the looks that each
// guess leaves off the text decide.
fn Page.first_drift(self, trial: Span, looks: [Look]) -> Int {
  idle_count = @count_idle(looks.map(look => look.at))
  start = looks[idle_count..].first_where(look => @is_near_margin(look.at)) else return 0
  idle_time = looks[..idle_count].sum(look => look.span.duration())
  furthest_word = (start.span.start - trial.start - idle_time) / quickest_word
  possible_lines = @layout.lines.filter(line => line.first_word <= furthest_word)
  guesses = possible_lines
    .map(line => start.at.y - line.middle)
    .filter(guess => guess.abs() <= 2 * @line_spacing)
    .sorted_by(guess => guess.abs())

  reading = looks[idle_count..].map(look => look.at)
  var best = 0
  for index, guess in guesses {
    needed = if index == 0 and guess.abs() <= @reach() { 0 } else { convincing_look_count }
    if @count_off_text(reading, best) - @count_off_text(reading, guess) >= needed { best = guess }
  }

  best
}

// Returns where each look was.
pub fn assign_lines(layout: Layout, trial: Span, looks: [Look]) -> List<OnLine> {
  claim result.size == looks.size

  page = Page(layout)
  page.follow(looks.map(look => look.at), page.first_drift(trial, looks))
}
