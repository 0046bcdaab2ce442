// Assigns looks to lines of text, despite vertical drift: the distance from a line down to where
// the tracker reports a look at it.
//
// Drift grows with time, and often with x too. The long sweeps back to the left margin tell those
// apart, since they undo only the second.
import ./estimate { Estimate }
import ./geometry { Page, Stop }
import ./layout { Layout }
import ./line_search { most_outliers, Reading }
import ./looks { Look }
import ./samples { Point }
import ./timing { Span }

// How many more looks it has to put on the text, for a large drift at the start to be believed.
const convincing_look_count = 3

// Counts the looks before the first step. They're wherever the eye happened to be when the text
// appeared, so they say nothing about the drift.
fn count_idle(page: Page, points: [Point]) -> Size {
  for index in 1..points.size {
    if page.is_step(points[index - 1], points[index]) { return index - 1 }
  }

  0
}

// `line` is none for a look that's off the text. `ends_sweep` says that a sweep landed there.
// `is_glance` says that it was over half a line from any, and wasn't reading that had slipped.
pub data OnLine { line: Size?, ends_sweep: Bool, is_glance: Bool }

// Whether the look is an outlier, or the drift that it suggests is gone again two looks later.
fn is_passing(page: Page, stops: [Stop?], index: Size) -> Bool {
  stop = stops[index] else return true
  some(some(later)) = stops.get(index + most_outliers) else return false
  (page.offset(stop.at, stop.line) - page.offset(later.at, later.line)).abs() > page.half_line()
}

// Places all of the looks, of which the reading's come last. Any that isn't taken for reading goes
// to the line that's nearest once it's corrected, and doesn't change the drift.
fn follow(page: Page, looks: [Look], reading: Reading, first_drift: Int) -> List<OnLine> {
  claim result.size == looks.size

  var estimate = Estimate(page.in_lines(first_drift))
  idle = List<Stop?>.filled(looks.size - reading.looks.size, none)
  stops = idle + line_search.find_stops(page, reading, estimate)

  // The looks before the first stop are corrected as the first few stops are.
  var opening = copy estimate
  for stop in stops.filter_map(it => it).first_items(most_outliers + 1) {
    _ = opening.learn(page, stop)
  }

  first_stop = stops.find_where(stop => stop is not none) else 0
  var found = List<OnLine>(), previous: Point? = none
  for index, look in looks {
    drift = (if index < first_stop { opening } else { estimate }).drift_at(page, look.at)
    line = stops[index]?.line else page.line_at(look.at, drift)
    ends_sweep = previous is some(from) and page.is_sweep(from, look.at)
    is_glance = page.is_outside(look.at, drift) and is_passing(page, stops, index)
    found.push(OnLine { line, ends_sweep, is_glance })
    if line is none or is_glance { continue }
    previous = look.at
    _ = estimate.learn(page, stops[index] else continue)
  }

  found
}

// The reading's first look near the margin may be on any line that the reader has had time to get
// to, and each of those gives a guess at the drift. Returns the smallest first.
fn guess_first_drifts(page: Page, reading: Reading) -> List<Int> {
  looks = reading.looks[count_first_outliers(page, reading.looks)..]
  start = looks.first_where(look => page.is_near_margin(look.at)) else return []
  page.layout.lines
    .filter(line => reading.could_be_on(line, start))
    .map(line => start.at.y - line.middle)
    .filter(guess => guess.abs() <= 2 * page.line_spacing)
    .sorted_by(guess => guess.abs())
}

// Counts the one or two looks, if any, that come before the first three to be level.
fn count_first_outliers(page: Page, looks: [Look]) -> Size {
  for count in 0..min(most_outliers + 1, looks.size - most_outliers) {
    run = looks[count..count + most_outliers + 1]
    if run.all(look => page.is_level(run[0].at, look.at)) { return count }
  }

  0
}

// Returns where each look was.
pub fn assign_lines(layout: Layout, trial: Span, looks: [Look]) -> List<OnLine> {
  claim result.size == looks.size

  page = Page(layout)
  idle_count = count_idle(page, looks.map(look => look.at))
  idle_time = looks[..idle_count].sum(look => look.span.duration())
  reading = Reading { looks: looks[idle_count..], start: trial.start + idle_time }

  // A first drift that's within reach needs no guess. A larger one may be right too, and the looks
  // that each guess leaves off the text decide.
  var best = follow(page, looks, reading, 0)
  for guess in guess_first_drifts(page, reading) {
    most_off_text = count_off_text(best[idle_count..]) - convincing_look_count
    if most_off_text < 0 { break }
    other = follow(page, looks, reading, guess)
    if count_off_text(other[idle_count..]) <= most_off_text { best = other }
  }

  best
}

fn count_off_text(looks: [OnLine]) -> Size { looks.count(look => look.line is none) }
