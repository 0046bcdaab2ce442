// Works out where a trial's reading begins, and what the drift was then.
//
// A trial opens with any number of idle looks, before the eye first steps along a line. The reading
// starts with that step, though its own first look or two may be outliers. Neither kind is used to
// guess the drift.
//
// All of this goes by positions, before any line is known, and takes no word from a look. That's
// for `placing.count_waiting`, which goes by words once the lines are known, and leaves the drift
// alone. So an idle look may count as reading a word, and a waiting one may help to find the drift.
import ./estimate { Estimate }
import ./geometry { Page, Stop }
import ./line_search { most_outliers, Reading }
import ./looks { Look }
import ./timing { Span }

// The fewest looks that can't all be outliers.
const shortest_run = most_outliers + 1

// Leaves out the idle looks, and the time that they took.
pub fn find_reading(page: Page, trial: Span, looks: [Look]) -> Reading {
  idle_count = count_idle(page, looks)
  idle_time = looks[..idle_count].sum(look => look.span.duration())
  Reading { looks: looks[idle_count..], start: trial.start + idle_time }
}

// Counts the looks before the first step. They're wherever the eye happened to be when the text
// appeared.
fn count_idle(page: Page, looks: [Look]) -> Size {
  for index in 1..looks.size {
    if page.is_step(looks[index - 1].at, looks[index].at) { return index - 1 }
  }

  0
}

// The reading's first look near the margin may be on any line that the reader has had time to get
// to, and each of those gives a guess at the drift. Returns the smallest first.
pub fn guess_drifts(page: Page, reading: Reading) -> List<Int> {
  looks = reading.looks[count_first_outliers(page, reading.looks)..]
  start = looks.first_where(look => page.is_near_margin(look.at)) else return []
  page.layout.lines
    .filter(line => reading.could_be_on(line, start))
    .map(line => start.at.y - line.middle)
    .filter(guess => guess.abs() <= 2 * page.line_spacing)
    .sorted_by(guess => guess.abs())
}

// Counts the one or two looks, if any, that come before the first three to be level.
fn count_first_outliers(page: Page, looks: [Look]) -> Size {
  for count in 0..min(most_outliers + 1, looks.size - most_outliers) {
    run = looks[count..count + shortest_run]
    if run.all(look => page.is_level(run[0].at, look.at)) { return count }
  }

  0
}

// Returns the estimate for the looks before the first stop. No reading comes before them, so it's
// made from the first few stops after them.
pub fn in_hindsight(page: Page, guess: Estimate, stops: [Stop?]) -> Estimate {
  var estimate = guess
  for stop in stops.filter_map(it => it).first_items(shortest_run) {
    _ = estimate.learn(page, stop)
  }

  estimate
}
