// Assigns looks to lines of text, despite vertical drift: the distance from a line down to where
// the tracker reports a look at it.
//
// Drift grows with time, and often with x too. The long sweeps back to the left margin tell those
// apart, since they undo only the second. No look settles its own line: several accounts of the
// reading are kept, each with its own estimate of the drift, and the least surprising one wins. So
// the reading that follows a stray look outweighs it.
import ./doubts { quickest_word }
import ./estimate { Estimate }
import ./geometry { Page, Stop }
import ./layout { Layout, Line }
import ./looks { Look }
import ./samples { Point }
import ./timing { Span }

// How many more looks it has to put on the text, for a large drift at the start to be believed.
const convincing_look_count = 3

// One or two looks in a row may just be out of place.
const most_strays = 2

const most_accounts = 6

// What an account is charged for each of these, on the scale of `Estimate.learn`. Two strays have
// to cost less than a drift that slips by a whole line, and a line of them more than any slip
// that's within reach.
const stray_cost = 5.0
const leap_cost = 2.0
const absence_cost = 1.0  // For each further look, while the eye stays off the text.

// Counts the looks before the first step. They're wherever the eye happened to be when the text
// appeared, so they say nothing about the drift.
fn count_idle(page: Page, points: [Point]) -> Size {
  for index in 1..points.size {
    if page.is_step(points[index - 1], points[index]) { return index - 1 }
  }

  0
}

// A look's line in some account, or none if it's a stray there. `previous` is the index of that
// account's choice for the look before.
data Choice { line: Size?, previous: Size? }

// One way of explaining the looks so far. `stray_count` is how many have come since `last_stop`.
data Account {
  estimate: Estimate,
  cost: F64 = 0.0,
  last_stop: Stop? = none,
  stray_count: Size = 0,
  choice: Choice = Choice { line: none, previous: none },
}

// The looks from the reader's first step on, and when the time that they've had for reading began.
data Reading { looks: [Look], start: Int }

// Whether the reader has had time to get to the line, by the start of the look.
fn Reading.could_be_on(self, line: Line, look: Look) -> Bool {
  line.first_word <= (look.span.start - @start) / quickest_word
}

// Adds each way in which the account can explain one more look: as a stray, or as reading on a line
// within reach.
fn branch(page: Page, reading: Reading, look: Look, from: Account, edit found: List<Account>) {
  drift = from.estimate.drift_at(page, look.at)
  nearest = page.line_at(look.at, drift)
  is_absent = nearest is none and from.stray_count >= most_strays
  found.push(Account {
    ..from,
    cost: from.cost + if is_absent { absence_cost } else { stray_cost },
    stray_count: from.stray_count + 1,
    choice: Choice { ..from.choice, line: none },
  })

  middle = nearest else return
  for line in max(middle - 1, 0)..min(middle + 2, page.layout.lines.size) {
    (stop, distance) = (Stop { at: look.at, line }, page.distance(look.at, line, drift))
    if distance > page.reach() { continue }

    move_cost = match from.last_stop {
      some(last) => if page.carries_on(last, stop) { 0.0 } else { leap_cost }
      none => if reading.could_be_on(page.layout.lines[line], look) { 0.0 } else { stray_cost }
    }

    // A slip seldom comes just as the eye leaps.
    slip_cost = if move_cost > 0.0 and distance > page.half_line() { leap_cost } else { 0.0 }
    var estimate = from.estimate
    cost = from.cost + move_cost + slip_cost + estimate.learn(page, stop)
    found.push(Account { estimate, cost, last_stop: stop, choice: Choice { ..from.choice, line } })
  }
}

// Returns the least surprising account of each look, which is none for a stray.
fn find_stops(page: Page, reading: Reading, first: Estimate) -> List<Stop?> {
  var accounts: List<Account> = [Account { estimate: first }]
  var branches = List<Account>(), choices = List<Choice>()
  for look in reading.looks {
    branches.clear()
    for account in accounts {
      choices.push(account.choice)
      from = Account { ..account, choice: Choice { line: none, previous: choices.size - 1 } }
      branch(page, reading, look, from, edit branches)
    }

    branches.sort_by(account => account.cost)
    branches.truncate(most_accounts)
    swap(edit accounts, edit branches)
  }

  var stops = List<Stop?>(), choice = accounts[0].choice
  for look in reverse reading.looks {
    stops.push(choice.line.map(line => Stop { at: look.at, line }))
    choice = choices[choice.previous else panic("every look had a choice before it")]
  }

  stops.reversed()
}

// `line` is none for a look that's off the text. `ends_sweep` says that a sweep landed there.
// `is_glance` says that it was over half a line from any, and wasn't reading that had slipped.
pub data OnLine { line: Size?, ends_sweep: Bool, is_glance: Bool }

// Whether the look is a stray, or the drift that it suggests is gone again two looks later.
fn is_passing(page: Page, stops: [Stop?], index: Size) -> Bool {
  stop = stops[index] else return true
  some(some(later)) = stops.get(index + most_strays) else return false
  (page.offset(stop.at, stop.line) - page.offset(later.at, later.line)).abs() > page.half_line()
}

// Places all of the looks, of which the reading's come last. Any that isn't taken for reading goes
// to the line that's nearest once it's corrected, and doesn't change the drift.
fn follow(page: Page, looks: [Look], reading: Reading, first_drift: Int) -> List<OnLine> {
  claim result.size == looks.size

  var estimate = Estimate(page.in_lines(first_drift))
  idle = List<Stop?>.filled(looks.size - reading.looks.size, none)
  stops = idle + find_stops(page, reading, estimate)

  // The looks before the first stop are corrected as the first few stops are.
  var opening = copy estimate
  for stop in stops.filter_map(it => it).first_items(most_strays + 1) {
    _ = opening.learn(page, stop)
  }

  first_stop = stops.find_where(stop => stop is not none) else 0
  var found = List<OnLine>(), previous: Point? = none
  for index, look in looks {
    drift = (if index < first_stop { opening } else { estimate }).drift_at(page, look.at)
    line = stops[index]?.line else page.line_at(look.at, drift)
    ends_sweep = previous is some(from) and page.is_sweep(from, look.at)
    is_glance = page.is_outside(look.at, drift) and is_passing(page, stops, index)
    found.push(OnLine { line, ends_sweep, is_glance })
    if line is none or is_glance { continue }
    previous = look.at
    _ = estimate.learn(page, stops[index] else continue)
  }

  found
}

// The reading's first look near the margin may be on any line that the reader has had time to get
// to, and each of those gives a guess at the drift. Returns the smallest first.
fn guess_first_drifts(page: Page, reading: Reading) -> List<Int> {
  looks = reading.looks[count_first_strays(page, reading.looks)..]
  start = looks.first_where(look => page.is_near_margin(look.at)) else return []
  page.layout.lines
    .filter(line => reading.could_be_on(line, start))
    .map(line => start.at.y - line.middle)
    .filter(guess => guess.abs() <= 2 * page.line_spacing)
    .sorted_by(guess => guess.abs())
}

// Counts the one or two looks, if any, that come before the first three to be level.
fn count_first_strays(page: Page, looks: [Look]) -> Size {
  for count in 0..min(most_strays + 1, looks.size - most_strays) {
    run = looks[count..count + most_strays + 1]
    if run.all(look => page.is_level(run[0].at, look.at)) { return count }
  }

  0
}

// Returns where each look was.
pub fn assign_lines(layout: Layout, trial: Span, looks: [Look]) -> List<OnLine> {
  claim result.size == looks.size

  page = Page(layout)
  idle_count = count_idle(page, looks.map(look => look.at))
  idle_time = looks[..idle_count].sum(look => look.span.duration())
  reading = Reading { looks: looks[idle_count..], start: trial.start + idle_time }

  // A first drift that's within reach needs no guess. A larger one may be right too, and the looks
  // that each guess leaves off the text decide.
  var best = follow(page, looks, reading, 0)
  for guess in guess_first_drifts(page, reading) {
    most_off_text = count_off_text(best[idle_count..]) - convincing_look_count
    if most_off_text < 0 { break }
    other = follow(page, looks, reading, guess)
    if count_off_text(other[idle_count..]) <= most_off_text { best = other }
  }

  best
}

fn count_off_text(looks: [OnLine]) -> Size { looks.count(look => look.line is none) }
