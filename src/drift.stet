// Assigns looks to lines of text, despite vertical drift: the distance from a line down to where
// the tracker reports a look at it.
//
// Drift grows with time, and often with x too. The long sweeps back to the left margin tell those
// apart, since they undo only the second. `onset` guesses the drift at the start, `line_search`
// finds the reading from each guess, and `glances` places the looks around that reading.
import ./estimate { Estimate }
import ./geometry { Page, Stop }
import ./glances { Corrected }
import ./layout { Layout }
import ./line_search { Reading }
import ./looks { Look }
import ./onset
import ./samples { Point }
import ./timing { Span }

// How many more looks it has to put on the text, for a large drift at the start to be believed.
const convincing_look_count = 3

// `line` and `is_glance` are as in `Corrected`. `ends_sweep` says that a sweep landed there.
pub data OnLine { line: Size?, ends_sweep: Bool, is_glance: Bool }

// Returns where each look was.
pub fn assign_lines(layout: Layout, trial: Span, looks: [Look]) -> List<OnLine> {
  claim result.size == looks.size

  page = Page(layout)
  reading = onset.find_reading(page, trial, looks)

  // A first drift that's within reach needs no guess. A larger one may be right too, and the looks
  // that each guess leaves off the text decide.
  var best = follow(page, looks, reading, 0)
  for guess in onset.guess_drifts(page, reading) {
    most_off_text = count_off_text(best, reading) - convincing_look_count
    if most_off_text < 0 { break }
    other = follow(page, looks, reading, guess)
    if count_off_text(other, reading) <= most_off_text { best = other }
  }

  mark_sweeps(page, looks, best)
}

// Places all of the looks, of which the reading's come last.
fn follow(page: Page, looks: [Look], reading: Reading, first_drift: Int) -> List<Corrected> {
  claim result.size == looks.size

  guess = Estimate(page.in_lines(first_drift))
  idle = List<Stop?>.filled(looks.size - reading.looks.size, none)
  glances.correct(page, looks, idle + line_search.find_stops(page, reading, guess), guess)
}

fn count_off_text(found: [Corrected], reading: Reading) -> Size {
  found.last_items(reading.looks.size).count(look => look.line is none)
}

// A sweep starts from the last look that was neither off the text nor a glance.
fn mark_sweeps(page: Page, looks: [Look], found: [Corrected]) -> List<OnLine> {
  var marked = List<OnLine>(), previous: Point? = none
  for index, look in looks {
    Corrected { line, is_glance } = found[index]
    ends_sweep = previous is some(from) and page.is_sweep(from, look.at)
    marked.push(OnLine { line, ends_sweep, is_glance })
    if line is not none and not is_glance { previous = look.at }
  }

  marked
}
