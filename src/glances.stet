// Gives every look its line once the reading has been found, and tells which were only glances.
//
// The search can't do this as it goes. A look outside the text may be a glance or the start of a
// slip, and only later looks show which. So the drift is followed again here, along the winning
// account, and without the glances that it took for reading.
import ./estimate { Estimate }
import ./geometry { Page, Stop }
import ./line_search { most_outliers }
import ./looks { Look }
import ./onset

// `line` is none for a look that's off the text. A glance is over half a line from any, and isn't
// reading that had slipped.
pub data Corrected { line: Size?, is_glance: Bool }

// `stops` has one for each look that the search took for reading, and none for each other.
pub fn correct(page: Page, looks: [Look], stops: [Stop?], guess: Estimate) -> List<Corrected> {
  claim result.size == looks.size

  first_stop = stops.find_where(stop => stop is not none) else stops.size
  early = onset.in_hindsight(page, guess, stops)
  var found = List.filled_by(first_stop, i => correct_one(page, early, looks[i], stops[i..]))

  var estimate = guess
  for index in first_stop..looks.size {
    corrected = correct_one(page, estimate, looks[index], stops[index..])
    found.push(corrected)
    if stops[index] is some(stop) and not corrected.is_glance { _ = estimate.learn(page, stop) }
  }

  found
}

// `stops` begins with the look's own. If it has none, it goes to the nearest line.
fn correct_one(page: Page, estimate: Estimate, look: Look, stops: [Stop?]) -> Corrected {
  drift = estimate.drift_at(page, look.at)
  Corrected {
    line: stops[0]?.line else page.line_at(look.at, drift),
    is_glance: page.is_outside(look.at, drift) and not is_lasting(page, stops),
  }
}

// Whether the first look is a stop, and the drift that it suggests isn't seen to be gone again two
// looks later.
fn is_lasting(page: Page, stops: [Stop?]) -> Bool {
  stop = stops[0] else return false
  some(some(later)) = stops.get(most_outliers) else return true
  (page.offset(stop.at, stop.line) - page.offset(later.at, later.line)).abs() <= page.half_line()
}
