// What the looks so far say about the drift, and how sure that is.
//
// The drift is an offset, plus a slant across the text, plus a growth with each look. The offset
// also wanders, which is how a slip is followed. This is a Kalman filter for those three terms.
// Heights are in line spacings, and `across` runs from 0 to 1 over the text's width.
import ./geometry { Page, Stop }
import ./samples { Point }

// How far each thing typically is from what's expected, as a standard deviation. The scatter is
// well above a real reader's, so that no one look counts for much.
const scatter = 0.3
const wander = 0.1
const first_offset = 0.25
const first_slant = 0.5
const first_growth = 0.05

type Terms = [F64; 3]

pub type Estimate { terms: Terms, covariance: [Terms; 3], look_count: F64 = 0.0 }

pub fn Estimate.new(offset: F64) -> Estimate {
  Estimate {
    terms: [offset, 0.0, 0.0],
    covariance: [
      [first_offset * first_offset, 0.0, 0.0],
      [0.0, first_slant * first_slant, 0.0],
      [0.0, 0.0, first_growth * first_growth],
    ],
  }
}

fn dot(a: Terms, b: Terms) -> F64 { a[0] * b[0] + a[1] * b[1] + a[2] * b[2] }

// How much each term counts toward the next look's drift.
fn Estimate.weights(self, across: F64) -> Terms { [1.0, across, @look_count + 1.0] }

// The drift that the next look should have.
fn Estimate.at(self, across: F64) -> F64 { dot(@terms, @weights(across)) }

// Takes in a look that had this drift. Returns how surprising that was: the square of its error, in
// standard deviations.
fn Estimate.add(edit self, across: F64, drift: F64) -> F64 {
  @covariance[0][0] += wander * wander
  (weights, error) = (@weights(across), drift - @at(across))
  pulls = [dot(@covariance[0], weights), dot(@covariance[1], weights), dot(@covariance[2], weights)]
  precision = 1.0 / (dot(pulls, weights) + scatter * scatter)
  for i in 0..3 {
    @terms[i] += pulls[i] * error * precision
    for j in 0..3 { @covariance[i][j] -= pulls[i] * pulls[j] * precision }
  }

  @look_count += 1.0
  error * error * precision
}

// The drift that the next look should have if it's at this point, in pixels.
pub fn Estimate.drift_at(self, page: Page, point: Point) -> Int {
  pixels = @at(page.across(point)) * F64(page.line_spacing)
  pixels.round().to_int() else panic("an estimate stays near the looks that it was made from")
}

// Takes in the stop's drift, and returns how surprising that was.
pub fn Estimate.learn(edit self, page: Page, stop: Stop) -> F64 {
  @add(page.across(stop.at), page.in_lines(page.offset(stop.at, stop.line)))
}

test "an offset, a slant and a growth are told apart, and stay so over the most looks" {
  (offset, slant, growth) = (each(-0.5, 0.5), each(-0.7, 0.0, 0.7), each(0.0, 0.0001, 0.05))
  var estimate = Estimate(0.0)
  for count in 0..each(200, 300_000) {
    across = F64(count % 10) / 9.0
    drift = offset + slant * across + growth * F64(count)
    if count >= 100 { expect (estimate.at(across) - drift).abs() < 0.05 }
    _ = estimate.add(across, drift)
  }
}
