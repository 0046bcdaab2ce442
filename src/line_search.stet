// Decides which looks were reading, and on which lines.
//
// No look settles its own line. Several accounts of the reading are kept, each with its own
// estimate of the drift, and the least surprising one wins. An account may call any look an
// outlier, which is out of place and says nothing about the drift. So the reading that follows one
// outweighs it.
import ./doubts { quickest_word }
import ./estimate { Estimate }
import ./geometry { Page, Stop }
import ./layout { Line }
import ./looks { Look }

// One or two looks in a row may just be out of place.
pub const most_outliers = 2

const most_accounts = 6

// What an account is charged for each of these, on the scale of `Estimate.learn`. Two outliers have
// to cost less than a drift that slips by a whole line, and a line of them more than any slip
// that's within reach.
const outlier_cost = 5.0
const absence_cost = 1.0      // For each further look, while the eye stays off the text.
const leap_cost = 2.0         // For a move that doesn't carry on the reading.
const head_start_cost = 5.0   // For beginning on a line that the reader hasn't had time to get to.
const coincidence_cost = 2.0  // For a slip of over half a line, along with either of the last two.

// The looks from the reader's first step on, and when the time that they've had for reading began.
pub data Reading { looks: [Look], start: Int }

// Whether the reader has had time to get to the line, by the start of the look.
pub fn Reading.could_be_on(self, line: Line, look: Look) -> Bool {
  line.first_word <= (look.span.start - @start) / quickest_word
}

// A look's line in some account, or none if it's an outlier there. Accounts share most of their
// past, and copying it for each look would take too long. So the choices are kept in one list,
// where `previous` is the index of the choice for the look before.
data Choice { line: Size?, previous: Size? }

// One way of explaining the looks so far. `outlier_count` is how many have come since `last_stop`,
// and `last_choice` is an index in the list of choices.
data Account {
  estimate: Estimate,
  cost: F64 = 0.0,
  last_stop: Stop? = none,
  outlier_count: Size = 0,
  last_choice: Size? = none,
}

// Returns the least surprising account of each look, which is none for an outlier.
pub fn find_stops(page: Page, reading: Reading, first: Estimate) -> List<Stop?> {
  var accounts: List<Account> = [Account { estimate: first }]
  var branches = List<Account>(), choices = List<Choice>()
  for look in reading.looks {
    branches.clear()
    for account in accounts { account.branch(page, reading, look, edit branches) }

    branches.sort_by(account => account.cost)
    branches.truncate(most_accounts)
    swap(edit accounts, edit branches)
    for edit account in accounts { account.record_choice(edit choices) }
  }

  var stops = List<Stop?>(), index = accounts[0].last_choice
  for look in reverse reading.looks {
    choice = choices[index else panic("an account has a choice for every look")]
    stops.push(choice.line.map(line => Stop { at: look.at, line }))
    index = choice.previous
  }

  stops.reversed()
}

// Adds each way in which the account can explain one more look: as an outlier, or as reading on a
// line within reach.
fn Account.branch(self, page: Page, reading: Reading, look: Look, edit found: List<Account>) {
  drift = @estimate.drift_at(page, look.at)
  nearest = page.line_at(look.at, drift)
  is_absent = nearest is none and @outlier_count >= most_outliers
  found.push(Account {
    ..self,
    cost: @cost + if is_absent { absence_cost } else { outlier_cost },
    outlier_count: @outlier_count + 1,
  })

  middle = nearest else return
  for line in max(middle - 1, 0)..min(middle + 2, page.layout.lines.size) {
    (stop, distance) = (Stop { at: look.at, line }, page.distance(look.at, line, drift))
    if distance > page.reach() { continue }

    move_cost = match @last_stop {
      some(last) => if page.carries_on(last, stop) { 0.0 } else { leap_cost }
      none => if reading.could_be_on(page.layout.lines[line], look) { 0.0 } else { head_start_cost }
    }

    // A slip seldom comes just as the eye does something unusual.
    slip_cost = if move_cost > 0.0 and distance > page.half_line() { coincidence_cost } else { 0.0 }
    var estimate = @estimate
    cost = @cost + move_cost + slip_cost + estimate.learn(page, stop)
    found.push(Account { estimate, cost, last_stop: stop, last_choice: @last_choice })
  }
}

// Adds what the account made of its latest look to the list.
fn Account.record_choice(edit self, edit choices: List<Choice>) {
  line = if @outlier_count == 0 { @last_stop?.line } else { none }
  choices.push(Choice { line, previous: @last_choice })
  @last_choice = choices.size - 1
}
