// These tests break each rule in `State.rules` on purpose, which the commands never do.
import ./analysis { analyze }
import ./pages { page }
import ./recording { Recording }
import ./timing { Span }

fn run_trial(edit state: State, span: Span) {
  _ = state.begin_trial("ann", Running { text: "horse", start: span.start })
  result = analyze(page(1), Recording(span, 250, []), 15)
  state.end_trial("ann", Trial { text: "horse", span }, result)
}

// Returns whether the rules allow this edit, starting from a State with one ended trial.
fn is_allowed(make_edit: fn(edit State) fails Rejection) -> Bool {
  var before = State {}
  before.add_text("horse", page(1))
  before.open_session("ann", "booth", 250)
  run_trial(edit before, Span { start: 0, end: 10 })

  var after = copy before, tx = saved_state.fake_tx("", Moment.epoch())
  make_edit(edit after)
  saved_state.run_rules(before, after, edit tx)
  tx.broken_rule is none
}

test "a trial can be added, but its analysis and its text can't then change" {
  expect is_allowed(state => run_trial(edit state, Span { start: 10, end: 20 }))
  expect not is_allowed(state => state.texts.put("horse", page(2)))
  expect not is_allowed(state => state.analyses.remove(("ann", 1)))
  expect not is_allowed(state => {
    _ = state.analyses.update(("ann", 1), analysis => analysis.gaps.clear())
  })
}
