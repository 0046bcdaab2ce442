// These tests break each rule in `State.rules` on purpose, which the commands never do.
import ./analysis { analyze }
import ./pages { page }
import ./recording { Recording }
import ./regions { Region }
import ./timing { Span }

const first = Span { start: 0, end: 10 }
const second = Span { start: 10, end: 20 }

fn analysis_of(span: Span, line_count: Size = 1) -> Analysis {
  analyze(page(line_count), Recording(span, 250, []), 15)
}

fn run_trial(edit state: State, span: Span) {
  _ = state.begin_trial("ann", Running { text: "horse", start: span.start })
  state.end_trial("ann", Trial { text: "horse", span }, analysis_of(span))
}

fn region_up_to(last: Size) -> Definition {
  Definition("i1", "hard", [Region { name: "all", first: 0, last }])
}

// Returns the rule that this edit breaks, starting from a State with one ended trial and one study.
fn broken_by(make_edit: fn(edit State) fails Rejection) -> Text {
  var before = State {}
  before.add_text("horse", page(1))
  before.open_session("ann", "booth", 250, is_named: false)
  run_trial(edit before, first)
  before.define_regions("g", "horse", region_up_to(9))

  var after = copy before, tx = saved_state.fake_tx("", Moment.epoch())
  make_edit(edit after)
  saved_state.run_rules(before, after, edit tx)
  "{tx.broken_rule?.text() else "none"}"
}

test "a trial can be added, but its analysis and its text can't then change" {
  expect broken_by(state => run_trial(edit state, second)) == "none"
  expect broken_by(state => state.texts.put("horse", page(2))) == "a text never changes"

  rule = "a trial's analysis is never changed or removed"
  expect broken_by(state => state.analyses.remove(("ann", 1))) == rule
  expect broken_by(state => {
    _ = state.analyses.update(("ann", 1), analysis => analysis.gaps.clear())
  }) == rule
}

fn session_with(
  trials: [Span],
  tracker: Name = "booth",
  rate: Rate = 250,
  is_named: Bool = false,
) -> Session {
  var session = Session(tracker, rate, is_named)
  for span in trials {
    _ = session.begin(Running { text: "horse", start: span.start })
    _ = session.end(Trial { text: "horse", span })
  }

  session
}

test "an ended trial can't be dropped from its session, or moved" {
  rule = "a session keeps its settings and its ended trials"
  expect broken_by(state => state.sessions.remove("ann")) == rule

  changed = each(
    session_with([]),
    session_with([second]),
    session_with([first], tracker: "annex"),
    session_with([first], rate: 500),
    session_with([first], is_named: true),
  )
  expect broken_by(state => state.sessions.put("ann", changed)) == rule
}

test "a trial and its analysis are only saved together" {
  name: Name = each("ann", "bo")
  expect broken_by(state => state.sessions.put(name, session_with([first, second])))
    == "a trial that ends has an analysis"
  expect broken_by(state => state.analyses.insert((name, each(0, 2)), analysis_of(second)))
    == "an analysis belongs to an ended trial"
}

test "a trial can't be given the analysis of another time or text" {
  wrong = each(analysis_of(first), analysis_of(second, line_count: 2))
  expect broken_by(state => {
    _ = state.begin_trial("ann", Running { text: "horse", start: second.start })
    state.end_trial("ann", Trial { text: "horse", span: second }, wrong)
  }) == "an analysis fits its trial's time and text"
}

test "a definition can't change, or reach outside its text" {
  rule = "a study's definition is never changed or removed"
  expect broken_by(state => state.definitions.remove(("g", "horse"))) == rule
  expect broken_by(state => state.definitions.put(("g", "horse"), region_up_to(8))) == rule

  (text, last) = each(("horse", 10), ("pony", 0))
  expect broken_by(state => state.definitions.insert(("h", text), region_up_to(last)))
    == "a study's regions are inside their text"
}

test "there's room for 100,000 definitions, and they can then still be sent again" {
  var state = State {}
  state.add_text("horse", page(1))
  definition = region_up_to(0)
  for study in 0..100_000 { state.define_regions("s{study}", "horse", definition) }

  expect state.define_regions("another", "horse", definition) fails :full
  expect state.define_regions("s0", "horse", region_up_to(1)) fails :exists
  state.define_regions("s0", "horse", definition)
}
