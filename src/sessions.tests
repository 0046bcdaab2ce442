fn Session.begin_at(edit self, start: Time) -> Int { @begin(Running { text: "horse", start }) }

fn Session.end_at(edit self, end: Time) -> Int {
  (number, trial) = @trial_ending_at(end)
  _ = @end(trial)
  number
}

test "a trial may begin as the one before it ends, but no sooner" {
  var session = Session("booth", 500, is_named: false)
  expect session.begin_at(10) == 1
  expect session.begin_at(15) fails :running
  expect session.end_at(10) fails :order
  expect session.end_at(20) == 1
  expect session.end_at(30) fails :idle
  expect session.begin_at(19) fails :order
  expect session.begin_at(20) == 2
}

test "a repeated marker changes nothing, even once the next trial has begun" {
  var session = Session("booth", 500, is_named: false)
  expect session.begin_at(10) == 1 and session.begin_at(10) == 1
  expect session.end_at(20) == 1 and session.begin_at(30) == 2
  before = copy session
  expect session.end_at(20) == 1
  expect session == before
}

test "a session is full after its last trial" {
  var session = Session("booth", 500, is_named: false)
  for i in 0..max_trials { expect session.begin_at(i) == session.end_at(i + 1) }

  expect session.begin_at(max_trials) fails :full
}
