import ./readings { look_on }

// The trial lasts 1,000 microseconds, so that each threshold is tried to the last one. It has four
// looks, and then one gap.
fn judge_trial(look_time: Int = 150, off_text_count: Int = 0, lost_time: Int = 1) -> Quality {
  placed = List.filled_by(4, i => {
    span = Span { start: i * look_time, end: (i + 1) * look_time }
    look_on(none, span, line: if i < off_text_count { none } else { 0 })
  })

  gap = Gap { span: Span { start: 1_000 - lost_time, end: 1_000 }, kind: :blink }
  judge(Span { start: 0, end: 1_000 }, 1, placed, [gap])
}

expect judge_trial().tracked_percent == 99
expect judge_trial(lost_time: 250).verdict is :usable
expect judge_trial(lost_time: 251).verdict is :lost
expect judge_trial(look_time: 125).verdict is :usable
expect judge_trial(look_time: 124).verdict is :unsteady
expect judge_trial(off_text_count: 1).verdict is :usable
expect judge_trial(off_text_count: 2).verdict is :off_text

test "the longest trial can be judged" {
  trial = Span { start: 0, end: 4_000_000_000_000_000 }
  expect judge(trial, 2, [], [Gap { span: trial, kind: :lost }])
    == Quality { verdict: :lost, tracked_percent: 0 }
}
