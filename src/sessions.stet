// A session is one volunteer's sitting at one tracker. Its trials follow one another on that
// tracker's clock, and are numbered from 1.
must not panic

import bytes { Bytes }
import ./rejection { Rejection }
import ./timing { Rate, Span, Time }
import ./units { Name }

pub const max_trials = 2_000

pub data Trial { text: Name, span: Span }
pub data Running { text: Name, start: Time }

pub type Session {
  pub readonly tracker: Name,
  pub readonly rate: Rate,
  pub readonly is_named: Bool = false,    // It takes only datagrams that name it.
  pub readonly trials: List<Trial> = [],  // Those that have ended.
  pub readonly running: Running? = none,
}
  // **Rule 2.** Each trial ends before the next begins.
  claim every i in 1..@trials.size { @trials[i - 1].span.end <= @trials[i].span.start }
  claim if @running is some(running) and @trials.last() is some(last) {
    last.span.end <= running.start
  }

pub Session is Bytes

pub fn Session.new(tracker: Name, rate: Rate, is_named: Bool) -> Session {
  claim result.trials.is_empty()

  Session { tracker, rate, is_named }
}

// Whether this is the earlier session, with nothing about its ended trials lost or changed.
pub fn Session.continues(self, earlier: Session) -> Bool {
  @tracker == earlier.tracker
    and @rate == earlier.rate
    and @is_named == earlier.is_named
    and @trials.size >= earlier.trials.size
    and @trials[..earlier.trials.size] == earlier.trials
}

// Returns the new trial's number. Repeating the marker does nothing, so it's safe to retry.
pub fn Session.begin(edit self, trial: Running) -> Int fails Rejection {
  claim @trials == old @trials
  claim if succeeds { @running == trial }

  if @running is some(running) and running != trial { fail :running }
  if @trials.last() is some(last) and trial.start < last.span.end { fail :order }
  if @trials.size >= max_trials { fail :full }
  @running = trial
  @trials.size + 1
}

// Returns the trial that an end marker at this time is for, and its number. If the marker is a
// repeat, that trial has already ended.
pub fn Session.trial_ending_at(self, end: Time) -> (Int, Trial) fails Rejection {
  if @trials.find_last_where(trial => trial.span.end == end) is some(index) {
    return (index + 1, @trials[index])
  }

  Running { text, start } = @running else fail :idle
  if end <= start { fail :order }
  (@trials.size + 1, Trial { text, span: Span { start, end } })
}

// Returns false if the trial has already ended in just this way.
pub fn Session.end(edit self, trial: Trial) -> Bool fails Rejection {
  claim if succeeds and result { @trials == old @trials + [trial] } else { @trials == old @trials }

  if @trials.has(trial) { return false }
  if @running != (Running { text: trial.text, start: trial.span.start }) { fail :idle }
  @running = none
  @trials.push(trial)
  true
}
