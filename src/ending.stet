// Ends a trial: waits for its last samples, analyzes them and saves the result.
import cores
import tasks
import server/listener
import server/rules
import ./analysis { Analysis }
import ./feeds { Feeds }
import ./looks { Radius }
import ./recording { Recording }
import ./sessions { Trial }
import ./state { database, State }
import ./timing { Rate, Time }
import ./units { Name }

const wait_for_stream = 2s
const wait_for_stragglers = 50ms
const poll_interval = 10ms

// Returns the trial's number. If a shutdown cuts this short, the trial is left running, and isn't
// saved with some of its samples missing.
pub fn end_trial(name: Name, end: Time, radius: Radius) -> Int {
  // **Rule 5.** What's saved for a session's trial is the analysis of that session's samples,
  // against the trial's own text.
  claim before save(saved_name, saved_trial, saved) {
    saved_name == name
      and last Feeds.samples_in(_, name, saved_trial.span) returned found
      and last State.text(_, saved_trial.text) returned text
      and any rate: Rate {
        saved == analysis.analyze(text, Recording(saved_trial.span, rate, found), radius)
      }
  }

  session = database.state().session(name)
  (number, trial) = session.trial_ending_at(end)
  if number <= session.trials.size { return number }

  wait_for_samples(session.tracker, name, end)
  samples = Feeds.samples_in(session.tracker, name, trial.span)
  layout = database.state().text(trial.text)

  // This runs on another thread, so that datagrams are still received meanwhile.
  result = cores.compute(
    () => analysis.analyze(layout, Recording(trial.span, session.rate, samples), radius)
  ) else fail listener.EndReason.aborted

  save(name, trial, result)
  number
}

fn save(name: Name, trial: Trial, result: Analysis) {
  database.change(rules.no_caller(), (state, _) => state.end_trial(name, trial, result))
}

// The marker can overtake the samples, and datagrams can overtake each other.
fn wait_for_samples(tracker: Name, session: Name, end: Time) {
  deadline = Clock.monotonic() + wait_for_stream
  while Clock.monotonic() < deadline {
    if Feeds.status(tracker, session).latest is some(latest) and latest >= end { break }
    pause(poll_interval)
  }

  pause(wait_for_stragglers)
}

fn pause(time: Duration) {
  if tasks.sleep(time) is not :woke { fail listener.EndReason.aborted }
}
