// The stored data, and the rules that every change to it has to follow.
import server/saved_state
import server/store
import ./analysis { Analysis }
import ./layout { Layout }
import ./quality { Quality }
import ./regions { Definition }
import ./rejection { Rejection }
import ./sessions { Running, Session, Trial }
import ./timing { Rate }
import ./units { Name }

const max_texts = 100_000
const max_sessions = 10_000
const max_definitions = 100_000

data Tracker { session: Name }  // The session that was opened on it last.

// An analysis is kept under its session's name and its trial's number.
data AnalysisIndexes { unusable: store.Index<(Name, Int)> }

AnalysisIndexes is store.Indexes<(Name, Int), Analysis> {
  fn add_keys(edit self, id: (Name, Int), analysis: Analysis) {
    if analysis.quality.verdict is not :usable { @unusable.add(id) }
  }
}

pub type State {
  texts: store.Table<Name, Layout> = store.Table(max_rows: max_texts),
  trackers: store.Table<Name, Tracker> = store.Table(),
  pub readonly sessions: store.Table<Name, Session> = store.Table(max_rows: max_sessions),
  analyses: store.Table<(Name, Int), Analysis, store.InMemory, AnalysisIndexes> = store.Table(),

  // A definition is kept under its study's name and its text's.
  definitions: store.Table<(Name, Name), Definition> = store.Table(max_rows: max_definitions),
}

pub State is store.Tables

pub const database = saved_state.Database<State>.new()

pub State is saved_state.Stored {
  fn rules(before: State, after: State, edit tx: saved_state.Tx) {
    State { texts, sessions, analyses, definitions, .. } = after
    texts_are_fixed = texts.all_old_rows(before.texts, _ => false)
    kept_texts_are_fixed = tx.keeps_rule("a text never changes", texts_are_fixed)
    proved require kept_texts_are_fixed

    // **Rule 6.**
    analyses_are_fixed = analyses.all_old_rows(before.analyses, _ => false)
    kept_analyses_are_fixed =
      tx.keeps_rule("a trial's analysis is never changed or removed", analyses_are_fixed)
    proved require kept_analyses_are_fixed

    trials_are_kept = sessions.all_changes(before.sessions, (_, was, now) => {
      earlier = was else return true
      now is some(later) and later.continues(earlier)
    })

    kept_trials_are_kept =
      tx.keeps_rule("a session keeps its settings and its ended trials", trials_are_kept)
    proved require kept_trials_are_kept

    trials_are_analyzed = sessions.all_changes(before.sessions, (name, was, now) => {
      later = now else return true
      every number in (was?.trials.size else 0) + 1..later.trials.size + 1 {
        analyses.has((name, number))
      }
    })

    kept_trials_are_analyzed =
      tx.keeps_rule("a trial that ends has an analysis", trials_are_analyzed)
    proved require kept_trials_are_analyzed

    analyses_have_trials = analyses.all_changes(before.analyses, ((name, number), _, _) => {
      sessions.get(name) is some(session) and 1 <= number <= session.trials.size
    })

    kept_analyses_have_trials =
      tx.keeps_rule("an analysis belongs to an ended trial", analyses_have_trials)
    proved require kept_analyses_have_trials

    analyses_fit = analyses.all_changes(before.analyses, ((name, number), _, now) => {
      now is some(analysis)
        and sessions.get(name) is some(session)
        and session.trials.get(number - 1) is some(trial)
        and texts.get(trial.text) is some(text)
        and analysis.is_of(text, trial.span)
    })

    tx.guard_rule("an analysis fits its trial's time and text", analyses_fit)

    definitions_are_fixed = definitions.all_old_rows(before.definitions, _ => false)
    kept_definitions_are_fixed =
      tx.keeps_rule("a study's definition is never changed or removed", definitions_are_fixed)
    proved require kept_definitions_are_fixed

    definitions_fit = definitions.all_changes(before.definitions, ((_, name), _, now) => {
      now is some(definition) and texts.get(name) is some(text) and definition.fits(text.words.size)
    })

    kept_definitions_fit = tx.keeps_rule("a study's regions are inside their text", definitions_fit)
    proved require kept_definitions_fit
  }
}

// ## Texts

pub fn State.text(self, name: Name) -> Layout fails Rejection {
  @texts.get(name) else fail :missing
}

// Adding the same text again does nothing, so an experiment can send its texts at every start.
pub fn State.add_text(edit self, name: Name, layout: Layout) fails Rejection {
  if @texts.get(name) is some(known) {
    if known != layout { fail :exists }
    return
  }

  if @texts.size() >= max_texts { fail :full }
  @texts.insert(name, layout)
}

// ## Sessions

pub fn State.session(self, name: Name) -> Session fails Rejection {
  @sessions.get(name) else fail :missing
}

pub fn State.session_on(self, tracker: Name) -> Name? { @trackers.get(tracker)?.session }

// A tracker has one session at a time, so this closes its last one. Opening the same session again
// does nothing.
pub fn State.open_session(edit self, name: Name, tracker: Name, rate: Rate, is_named: Bool)
    fails Rejection {
  if @sessions.get(name) is some(known) {
    if known.tracker != tracker or known.rate != rate or known.is_named != is_named { fail :exists }
    if @session_on(tracker) != name { fail :closed }
    return
  }

  if @session_on(tracker) is some(last) and @session(last).running is not none { fail :running }
  if @sessions.size() >= max_sessions { fail :full }
  @sessions.insert(name, Session(tracker, rate, is_named))
  @trackers.put(tracker, Tracker { session: name })
}

// ## Trials

// Returns the trial's number.
pub fn State.begin_trial(edit self, name: Name, trial: Running) -> Int fails Rejection {
  var session = @session(name)
  if @session_on(session.tracker) != name { fail :closed }
  if not @texts.has(trial.text) { fail :missing }
  number = session.begin(trial)
  @sessions.put(name, session)
  number
}

// If the trial has already ended in the same way, its first analysis stands.
pub fn State.end_trial(edit self, name: Name, trial: Trial, analysis: Analysis) fails Rejection {
  // **Rule 6.** A running trial can be ended, and it's then the last, with this analysis.
  claim if (old @sessions).row(name) is some(earlier) and not earlier.trials.has(trial) {
    if earlier.running is some(running)
        and running.text == trial.text
        and running.start == trial.span.start {
      succeeds
        and @sessions.row(name) is some(later)
        and later.trials == earlier.trials + [trial]
        and @analyses.row((name, later.trials.size)) == analysis
    }
  }

  var session = @session(name)
  if not session.end(trial) { return }
  @analyses.insert((name, session.trials.size), analysis)
  @sessions.put(name, session)
}

pub fn State.analysis(self, session: Name, number: Int) -> Analysis fails Rejection {
  @analyses.get((session, number)) else fail :missing
}

pub fn State.quality(self, session: Name, number: Int) -> Quality fails Rejection {
  @analyses.read((session, number), analysis => analysis.quality) else fail :missing
}

pub fn State.unusable_trials(self) -> List<(Name, Int)> {
  @analyses.all_by(it => it.unusable).keys()
}

// ## Studies

// Adding the same definition again does nothing.
pub fn State.define_regions(edit self, study: Name, text: Name, definition: Definition)
    fails Rejection {
  if not definition.fits(@text(text).words.size) { fail :bad }
  if @definitions.get((study, text)) is some(known) {
    if known != definition { fail :exists }
    return
  }

  if @definitions.size() >= max_definitions { fail :full }
  @definitions.insert((study, text), definition)
}

pub fn State.has_study(self, study: Name) -> Bool { @definitions.count_under(study) > 0 }

// Returns each pair of a condition and a region's name that the study defines.
pub fn State.cells(self, study: Name) -> Set<(Name, Name)> {
  var cells = Set<(Name, Name)>()
  for row in @definitions.all().under(study) {
    definition = row.value()
    for region in definition.regions { cells.add((definition.condition, region.name)) }
  }

  cells
}

pub fn State.definition(self, study: Name, text: Name) -> Definition? {
  @definitions.get((study, text))
}
