// The replies that researchers read. Each is "OK", a count, and then that many lines.
import ./analysis { Analysis }
import ./means { Mean }
import ./quality { Quality }
import ./region_measures { RegionMeasure }
import ./regions { Definition }
import ./state { State }
import ./studies
import ./timing { Span }
import ./units { Name }

pub data TrialId { session: Name, number: Int }

pub type Query =
  | sessions
  | trials(session: Name)
  | unusable
  | gaps(TrialId)
  | looks(TrialId)
  | words(TrialId)
  | table(study: Name)
  | means(study: Name)

pub fn answer(state: State, query: Query) -> Text {
  match query {
    :sessions => list_sessions(state)
    :trials(session) => list_trials(state, session)
    :unusable => list_unusable(state)
    :gaps(id) => list_gaps(state.analysis(id.session, id.number))
    :looks(id) => list_looks(state.analysis(id.session, id.number))
    :words(id) => list_words(state, id)
    :table(study) => list_regions(state, study)
    :means(study) => list_means(state, study)
  }
}

fn listing(rows: [Text], remark: Str = "") -> Text {
  var reply = "OK {rows.size}{remark}\n"
  for row in rows { reply.add("{row}\n") }

  reply
}

fn show_span(span: Span) -> Text { "{timing.show(span.start)} {timing.show(span.end)}" }

pub fn show_quality(quality: Quality) -> Text { "{quality.verdict.name} {quality.tracked_percent}" }

// Lines and words are numbered from 1.
fn show_position(index: Size?) -> Text { index.map(it => "{it + 1}") else "-" }

fn list_sessions(state: State) -> Text {
  var rows = List<Text>()
  for row in state.sessions.all() {
    session = row.value()
    stage = if session.running is none { "idle" } else { "running" }
    rows.push("{row.key()} {session.tracker} {session.rate} {session.trials.size} {stage}")
  }

  listing(rows)
}

fn list_trials(state: State, session: Name) -> Text {
  var rows = List<Text>()
  for index, trial in state.session(session).trials {
    quality = show_quality(state.quality(session, index + 1))
    rows.push("{index + 1} {trial.text} {show_span(trial.span)} {quality}")
  }

  listing(rows)
}

fn list_unusable(state: State) -> Text {
  listing(state.unusable_trials().map(((session, number)) => {
    "{session} {number} {show_quality(state.quality(session, number))}"
  }))
}

fn list_gaps(analysis: Analysis) -> Text {
  listing(analysis.gaps.map(gap => "{show_span(gap.span)} {gap.kind.name}"))
}

fn list_looks(analysis: Analysis) -> Text {
  listing(analysis.looks.map(placed => {
    look = placed.look
    position = "{show_position(placed.line)} {show_position(placed.word)}"
    "{show_span(look.span)} {look.at.x} {look.at.y} {position}"
  }))
}

// A word with no first pass shows "-" and not 0, so that it can't be averaged in by mistake.
fn list_words(state: State, id: TrialId) -> Text {
  analysis = state.analysis(id.session, id.number)
  layout = state.text(state.session(id.session).trials[id.number - 1].text)
  var rows = List<Text>()
  for index, measure in analysis.words {
    first_pass = if measure.status is :fixated | :doubtful {
      timing.show(measure.first_pass)
    } else {
      "-"
    }

    times = "{first_pass} {timing.show(measure.total)}"
    counts = "{measure.look_count} {measure.returns}"
    rows.push("{index + 1} {measure.status.name} {times} {counts} {layout.words[index].label}")
  }

  listing(rows, remark: " {show_quality(analysis.quality)}")
}

fn list_regions(state: State, study: Name) -> Text {
  var rows = List<Text>()
  studies.for_each_trial(state, study, trial => {
    Definition { item, condition, regions } = trial.definition
    heading = "{trial.session} {trial.number} {item} {condition} {trial.verdict.name}"
    for index, measure in trial.measures {
      rows.push("{heading} {regions[index].name} {show_region(measure)}")
    }
  })

  listing(rows)
}

fn show_region(measure: RegionMeasure) -> Text {
  first_pass = if measure.first_pass is some(pass) {
    times = "{timing.show(pass.time)} {timing.show(pass.go_past)}"
    "{times} {pass.path.name} {if pass.has_regressed { 1 } else { 0 }}"
  } else {
    "- - - -"
  }

  "{measure.status.name} {first_pass} {timing.show(measure.total)} {measure.returns}"
}

fn list_means(state: State, study: Name) -> Text {
  listing(studies.summarize(state, study).map(((condition, region), summary) => {
    first_pass = "{summary.first_pass.count} {summary.skipped} {show_mean(summary.first_pass)}"
    go_past = "{summary.go_past.count} {show_mean(summary.go_past)} {summary.regressed}"
    "{condition} {region} {first_pass} {go_past}"
  }))
}

fn show_mean(mean: Mean) -> Text { mean.rounded().map(it => "{it}") else "-" }
