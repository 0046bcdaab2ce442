// Gathers a study's measures from every volunteer's trials.
import ./means { Summary }
import ./quality { Verdict }
import ./region_measures { RegionMeasure }
import ./regions { Definition }
import ./rejection { Rejection }
import ./state { State }
import ./units { Name }

// `measures` has one for each of the definition's regions.
pub data StudyTrial {
  session: Name,
  number: Int,
  definition: Definition,
  verdict: Verdict,
  measures: List<RegionMeasure>,
}

// Visits each ended trial on the study's texts, by session and then by number.
pub fn for_each_trial(state: State, study: Name, visit: fn(StudyTrial)) fails Rejection {
  if not state.has_study(study) { fail :missing_study }
  for row in state.sessions.all() {
    session = row.key()
    for index, trial in row.value().trials {
      definition = state.definition(study, trial.text) else continue
      number = index + 1
      analysis = state.analysis(session, number)
      measures = region_measures.measure_all(analysis, trial.span, definition.regions)
      visit(StudyTrial { session, number, definition, verdict: analysis.quality.verdict, measures })
    }
  }
}

// Sums up the usable trials, for each condition and region in order.
pub fn summarize(state: State, study: Name) -> Map<(Name, Name), Summary> fails Rejection {
  var summaries = Map.of(state.cells(study).keys().sorted(), cell => (cell, Summary {}))
  for_each_trial(state, study, trial => {
    if trial.verdict is not :usable { return }
    for index, region in trial.definition.regions {
      edit summary =
        summaries.get((trial.definition.condition, region.name)) else panic("the study defines it")
      summary.add(trial.measures[index])
    }
  })

  summaries
}
