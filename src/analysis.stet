// Turns a trial's samples into what researchers read. Nothing here waits or saves.
import ./layout { Layout }
import ./looks { Look, Radius }
import ./measures { Measure, was_passing }
import ./placing { Placed }
import ./quality { Quality }
import ./recording { Gap, Recording }
import ./timing { ms, Span, Time }

const longest_jump = 120 * ms

// `words` has a measure for each word of the text.
pub data Analysis { looks: List<Placed>, gaps: List<Gap>, words: List<Measure>, quality: Quality }

pub fn analyze(layout: Layout, recording: Recording, radius: Radius) -> Analysis {
  claim result.words.size == layout.words.size

  // **Rule 1.** No moment is in two looks, and each word has only the time of its own looks.
  claim every i in 0..result.looks.size {
    every j in i + 1..result.looks.size {
      result.looks[i].look.span.end <= result.looks[j].look.span.start
    }
  }

  claim every word, measure in result.words {
    measure.total == result.looks.sum(placed => placed.time_on(word))
  }

  // **Rule 2.**
  claim every placed in result.looks { recording.trial.covers(placed.look.span) }

  // **Rule 3.** The eye was tracked all the while that it passed a word that's called skipped.
  claim every word, measure in result.words {
    every time in recording.trial.start..recording.trial.end {
      if measure.status is :skipped and was_passing(result.looks, word, time) {
        recording.saw_eye(time)
      }
    }
  }

  // **Rule 4.**
  claim every measure in result.words { measure.first_pass <= measure.total }

  trial = recording.trial
  steady = looks.find(recording, radius)
  placed = placing.place(layout, trial, steady)
  gaps = recording.gaps()
  doubts = gaps.map(gap => gap.span) + unsteady_stretches(steady, trial)
  words = List.filled_by(layout.words.size, word => measures.measure(placed, doubts, trial, word))
  Analysis { looks: placed, gaps, words, quality: quality.judge(trial, placed, gaps) }
}

// Returns the stretches between looks that are too long to be jumps. Even if the tracker sent
// samples then, they were too noisy to show a look.
fn unsteady_stretches(steady: [Look], trial: Span) -> List<Span> {
  var stretches = List<Span>()
  for index in 0..=steady.size {
    start = steady.get(index - 1)?.span.end else trial.start
    end = steady.get(index)?.span.start else trial.end
    if end - start > longest_jump { stretches.push(Span { start, end }) }
  }

  stretches
}
