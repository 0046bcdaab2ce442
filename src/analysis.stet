// Turns a trial's samples into what researchers read. Nothing here waits or saves.
import ./doubts
import ./layout { Layout }
import ./looks { Radius }
import ./measures { Measure, was_passing }
import ./placing { Placed }
import ./quality { Quality }
import ./recording { Gap, is_in_gap, Recording }
import ./timing { Span }

// `words` has a measure for each word of the text.
pub data Analysis { looks: List<Placed>, gaps: List<Gap>, words: List<Measure>, quality: Quality }

// Whether this could be the analysis of a trial with that text and that time.
pub fn Analysis.is_of(self, layout: Layout, trial: Span) -> Bool {
  @words.size == layout.words.size
    and @looks.all(placed => trial.covers(placed.look.span))
    and @gaps.all(gap => trial.covers(gap.span))
}

pub fn analyze(layout: Layout, recording: Recording, radius: Radius) -> Analysis {
  claim result.words.size == layout.words.size
  claim result.is_of(layout, recording.trial)

  // Each word's first-pass time, returns, count of looks and status are those of these looks.
  claim every word, measure in result.words { measure.describes(result.looks, word) }

  // **Rule 1.** No moment is in two looks, and each word has only the time of its own looks.
  claim placing.are_in_order(result.looks)

  claim every word, measure in result.words {
    measure.total == result.looks.sum(placed => placed.time_on(word))
  }

  // **Rule 2.**
  claim every placed in result.looks { recording.trial.covers(placed.look.span) }

  // The gaps are exactly the untracked time, and a trial is fully tracked only if it has none.
  claim every time in recording.trial.start..recording.trial.end {
    is_in_gap(result.gaps, time) == not recording.saw_eye(time)
  }

  claim (result.quality.tracked_percent == 100) == result.gaps.is_empty()

  // **Rule 3.** The eye was tracked all the while that it passed a word that's called skipped.
  claim every word, measure in result.words {
    every time in recording.trial.start..recording.trial.end {
      if measure.status is :skipped and was_passing(result.looks, word, time) {
        recording.saw_eye(time)
      }
    }
  }

  // **Rule 4.**
  claim every measure in result.words { measure.first_pass <= measure.total }

  trial = recording.trial
  gaps = recording.gaps()
  placed = placing.place(layout, trial, looks.find(recording, radius), gaps)
  unseen = doubts.find(trial, placed, gaps)
  words = List.filled_by(layout.words.size, word => measures.measure(placed, unseen, trial, word))
  Analysis { looks: placed, gaps, words, quality: quality.judge(trial, placed, gaps) }
}
