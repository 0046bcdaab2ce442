// Turns a trial's samples into what researchers read. Nothing here waits or saves.
import ./doubts { could_reach, is_unsteady }
import ./layout { Layout }
import ./looks { Radius }
import ./measures {
  follows_undershoot, had_got_as_far, has_finished, is_yet_to_begin, Measure, precedes, spoils,
  was_passing, was_passing_during,
}
import ./placing { Placed }
import ./quality { Quality }
import ./recording { Gap, is_in_gap, only_flickers, Recording }
import ./timing { Span }

// `words` has a measure for each word of the text.
pub data Analysis { looks: List<Placed>, gaps: List<Gap>, words: List<Measure>, quality: Quality }

// Whether this could be the analysis of a trial with that text and that time.
pub fn Analysis.is_of(self, layout: Layout, trial: Span) -> Bool {
  @words.size == layout.words.size
    and @looks.all(placed => trial.covers(placed.look.span))
    and @gaps.all(gap => trial.covers(gap.span))
}

spec fn Analysis.is_in_doubt(self, trial: Span, span: Span) -> Bool {
  @gaps.any(gap => gap.span == span) or is_unsteady(trial, @looks, span)
}

pub fn analyze(layout: Layout, recording: Recording, radius: Radius) -> Analysis {
  claim result.words.size == layout.words.size
  claim result.is_of(layout, recording.trial)

  // Each word's first-pass time, returns, count of looks and status are those of these looks.
  claim every word, measure in result.words { measure.describes(result.looks, word) }

  // **Rule 1.** No moment is in two looks, and each word has only the time of its own looks.
  claim placing.are_in_order(result.looks)

  claim every word, measure in result.words {
    measure.total == result.looks.sum(placed => placed.time_on(word))
  }

  // **Rule 2.**
  claim every placed in result.looks { recording.trial.covers(placed.look.span) }

  // The gaps are exactly the untracked time, and a trial is fully tracked only if it has none.
  claim every time in recording.trial.start..recording.trial.end {
    is_in_gap(result.gaps, time) == not recording.saw_eye(time)
  }

  claim (result.quality.tracked_percent == 100) == result.gaps.is_empty()

  // A trial is lost if over a quarter of it wasn't tracked. On two or more lines, it's also lost if
  // over 500 ms of its first second wasn't.
  claim (result.quality.verdict is :lost)
    == (4 * result.gaps.sum(gap => gap.span.end - gap.span.start)
        > recording.trial.end - recording.trial.start
      or (layout.lines.size >= 2 and quality.has_lost_start(recording.trial, result.gaps)))

  // **Rule 3.** The eye was tracked all the while that it passed a word that's called skipped.
  claim every word, measure in result.words {
    every time in recording.trial.start..recording.trial.end {
      if measure.status is :skipped and was_passing(result.looks, word, time) {
        recording.saw_eye(time)
      }
    }
  }

  // **Rule 3.** Nor could the reader have read it in another gap, going ahead or going back. A
  // flicker is too brief for that.
  claim every word, measure in result.words {
    if measure.status is :skipped | :unreached {
      not any gap in result.gaps {
        (follows_undershoot(result.looks, recording.trial, word, gap.span)
            and not only_flickers(recording.trial, gap.span))
          or (precedes(result.looks, recording.trial, word, gap.span)
            and could_reach(result.looks, gap.span, word))
      }
    }
  }

  claim every measure in result.words {
    every time in recording.trial.start..recording.trial.end {
      if measure.status is :unreached and has_finished(result.looks, time) {
        recording.saw_eye(time) or any gap in result.gaps {
          gap.span.has(time) and only_flickers(recording.trial, gap.span)
        }
      }
    }
  }

  claim every word, measure in result.words {
    (measure.status is :doubtful) == any span: Span {
      result.is_in_doubt(recording.trial, span)
        and spoils(result.looks, recording.trial, word, span, could_reach(result.looks, span, word))
    }
  }

  // A flicker makes a word unknown only if it was being passed then.
  claim every word, measure in result.words {
    if measure.status is :unknown {
      any span: Span {
        result.is_in_doubt(recording.trial, span)
          and (not only_flickers(recording.trial, span)
            or was_passing_during(result.looks, word, span))
          and (follows_undershoot(result.looks, recording.trial, word, span)
            or is_yet_to_begin(result.looks, word, span.start)
            or (precedes(result.looks, recording.trial, word, span)
              and (could_reach(result.looks, span, word)
                or had_got_as_far(result.looks, word, span.end))))
      }
    }
  }

  // A fully tracked, steady trial leaves no word in doubt.
  claim if every time in recording.trial.start..recording.trial.end { recording.saw_eye(time) } {
    if not any span: Span { is_unsteady(recording.trial, result.looks, span) } {
      every measure in result.words { measure.status is :fixated | :skipped | :unreached }
    }
  }

  // **Rule 4.**
  claim every measure in result.words { measure.first_pass <= measure.total }

  trial = recording.trial
  gaps = recording.gaps()
  prove if gaps.first() is some(gap) {
    is_in_gap(gaps, gap.span.start) and not recording.saw_eye(gap.span.start)
  }

  placed = placing.place(layout, trial, looks.find(recording, radius), gaps)
  unseen = doubts.find(trial, placed, gaps)
  words = List.filled_by(layout.words.size, word => measures.measure(placed, unseen, trial, word))
  Analysis {
    looks: placed,
    gaps,
    words,
    quality: quality.judge(trial, layout.lines.size, placed, gaps),
  }
}
