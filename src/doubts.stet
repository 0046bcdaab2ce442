// Finds the stretches of a trial in which a look could have gone unseen.
import ./placing { Placed }
import ./recording { Gap }
import ./timing { ms, Span }

const longest_jump = 120 * ms

// Unseen, a reader is assumed to get on by at most ten words a second, over twice the usual pace.
const quickest_word = 100 * ms

// The reader may have got as far as the word `horizon` meanwhile, even if they then came back.
pub data Doubt { span: Span, horizon: Int }

pub fn find(trial: Span, looks: [Placed], gaps: [Gap]) -> List<Doubt> {
  claim every gap in gaps { result.any(doubt => doubt.span == gap.span) }

  // For each number of looks, the furthest word among that many.
  var furthest: List<Int> = [-1]
  for index, placed in looks { furthest.push(max(furthest[index], placed.word else -1)) }

  spans = gaps.map(gap => gap.span) + unsteady_stretches(trial, looks)
  spans.map(span => {
    earlier_count = looks.partition_point(placed => placed.look.span.start < span.start)
    Doubt { span, horizon: furthest[earlier_count] + span.duration() / quickest_word }
  })
}

// Returns the stretches between looks that are too long to be jumps. Even if the tracker sent
// samples then, they were too noisy to show a look.
fn unsteady_stretches(trial: Span, looks: [Placed]) -> List<Span> {
  var stretches = List<Span>()
  for index in 0..=looks.size {
    start = looks.get(index - 1)?.look.span.end else trial.start
    end = looks.get(index)?.look.span.start else trial.end
    if end - start > longest_jump { stretches.push(Span { start, end }) }
  }

  stretches
}
