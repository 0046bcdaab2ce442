// Finds the stretches of a trial in which a look could have gone unseen.
import ./placing { Placed }
import ./recording { Gap }
import ./timing { ms, Span }

const longest_jump = 120 * ms

// Unseen, a reader is assumed to get on by at most ten words a second, over twice the usual pace.
pub const quickest_word = 100 * ms

// The reader may have got as far as the word `horizon` meanwhile, even if they then came back.
pub data Doubt { span: Span, horizon: Int }

// When the eye left the look before this one. `index` may be one past the last look.
pub spec fn jump_start(trial: Span, looks: [Placed], index: Int) -> Int {
  if 0 < index <= looks.size { looks[index - 1].look.span.end } else { trial.start }
}

pub spec fn jump_end(trial: Span, looks: [Placed], index: Int) -> Int {
  if 0 <= index < looks.size { looks[index].look.span.start } else { trial.end }
}

// Whether the span is all of the time between two looks, and is over 120 ms.
pub spec fn is_unsteady(trial: Span, looks: [Placed], span: Span) -> Bool {
  span.end - span.start > 120 * ms and any i in 0..looks.size + 1 {
    span.start == jump_start(trial, looks, i) and span.end == jump_end(trial, looks, i)
  }
}

// Whether the reader could have got to the word during the span, at ten words a second, from a word
// that they had looked at or from the start of the text.
pub spec fn could_reach(looks: [Placed], span: Span, word: Int) -> Bool {
  stride = (span.end - span.start) / (100 * ms)
  word < stride or any placed in looks {
    placed.look.span.start < span.start and placed.word is some(own) and word <= own + stride
  }
}

pub fn find(trial: Span, looks: [Placed], gaps: [Gap]) -> List<Doubt> {
  proved require placing.are_in_order(looks)

  // The doubts are exactly the gaps and the unsteady stretches.
  claim every gap in gaps { result.any(doubt => doubt.span == gap.span) }
  claim every span: Span {
    if is_unsteady(trial, looks, span) { result.any(doubt => doubt.span == span) }
  }

  claim every doubt in result {
    gaps.any(gap => gap.span == doubt.span) or is_unsteady(trial, looks, doubt.span)
  }

  claim every doubt in result {
    every word: Size {
      (word <= doubt.horizon) == could_reach(looks, doubt.span, word)
    }
  }

  // For each number of looks, the furthest word among that many.
  var furthest: List<Int> = [-1]
  for index, placed in looks {
    invariant furthest.size == index + 1
    invariant every count in 0..index + 1 { is_furthest(looks, count, furthest[count]) }

    furthest.push(max(furthest[index], placed.word else -1))
  }

  spans = gaps.map(gap => gap.span) + unsteady_stretches(trial, looks)
  spans.map(span => {
    earlier_count = looks.partition_point(placed => placed.look.span.start < span.start)
    Doubt { span, horizon: furthest[earlier_count] + span.duration() / quickest_word }
  })
}

spec fn is_furthest(looks: [Placed], count: Int, word: Int) -> Bool {
  word >= -1
    and (word == -1
      or any i in 0..min(count, looks.size) { looks[i].word is some(own) and own == word })
    and every i in 0..min(count, looks.size) {
      if looks[i].word is some(own) { own <= word }
    }
}

// Returns the stretches between looks that are too long to be jumps. Even if the tracker sent
// samples then, they were too noisy to show a look.
fn unsteady_stretches(trial: Span, looks: [Placed]) -> List<Span> {
  claim every span: Span { result.has(span) == is_unsteady(trial, looks, span) }

  var stretches = List<Span>()
  for index in 0..looks.size + 1 {
    start = looks.get(index - 1)?.look.span.end else trial.start
    end = looks.get(index)?.look.span.start else trial.end
    if end - start > longest_jump { stretches.push(Span { start, end }) }
  }

  stretches
}
