// Measures how one word was read.
import ./doubts { Doubt }
import ./looks { longest_dropout }
import ./placing { Placed }
import ./timing { Span, Time }

// What happened when the reader first came to a word.
pub type Status =
  | fixated    // It was looked at before any later word.
  | doubtful   // The same, but tracking was lost around then, so its time may be wrong.
  | skipped    // The eye was seen to jump over it.
  | unknown    // Tracking was lost when it was passed, or may have been.
  | unreached  // The trial ended before the reader got that far.

// A visit is a run of looks at the word, and `returns` counts those that weren't its first pass.
pub data Measure { status: Status, first_pass: Int, total: Int, look_count: Size, returns: Size }

// Whether the reader was passing the word at this time: the eye had left the words before it, and
// was yet to land on it or beyond it for the first time.
pub spec fn was_passing(looks: [Placed], word: Int, time: Int) -> Bool {
  any landing in 0..looks.size {
    looks[landing].word is some(reached)
      and reached >= word
      and time < looks[landing].look.span.start
      and every i in 0..landing {
        if looks[i].word is some(earlier) { earlier < word and looks[i].look.span.end <= time }
      }
  }
}

pub fn measure(looks: [Placed], doubts: [Doubt], trial: Span, word: Size) -> Measure {
  // **Rule 1.** A word's total is the time of its own looks, and of no others.
  claim result.total == looks.sum(placed => placed.time_on(word))

  // **Rule 3.**
  claim if result.status is :skipped {
    every time in trial.start..trial.end {
      if was_passing(looks, word, time) {
        not any doubt in doubts { doubt.span.has(time) }
      }
    }
  }

  // Where there's no doubt, a word is skipped exactly if a later one was looked at first.
  claim if doubts.is_empty() {
    (result.status is :skipped) == any landing in 0..looks.size {
      looks[landing].reaches(word + 1) and every i in 0..landing { not looks[i].reaches(word) }
    }
  }

  // **Rule 4.**
  claim 0 <= result.first_pass <= result.total

  landing = looks.find_where(placed => placed.reaches(word)) else looks.size
  leaving = landing
    + (looks[landing..].find_where(placed => placed.word != word) else (looks.size - landing))

  Measure {
    status: if leaving > landing {
      fixated_status(looks, doubts, trial, word, landing, leaving)
    } else {
      unfixated_status(looks, doubts, trial, word, landing)
    },
    first_pass: looks[landing..leaving].sum(placed => placed.time_on(word)),
    total: looks.sum(placed => placed.time_on(word)),
    look_count: looks.count(placed => placed.word == word),
    returns: count_visits(looks[leaving..], word),
  }
}

// The first pass is the looks from `landing` up to `leaving`. A dropout is too brief to spoil it.
fn fixated_status(
  looks: [Placed],
  doubts: [Doubt],
  trial: Span,
  word: Size,
  landing: Size,
  leaving: Size,
) -> Status {
  from = looks.get(landing - 1)?.look.span.end else trial.start
  to = looks.get(leaving)?.look.span.start else trial.end
  is_spoiled = doubts.any(doubt => {
    doubt.span.duration() > longest_dropout and clouds(doubt, word, from, to)
  })

  if is_spoiled { :doubtful } else { :fixated }
}

// Any doubt counts, however brief, once the reader had got as far as they did before `landing`.
// They may have gone on unseen and come back.
fn unfixated_status(
  looks: [Placed],
  doubts: [Doubt],
  trial: Span,
  word: Size,
  landing: Size,
) -> Status {
  from = furthest(looks[..landing])?.end else trial.start
  to = looks.get(landing)?.look.span.start else trial.end
  if doubts.any(doubt => clouds(doubt, word, from, to)) { return :unknown }
  if landing < looks.size { :skipped } else { :unreached }
}

// Whether the doubt falls between the two times, or could hide an earlier reading of the word.
fn clouds(doubt: Doubt, word: Size, from: Time, to: Time) -> Bool {
  doubt.span.overlaps(from, to) or (doubt.span.start < to and word <= doubt.horizon)
}

// Returns the span of the first look at the furthest word.
fn furthest(looks: [Placed]) -> Span? {
  claim if result is some(span) {
    any placed in looks { placed.word is not none and placed.look.span == span }
  }

  var span: Span? = none, next_word = 0
  for placed in looks {
    if placed.word is some(word) and word >= next_word {
      span = placed.look.span
      next_word = word + 1
    }
  }

  span
}

fn count_visits(looks: [Placed], word: Size) -> Size {
  var visits = 0, was_on_word = false
  for placed in looks {
    is_on_word = placed.word == word
    if is_on_word and not was_on_word { visits += 1 }
    was_on_word = is_on_word
  }

  visits
}
