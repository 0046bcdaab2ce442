// Measures how one word was read.
import ./doubts { Doubt, jump_end, jump_start }
import ./looks { longest_dropout }
import ./placing { Placed }
import ./recording { is_flicker, only_flickers }
import ./timing { ms, Span, Time }

// What happened when the reader first came to a word.
pub type Status =
  | fixated    // It was looked at before any later word.
  | doubtful   // The same, but tracking was lost around then, so its time may be wrong.
  | skipped    // The eye was seen to jump over it.
  | unknown    // Tracking was lost when it was passed, or may have been.
  | unreached  // The trial ended before the reader got that far.

// A visit is a run of looks at the word, and `returns` counts those that weren't its first pass.
pub data Measure { status: Status, first_pass: Int, total: Int, look_count: Size, returns: Size }

// Whether the trial's first look is beyond the word, and by this time no other word had been looked
// at. The eye may only have happened to be there, with the reading still to begin.
pub spec fn is_yet_to_begin(looks: [Placed], word: Int, time: Int) -> Bool {
  looks.first()?.word is some(first) and first > word and every placed in looks {
    if placed.word is some(own) and own != first { time < placed.look.span.start }
  }
}

// Whether the reader may have been passing the word at this time: the eye had left the words before
// it, and was yet to land on it or beyond it for the first time. Starting beyond it isn't landing.
pub spec fn was_passing(looks: [Placed], word: Int, time: Int) -> Bool {
  is_yet_to_begin(looks, word, time) or any landing in 0..looks.size {
    looks[landing].word is some(reached)
      and reached >= word
      and time < looks[landing].look.span.start
      and every i in 0..landing {
        if looks[i].word is some(earlier) { earlier < word and looks[i].look.span.end <= time }
      }
  }
}

pub spec fn was_passing_during(looks: [Placed], word: Int, span: Span) -> Bool {
  any time in span.start..span.end { was_passing(looks, word, time) }
}

// Whether any of the first `count` looks is at the word or a later one.
pub spec fn has_reached(looks: [Placed], count: Int, word: Int) -> Bool {
  any i in 0..min(count, looks.size) { looks[i].word is some(own) and own >= word }
}

// Whether this look is at the word, and so was every look since the reader first got that far.
pub spec fn is_first_pass(looks: [Placed], index: Int, word: Int) -> Bool {
  0 <= index < looks.size and every i in 0..index + 1 {
    looks[i].word == word or (i < index and not has_reached(looks, i + 1, word))
  }
}

// Whether this look comes to the word from elsewhere, after the reader had got at least that far.
pub spec fn is_return(looks: [Placed], index: Int, word: Int) -> Bool {
  0 < index < looks.size
    and looks[index].word == word
    and looks[index - 1].word != word
    and has_reached(looks, index, word)
}

pub spec fn first_pass_time(looks: [Placed], index: Int, word: Int) -> Int {
  if not is_first_pass(looks, index, word) { return 0 }
  looks[index].look.span.end - looks[index].look.span.start
}

// What the published numbers mean, look by look.
pub spec fn Measure.describes(self, looks: [Placed], word: Int) -> Bool {
  indexes = range_list(0, looks.size)
  has_first_pass = any i in 0..looks.size { is_first_pass(looks, i, word) }
  @first_pass == indexes.sum(i => first_pass_time(looks, i, word))
    and @returns == indexes.count(i => is_return(looks, i, word))
    and @look_count == looks.count(placed => placed.word == word)
    and match @status {
      :fixated | :doubtful => has_first_pass
      :skipped => not has_first_pass and has_reached(looks, looks.size, word + 1)
      :unknown => not has_first_pass
      :unreached => not has_reached(looks, looks.size, word)
    }
}

// Whether this is the first look at the word or beyond, is on a new line and lasts at most 180 ms.
// It may then be where a sweep fell short.
spec fn lands_briefly(looks: [Placed], index: Int, word: Int) -> Bool {
  0 < index < looks.size
    and has_reached(looks, index + 1, word)
    and not has_reached(looks, index, word)
    and looks[index].line != looks[index - 1].line
    and looks[index].look.span.end - looks[index].look.span.start <= 180 * ms
}

// Whether not seeing the eye for this span could make the word's first-pass time wrong. It's long
// enough to matter, and it touches the first pass or the jumps beside it, or could hide an earlier
// one.
pub spec fn spoils(looks: [Placed], trial: Span, word: Int, span: Span, is_in_reach: Bool) -> Bool {
  (span.end - span.start > 40 * ms or any i in 1..looks.size { lands_briefly(looks, i, word) })
    and (any i in 0..looks.size {
      is_first_pass(looks, i, word) and span.start < jump_end(trial, looks, i + 1)
    })
    and (is_in_reach or any i in 0..looks.size {
      is_first_pass(looks, i, word) and span.end > jump_start(trial, looks, i)
    })
}

// Whether the span began before the reader was seen at the word or beyond it.
pub spec fn precedes(looks: [Placed], trial: Span, word: Int, span: Span) -> Bool {
  span.start < trial.end and every placed in looks {
    if placed.word is some(own) and own >= word { span.start < placed.look.span.start }
  }
}

// Whether by this time the reader had got as far as they did before they were seen at the word or
// beyond it.
pub spec fn had_got_as_far(looks: [Placed], word: Int, time: Int) -> Bool {
  every i in 0..looks.size {
    if looks[i].word is some(own) and not has_reached(looks, i + 1, word) {
      any placed in looks {
        placed.word is some(other) and other >= own and placed.look.span.end < time
      }
    }
  }
}

// Whether the span could hide a jump back to the word, after a sweep that fell short.
pub spec fn follows_undershoot(looks: [Placed], trial: Span, word: Int, span: Span) -> Bool {
  any i in 1..looks.size {
    lands_briefly(looks, i, word)
      and span.end > looks[i].look.span.start
      and span.start < jump_end(trial, looks, i + 1)
  }
}

// Whether the doubt could have hidden a first look at the word. A flicker only counts if the word
// was being passed in it.
spec fn could_hide(looks: [Placed], trial: Span, word: Int, doubt: Doubt) -> Bool {
  (not only_flickers(trial, doubt.span) or was_passing_during(looks, word, doubt.span))
    and (follows_undershoot(looks, trial, word, doubt.span)
      or is_yet_to_begin(looks, word, doubt.span.start)
      or (precedes(looks, trial, word, doubt.span)
        and (word <= doubt.horizon or had_got_as_far(looks, word, doubt.span.end))))
}

// Whether the reader has left the last word that they're seen to look at.
pub spec fn has_finished(looks: [Placed], time: Int) -> Bool {
  every placed in looks { placed.word is none or placed.look.span.end <= time }
}

pub fn measure(looks: [Placed], doubts: [Doubt], trial: Span, word: Size) -> Measure {
  proved require placing.are_in_order(looks)
  proved require every placed in looks { trial.covers(placed.look.span) }

  claim result.describes(looks, word)
  claim (result.status is :doubtful) == any doubt in doubts {
    spoils(looks, trial, word, doubt.span, word <= doubt.horizon)
  }

  // A word is only called unknown for a doubt that could have hidden a first look at it.
  claim if result.status is :unknown {
    any doubt in doubts { could_hide(looks, trial, word, doubt) }
  }

  claim if result.status is :skipped | :unreached {
    not any doubt in doubts {
      not only_flickers(trial, doubt.span)
        and (follows_undershoot(looks, trial, word, doubt.span)
          or (precedes(looks, trial, word, doubt.span) and word <= doubt.horizon))
    }
  }

  claim if result.status is :unreached {
    every time in trial.start..trial.end {
      if has_finished(looks, time) {
        not any doubt in doubts {
          doubt.span.has(time) and not only_flickers(trial, doubt.span)
        }
      }
    }
  }

  // **Rule 1.** A word's total is the time of its own looks, and of no others.
  claim result.total == looks.sum(placed => placed.time_on(word))

  // **Rule 3.**
  claim if result.status is :skipped {
    every time in trial.start..trial.end {
      if was_passing(looks, word, time) {
        not any doubt in doubts { doubt.span.has(time) }
      }
    }
  }

  // Where there's no doubt, a word is skipped exactly if a later one was looked at first.
  claim if doubts.is_empty() {
    (result.status is :skipped) == any landing in 0..looks.size {
      looks[landing].reaches(word + 1) and every i in 0..landing { not looks[i].reaches(word) }
    }
  }

  // **Rule 4.**
  claim 0 <= result.first_pass <= result.total

  landing = looks.find_where(placed => placed.reaches(word)) else looks.size
  leaving = landing
    + (looks[landing..].find_where(placed => placed.word != word) else (looks.size - landing))

  prove every i in 0..=looks.size { has_reached(looks, i, word) == (i > landing) }
  prove every i in 0..looks.size { is_first_pass(looks, i, word) == (landing <= i < leaving) }
  prove every i in 0..looks.size {
    is_return(looks, i, word)
      == (i >= leaving and starts_visit(looks[leaving..], i - leaving, word))
  }

  proof first_pass_adds_up(looks, word, landing, leaving, looks.size)
  proof returns_add_up(looks, word, leaving, looks.size)

  Measure {
    status: if leaving > landing {
      fixated_status(looks, doubts, trial, word, landing, leaving)
    } else {
      unfixated_status(looks, doubts, trial, word, landing)
    },
    first_pass: looks[landing..leaving].sum(placed => placed.time_on(word)),
    total: looks.sum(placed => placed.time_on(word)),
    look_count: looks.count(placed => placed.word == word),
    returns: count_visits(looks[leaving..], word),
  }
}

// The first pass is the looks from `landing` up to `leaving`. A dropout is too brief to spoil it,
// unless it leaves open whether the first look was only where a sweep fell short.
pub fn fixated_status(
  looks: [Placed],
  doubts: [Doubt],
  trial: Span,
  word: Size,
  landing: Size,
  leaving: Size,
) -> Status {
  from = looks.get(landing - 1)?.look.span.end else trial.start
  to = looks.get(leaving)?.look.span.start else trial.end
  is_fragile = placing.may_be_undershoot(looks, landing)
  is_spoiled = doubts.any(doubt => {
    (is_fragile or doubt.span.duration() > longest_dropout) and clouds(doubt, word, from, to)
  })

  if is_spoiled { :doubtful } else { :fixated }
}

// Any doubt but a flicker counts, once the reader had got as far as they did before `landing`. They
// may have gone on unseen and come back.
fn unfixated_status(
  looks: [Placed],
  doubts: [Doubt],
  trial: Span,
  word: Size,
  landing: Size,
) -> Status {
  proved require placing.are_in_order(looks)
  proved require every placed in looks { trial.covers(placed.look.span) }
  proved require landing <= looks.size and every i in 0..landing { not looks[i].reaches(word) }
  proved require landing == looks.size or looks[landing].reaches(word + 1)

  claim if result is :unknown {
    any doubt in doubts { could_hide(looks, trial, word, doubt) }
  }

  from = furthest(looks[..landing])?.end else trial.start
  to = looks.get(landing)?.look.span.start else trial.end
  if doubts.any(doubt => clouds(doubt, word, from, to) and not is_flicker(trial, doubt.span)) {
    return :unknown
  }

  // If the sweep fell short, a doubt just after it may hide the jump back to this word.
  if placing.may_be_undershoot(looks, landing) {
    next = looks.get(landing + 1)?.look.span.start else trial.end
    if doubts.any(doubt => doubt.span.overlaps(to, next) and not is_flicker(trial, doubt.span)) {
      return :unknown
    }
  }

  if landing == looks.size { return :unreached }

  // **Rule 3.** Even a flicker counts while the word is being passed.
  (left, arrived) = passing_times(looks, trial, landing)
  if doubts.any(doubt => doubt.span.overlaps(left, arrived)) { :unknown } else { :skipped }
}

// Returns when the eye left the words before `landing`, and when it arrived there. If the trial
// began there, it may only have happened to, so it doesn't arrive until it's at a second word.
fn passing_times(looks: [Placed], trial: Span, landing: Size) -> (Time, Time) {
  if landing == 0 {
    second_word = looks.first_where(placed => placed.word is some(own) and looks[0].word != own)
    return (trial.start, second_word?.look.span.start else trial.end)
  }

  last_word = looks[..landing].last_where(placed => placed.word is not none)
  (last_word?.look.span.end else trial.start, looks[landing].look.span.start)
}

// Whether the doubt falls between the two times, or could hide an earlier reading of the word.
fn clouds(doubt: Doubt, word: Size, from: Time, to: Time) -> Bool {
  doubt.span.overlaps(from, to) or (doubt.span.start < to and word <= doubt.horizon)
}

// Returns the span of the first look at the furthest word.
fn furthest(looks: [Placed]) -> Span? {
  claim if result is some(span) {
    any placed in looks { placed.word is not none and placed.look.span == span }
  }

  claim every placed in looks {
    if placed.word is some(own) {
      any best in looks {
        result == best.look.span and best.word is some(other) and other >= own
      }
    }
  }

  var span: Span? = none, next_word = 0
  for index, placed in looks {
    invariant next_word >= 0 and (span is none) == (next_word == 0)
    invariant if span is some(found) {
      any i in 0..index {
        looks[i].look.span == found and looks[i].word is some(own) and own == next_word - 1
      }
    }

    if placed.word is some(word) and word >= next_word {
      span = placed.look.span
      next_word = word + 1
    }
  }

  span
}

spec fn starts_visit(looks: [Placed], index: Int, word: Int) -> Bool {
  0 <= index < looks.size
    and looks[index].word == word
    and (index == 0 or looks[index - 1].word != word)
}

fn count_visits(looks: [Placed], word: Size) -> Size {
  claim result == range_list(0, looks.size).count(i => starts_visit(looks, i, word))

  var visits = 0, was_on_word = false
  for index, placed in looks {
    invariant was_on_word == (index > 0 and looks[index - 1].word == word)

    is_on_word = placed.word == word
    if is_on_word and not was_on_word { visits += 1 }
    was_on_word = is_on_word
  }

  visits
}

pub proof fn first_pass_adds_up(
  looks: [Placed],
  word: Size,
  landing: Size,
  leaving: Size,
  count: Size,
) {
  require landing <= leaving <= looks.size, count <= looks.size
  require every i in 0..looks.size { is_first_pass(looks, i, word) == (landing <= i < leaving) }
  claim range_list(0, count).sum(i => first_pass_time(looks, i, word))
    == looks[min(landing, count)..min(leaving, count)].sum(placed => placed.time_on(word))

  if count > 0 { first_pass_adds_up(looks, word, landing, leaving, count - 1) }
}

proof fn returns_add_up(looks: [Placed], word: Size, leaving: Size, count: Size) {
  require leaving <= looks.size, count <= looks.size
  require every i in 0..looks.size {
    is_return(looks, i, word)
      == (i >= leaving and starts_visit(looks[leaving..], i - leaving, word))
  }

  claim range_list(0, count).count(i => is_return(looks, i, word))
    == range_list(0, max(count - leaving, 0)).count(i => starts_visit(looks[leaving..], i, word))

  if count > 0 { returns_add_up(looks, word, leaving, count - 1) }
}
