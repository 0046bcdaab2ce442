// Decides where in the text each look was.
import ./drift { OnLine }
import ./layout { Layout }
import ./looks { Look }
import ./recording { Gap, is_flicker }
import ./timing { ms, Span, Time }

// No reader can respond to a text this soon after it appears.
const reaction_time = 80 * ms

const longest_undershoot = 180 * ms

// **Rule 1.** A look has one word or none.
pub data Placed { look: Look, line: Size?, word: Size? }

// Whether the look is at this word or a later one.
pub fn Placed.reaches(self, word: Int) -> Bool { @word is some(own) and own >= word }

pub fn Placed.time_on(self, word: Int) -> Time {
  claim result == if @word == word { @look.span.end - @look.span.start } else { 0 }

  if @word == word { @look.span.duration() } else { 0 }
}

// No two of the looks share a moment, and the earliest is first.
pub spec fn are_in_order(looks: [Placed]) -> Bool {
  every i in 0..looks.size {
    every j in i + 1..looks.size { looks[i].look.span.end <= looks[j].look.span.start }
  }
}

// Whether this may be where a sweep fell short, though it has a word: it's brief, and on a new
// line.
pub fn may_be_undershoot(looks: [Placed], index: Size) -> Bool {
  0 < index < looks.size
    and looks[index].look.span.duration() <= longest_undershoot
    and looks[index].line != looks[index - 1].line
}

pub fn place(layout: Layout, trial: Span, looks: [Look], gaps: [Gap]) -> List<Placed> {
  claim result.size == looks.size
  claim every i in 0..looks.size { result[i].look == looks[i] }

  lines = drift.assign_lines(layout, trial, looks)
  words = List.filled_by(looks.size, i => {
    if lines[i].is_glance { none } else { layout.word_at(try lines[i].line, looks[i].at.x) }
  })

  // A look that the eye only made on its way to the start of a line gets no word. Otherwise the
  // words before it would seem to be skipped, and reading them would seem to be rereading.
  waiting_count = count_waiting(looks, words, trial)
  hiding_gaps = gaps.filter(gap => not is_flicker(trial, gap.span))
  List.filled_by(looks.size, i => {
    goes_back = words[i] is some(word) and words.get(i + 1) is some(some(next)) and next < word
    is_stopover = i < waiting_count or (goes_back and is_undershoot(looks, lines, hiding_gaps, i))
    Placed { look: looks[i], line: lines[i].line, word: if is_stopover { none } else { words[i] } }
  })
}

// Counts the looks before the reader went back from the word where the text found them. It's 0 if
// they read on from there. These aren't the idle looks of `onset`, which only bear on the drift.
fn count_waiting(looks: [Look], words: [Size?], trial: Span) -> Size {
  [some(first), ..] = words else return 0
  if looks[0].span.start - trial.start >= reaction_time { return 0 }
  index = words.find_where(word => word is some(own) and own != first) else return 0
  if words[index] is some(second) and second < first { index } else { 0 }
}

// A sweep to a new line often falls short, and the eye stops briefly before it goes on. But a look
// beside one of these gaps may only seem brief.
fn is_undershoot(looks: [Look], lines: [OnLine], gaps: [Gap], index: Size) -> Bool {
  before = looks.get(index - 1) else return false
  after = looks.get(index + 1) else return false
  next_gap = gaps.get(gaps.partition_point(gap => gap.span.end <= before.span.end))
  if next_gap is some(gap) and gap.span.start < after.span.start { return false }

  // It may fall too short to count as a sweep, but it still goes left and down.
  goes_down = lines[index - 1].line is some(from) and lines[index].line is some(to) and from < to
  (lines[index].ends_sweep or (goes_down and looks[index].at.x < before.at.x))
    and looks[index].span.duration() <= longest_undershoot
    and lines[index - 1].line != lines[index].line
    and lines[index + 1].line == lines[index].line
}
