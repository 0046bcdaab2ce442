// Measures how a region was read, from a trial's saved analysis.
import ./analysis { Analysis }
import ./doubts { Doubt }
import ./layout { Layout }
import ./looks { longest_dropout, Radius }
import ./measures { has_reached, is_first_pass, is_return, Measure, Status, was_passing }
import ./placing { Placed }
import ./recording { Recording }
import ./regions { Region }
import ./timing { Span, Time }

// Whether the eye was followed well enough to trust a go-past time.
pub type Clarity = clear | doubtful

// The measures that a region only has if it was looked at before any later word.
pub data FirstPass { time: Int, go_past: Int, path: Clarity, has_regressed: Bool }

pub data RegionMeasure { status: Status, first_pass: FirstPass?, total: Int, returns: Size }

// Whether by this look the reader had got to the region, and was yet to look beyond it.
spec fn is_yet_to_pass(looks: [Placed], index: Int, region: Region) -> Bool {
  has_reached(looks, index + 1, region.first) and not has_reached(looks, index + 1, region.last + 1)
}

spec fn go_past_time(looks: [Placed], index: Int, region: Region) -> Int {
  placed = looks.get(index) else return 0
  if placed.word is none or not is_yet_to_pass(looks, index, region) { return 0 }
  placed.look.span.end - placed.look.span.start
}

// Whether the reader was passing the region's first word whenever they were passing any of them.
spec fn is_passed_at_once(looks: [Placed], region: Region) -> Bool {
  every word in region.first..region.last + 1 {
    every time: Int {
      if was_passing(looks, word, time) { was_passing(looks, region.first, time) }
    }
  }
}

// Whether the word's saved measure is that of the saved looks, as `analyze` claims.
spec fn is_measured(analysis: Analysis, word: Size) -> Bool {
  analysis.words.get(word) is some(saved)
    and saved.describes(analysis.looks, word)
    and saved.total == analysis.looks.sum(placed => placed.time_on(word))
}

// Whether these are the status, times and returns that WORDS shows for the word.
spec fn RegionMeasure.matches(self, word: Measure) -> Bool {
  @status == word.status
    and @total == word.total
    and @returns == word.returns
    and if word.status is :fixated | :doubtful {
      @first_pass is some(pass) and pass.time == word.first_pass
    } else {
      @first_pass is none
    }
}

// Whether this agrees with what was saved for the region's first word, wherever it has to.
spec fn RegionMeasure.agrees_with(self, analysis: Analysis, region: Region) -> Bool {
  word = analysis.words.get(region.first) else return true
  (if region.first == region.last and is_measured(analysis, region.first) { @matches(word) })
    and if @first_pass is none or region.first == region.last {
      @status == word.status
    } else {
      @status is :fixated | :doubtful
    }
}

// Returns a measure for each region.
pub fn measure_all(analysis: Analysis, trial: Span, regions: [Region]) -> List<RegionMeasure> {
  claim result.size == regions.size
  claim every i, region in regions {
    result[i].agrees_with(analysis, region)
      and (result[i].first_pass is not none)
        == any at in 0..analysis.looks.size { is_yet_to_pass(analysis.looks, at, region) }
  }

  // If a region has no first pass, its words were all passed along with its first.
  claim every i, region in regions {
    if result[i].first_pass is none { is_passed_at_once(analysis.looks, region) }
  }

  // **Rule 9.**
  claim every found in result {
    if found.first_pass is some(pass) { 0 < pass.time <= min(pass.go_past, found.total) }
  }

  looks = analysis.looks
  if not every i in 1..looks.size { looks[i - 1].look.span.end <= looks[i].look.span.start } {
    panic("a saved trial's looks are in order")
  }

  unseen = doubts.find(trial, looks, analysis.gaps)
  regions.map(region => measure(analysis, unseen, trial, region))
}

fn measure(analysis: Analysis, doubts: [Doubt], trial: Span, region: Region) -> RegionMeasure {
  claim result.agrees_with(analysis, region)
  claim if result.first_pass is none { is_passed_at_once(analysis.looks, region) }

  // It has a first pass exactly if it was looked at before any later word.
  claim (result.first_pass is not none)
    == any i in 0..analysis.looks.size { is_yet_to_pass(analysis.looks, i, region) }

  claim if result.first_pass is some(pass) {
    pass.go_past
      == range_list(0, analysis.looks.size).sum(i => go_past_time(analysis.looks, i, region))
  }

  claim result.total == analysis.looks.sum(placed => {
    if placed.word is some(word) and region.first <= word <= region.last {
      placed.look.span.end - placed.look.span.start
    } else {
      0
    }
  })

  // **Rule 9.**
  claim if result.first_pass is some(pass) { 0 < pass.time <= min(pass.go_past, result.total) }

  // The first pass is the looks from `landing` up to `leaving`, and `passing` is the first beyond.
  looks = analysis.looks
  landing = looks.find_where(placed => placed.reaches(region.first)) else looks.size
  leaving = end_of_visit(looks, landing, region)
  passing = looks.find_where(placed => placed.reaches(region.last + 1)) else looks.size
  prove landing <= leaving <= passing
  prove every i in 0..=looks.size { has_reached(looks, i, region.first) == (i > landing) }
  prove every i in 0..looks.size { is_yet_to_pass(looks, i, region) == (landing <= i < passing) }
  proof go_past_adds_up(looks, region, landing, passing, looks.size)
  proof first_pass_is_least(looks, region, landing, leaving, passing)
  proof one_word_adds_up(looks, region, landing, leaving)

  // A single word keeps its saved status, which an earlier version may have judged by other rules.
  status = if leaving > landing and region.first < region.last {
    measures.fixated_status(looks, doubts, trial, region.first, landing, leaving)
  } else {
    analysis.words[region.first].status
  }

  total = looks.sum(placed => time_in(placed, region))
  returns = count_visits(looks, leaving, region)
  if leaving == landing {
    return RegionMeasure { status, first_pass: none, total, returns }
  }

  (from, to) = (looks[landing].look.span.start, looks.get(passing)?.look.span.start else trial.end)
  first_pass = FirstPass {
    time: looks[landing..leaving].sum(placed => time_in(placed, region)),
    go_past: looks[landing..passing].sum(placed => time_on_words(placed)),
    path: if status is :doubtful or could_hide_look(doubts, from, to) { :doubtful } else { :clear },
    has_regressed: goes_back(looks[leaving..], region),
  }

  RegionMeasure { status, first_pass, total, returns }
}

fn could_hide_look(doubts: [Doubt], from: Time, to: Time) -> Bool {
  doubts.any(doubt => doubt.span.duration() > longest_dropout and doubt.span.overlaps(from, to))
}

// Whether the first of these looks that has a word is before the region.
fn goes_back(looks: [Placed], region: Region) -> Bool {
  looks.first_where(placed => placed.word is not none)?.word is some(word) and word < region.first
}

fn is_in(placed: Placed, region: Region) -> Bool {
  placed.word is some(word) and region.first <= word <= region.last
}

fn time_in(placed: Placed, region: Region) -> Time {
  if is_in(placed, region) { placed.look.span.duration() } else { 0 }
}

fn time_on_words(placed: Placed) -> Time {
  if placed.word is none { 0 } else { placed.look.span.duration() }
}

// A visit carries on through one look with no word, on the way from one of the region's lines to
// another. That's usually a sweep that fell short.
fn is_visiting(looks: [Placed], index: Size, region: Region) -> Bool {
  if looks[index].word is not none { return is_in(looks[index], region) }
  before = looks.get(index - 1) else return false
  after = looks.get(index + 1) else return false
  region.first < region.last
    and is_in(before, region)
    and is_in(after, region)
    and before.line != after.line
}

// Returns the first index from `start` on whose look isn't part of a visit.
fn end_of_visit(looks: [Placed], start: Size, region: Region) -> Size {
  for index in start..looks.size {
    if not is_visiting(looks, index, region) { return index }
  }

  looks.size
}

spec fn starts_visit(looks: [Placed], start: Int, index: Int, word: Int) -> Bool {
  0 <= start <= index < looks.size
    and looks[index].word == word
    and (index == start or looks[index - 1].word != word)
}

// Counts the visits among the looks from `start` on.
fn count_visits(looks: [Placed], start: Size, region: Region) -> Size {
  claim if region.first == region.last {
    result == range_list(0, looks.size).count(i => starts_visit(looks, start, i, region.first))
  }

  var visits = 0, was_visiting = false
  for index in start..looks.size {
    invariant if region.first == region.last {
      was_visiting == (index > start and looks[index - 1].word == region.first)
        and visits == range_list(0, index).count(i => starts_visit(looks, start, i, region.first))
    }

    is_now_visiting = is_visiting(looks, index, region)
    if is_now_visiting and not was_visiting { visits += 1 }
    was_visiting = is_now_visiting
  }

  visits
}

proof fn go_past_adds_up(
  looks: [Placed],
  region: Region,
  landing: Size,
  passing: Size,
  count: Size,
) {
  require landing <= passing <= looks.size, count <= looks.size
  require every i in 0..looks.size { is_yet_to_pass(looks, i, region) == (landing <= i < passing) }
  claim range_list(0, count).sum(i => go_past_time(looks, i, region))
    == looks[min(landing, count)..min(passing, count)].sum(placed => time_on_words(placed))

  if count > 0 { go_past_adds_up(looks, region, landing, passing, count - 1) }
}

proof fn first_pass_is_least(
  looks: [Placed],
  region: Region,
  landing: Size,
  leaving: Size,
  passing: Size,
) {
  require landing <= leaving <= passing <= looks.size

  spec time = looks[landing..leaving].sum(placed => time_in(placed, region))
  claim time <= looks[landing..passing].sum(placed => time_on_words(placed))
  claim time <= looks.sum(placed => time_in(placed, region))
  claim if landing < leaving and is_in(looks[landing], region) { time > 0 }
}

proof fn one_word_adds_up(looks: [Placed], region: Region, landing: Size, leaving: Size) {
  require landing <= leaving <= looks.size
  require every i in 0..=looks.size { has_reached(looks, i, region.first) == (i > landing) }
  require every i in landing..leaving { is_visiting(looks, i, region) }
  require leaving == looks.size or not is_visiting(looks, leaving, region)

  spec word = region.first
  spec indexes = range_list(0, looks.size)
  claim if word == region.last {
    (any i in 0..looks.size { is_first_pass(looks, i, word) }) == (landing < leaving)
      and indexes.sum(i => measures.first_pass_time(looks, i, word))
        == looks[landing..leaving].sum(placed => time_in(placed, region))
      and indexes.count(i => is_return(looks, i, word))
        == indexes.count(i => starts_visit(looks, leaving, i, word))
      and looks.sum(placed => placed.time_on(word)) == looks.sum(placed => time_in(placed, region))
  }

  if word == region.last {
    prove every i in 0..looks.size { is_first_pass(looks, i, word) == (landing <= i < leaving) }
    prove every i in 0..looks.size {
      is_return(looks, i, word) == starts_visit(looks, leaving, i, word)
    }

    measures.first_pass_adds_up(looks, word, landing, leaving, looks.size)
  }
}

// Carries the rules for words over to regions, for any samples.
pub proof fn follows_samples(
  layout: Layout,
  recording: Recording,
  radius: Radius,
  regions: [Region],
) {
  require every region in regions { region.last < layout.words.size }

  // **Rule 10.**
  claim if analysis.analyze(layout, recording, radius) returns saved {
    if measure_all(saved, recording.trial, regions) returns found {
      every i, region in regions {
        if region.first == region.last { found[i].matches(saved.words[region.first]) }
      }
    }
  }

  // **Rule 11.** The eye was tracked all the while that it passed any word of a skipped region.
  claim if analysis.analyze(layout, recording, radius) returns saved {
    if measure_all(saved, recording.trial, regions) returns found {
      every i, region in regions {
        every word in region.first..region.last + 1 {
          every time in recording.trial.start..recording.trial.end {
            if found[i].status is :skipped and was_passing(saved.looks, word, time) {
              recording.saw_eye(time)
            }
          }
        }
      }
    }
  }
}
