// Measures how a region was read, from a trial's saved analysis.
import ./analysis { Analysis }
import ./doubts { Doubt }
import ./looks { longest_dropout }
import ./measures { Status }
import ./placing { Placed }
import ./regions { Region }
import ./timing { Span, Time }

// Whether the eye was followed well enough to trust a go-past time.
pub type Clarity = clear | doubtful

// The measures that a region only has if it was looked at before any later word.
pub data FirstPass { time: Int, go_past: Int, path: Clarity, has_regressed: Bool }

pub data RegionMeasure { status: Status, first_pass: FirstPass?, total: Int, returns: Size }

// Returns a measure for each region.
pub fn measure_all(analysis: Analysis, trial: Span, regions: [Region]) -> List<RegionMeasure> {
  looks = analysis.looks
  if not every i in 1..looks.size { looks[i - 1].look.span.end <= looks[i].look.span.start } {
    panic("a saved trial's looks are in order")
  }

  unseen = doubts.find(trial, looks, analysis.gaps)
  regions.map(region => measure(analysis, unseen, trial, region))
}

fn measure(analysis: Analysis, doubts: [Doubt], trial: Span, region: Region) -> RegionMeasure {
  looks = analysis.looks
  landing = looks.find_where(placed => placed.reaches(region.first)) else looks.size
  leaving = end_of_visit(looks, landing, region)

  // A single word keeps its saved status, which an earlier version may have judged by other rules.
  status = if leaving > landing and region.first < region.last {
    measures.fixated_status(looks, doubts, trial, region.first, landing, leaving)
  } else {
    analysis.words[region.first].status
  }

  total = looks.sum(placed => time_in(placed, region))
  returns = count_visits(looks, leaving, region)
  if leaving == landing {
    return RegionMeasure { status, first_pass: none, total, returns }
  }

  passing = looks.find_where(placed => placed.reaches(region.last + 1)) else looks.size
  (from, to) = (looks[landing].look.span.start, looks.get(passing)?.look.span.start else trial.end)
  is_hidden = doubts.any(doubt => {
    doubt.span.duration() > longest_dropout and doubt.span.overlaps(from, to)
  })

  next_look = looks[leaving..].first_where(placed => placed.word is not none)
  first_pass = FirstPass {
    time: looks[landing..leaving].sum(placed => time_in(placed, region)),
    go_past: looks[landing..passing].sum(placed => time_on_words(placed)),
    path: if status is :doubtful or is_hidden { :doubtful } else { :clear },
    has_regressed: next_look?.word is some(word) and word < region.first,
  }

  RegionMeasure { status, first_pass, total, returns }
}

fn is_in(placed: Placed, region: Region) -> Bool {
  placed.word is some(word) and region.first <= word <= region.last
}

fn time_in(placed: Placed, region: Region) -> Time {
  if is_in(placed, region) { placed.look.span.duration() } else { 0 }
}

fn time_on_words(placed: Placed) -> Time {
  if placed.word is none { 0 } else { placed.look.span.duration() }
}

// A visit carries on through one look with no word, on the way from one of the region's lines to
// another. That's usually a sweep that fell short.
fn is_visiting(looks: [Placed], index: Size, region: Region) -> Bool {
  if looks[index].word is not none { return is_in(looks[index], region) }
  before = looks.get(index - 1) else return false
  after = looks.get(index + 1) else return false
  region.first < region.last
    and is_in(before, region)
    and is_in(after, region)
    and before.line != after.line
}

// Returns the first index from `start` on whose look isn't part of a visit.
fn end_of_visit(looks: [Placed], start: Size, region: Region) -> Size {
  for index in start..looks.size {
    if not is_visiting(looks, index, region) { return index }
  }

  looks.size
}

// Counts the visits among the looks from `start` on.
fn count_visits(looks: [Placed], start: Size, region: Region) -> Size {
  var visits = 0, was_visiting = false
  for index in start..looks.size {
    is_now_visiting = is_visiting(looks, index, region)
    if is_now_visiting and not was_visiting { visits += 1 }
    was_visiting = is_now_visiting
  }

  visits
}
