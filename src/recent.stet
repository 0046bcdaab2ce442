// Samples that only have to be known if they come again. Unlike a track's, they may share a time.
import ./samples { Point, Sample }

// When the newer set is full, the older one makes way.
pub type Recent { newer: Set<Sample> = Set(), older: Set<Sample> = Set() }

pub fn Recent.new() -> Recent {
  claim every sample: Sample { not result.has(sample) }

  Recent {}
}

pub fn Recent.has(self, sample: Sample) -> Bool { @newer.has(sample) or @older.has(sample) }

// The sample is known until at least `limit` others have been added.
pub fn Recent.add(edit self, sample: Sample, limit: Size) {
  claim @has(sample)

  if @has(sample) { return }
  if @newer.size >= limit { @older = replace(edit @newer, Set()) }
  _ = @newer.add(sample)
}

test "the last samples that were added are known, and at most as many again" {
  samples = List.filled_by(each(1..20), x => Sample { time: 0, gaze: Point { x, y: 0 } })
  var recent = Recent()
  for sample in samples { recent.add(sample, 4) }
  expect samples.last_items(4).all(sample => recent.has(sample))
  expect samples.count(sample => recent.has(sample)) <= 8
}
