// Sums up how one region was read in one condition.
import ./region_measures { RegionMeasure }
import ./timing { ms }

// `total` is the sum of `count` times.
pub data Mean { count: Size = 0, total: Int = 0 }

fn Mean.add(edit self, time: Int) {
  @count += 1
  @total += time
}

// Rounds to whole milliseconds, with halves going up.
pub fn Mean.rounded(self) -> Int? {
  claim (result is none) == (@count == 0)
  claim if result is some(mean) {
    -500 * @count <= @total - 1_000 * mean * @count < 500 * @count
  }

  if @count == 0 { return none }
  (@total + @count * ms / 2).floor_div(@count * ms)
}

pub data Summary {
  first_pass: Mean = Mean {},  // Of those that were fixated.
  skipped: Size = 0,
  go_past: Mean = Mean {},  // Of those with a clear path.
  regressed: Size = 0,      // Of those too.
}

pub fn Summary.add(edit self, measure: RegionMeasure) {
  if measure.status is :skipped { @skipped += 1 }
  pass = measure.first_pass else return
  if measure.status is :fixated { @first_pass.add(pass.time) }
  if pass.path is :clear {
    @go_past.add(pass.go_past)
    if pass.has_regressed { @regressed += 1 }
  }
}

expect Mean {}.rounded() is none
expect Mean { count: 2, total: each(399_000, 400_999) }.rounded() == 200
expect Mean { count: 2, total: 401_000 }.rounded() == 201
