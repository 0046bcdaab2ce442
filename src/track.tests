type EarlyTime = Int where 0 <= it < 30
type Step = add(EarlyTime) | drop_after(EarlyTime)

test "a track holds what a sorted list would" (steps: List<Step>) {
  limit = each(0, 5, 100)
  var track = Track(), model = List<Sample>()
  for index, step in steps {
    match step {
      :add(time) => {
        sample = Sample { time, gaze: Point { x: index, y: 0 } }
        track.add(sample, limit)
        if not model.any(it => it.time == time) { model.push(sample) }
        model = copy model.sorted_by(it => it.time).last_items(limit)
      }
      :drop_after(time) => {
        track.drop_after(time)
        model.retain(it => it.time <= time)
      }
    }

    expect track.samples_in(Span { start: 0, end: 30 }) == model
    expect track.last() == model.last() and track.last_gaze() == model.last()?.gaze
  }
}
