import ./samples { Point }

// Each volunteer stares at a place of their own, which shows whose a sample is.
const ann = 100
const bo = 200

// Returns a sample every 4 ms, from one time up to another.
fn run(from: Int, to: Int, x: Int) -> List<Sample> {
  List.filled_by((to - from) / 4, i => Sample {
    time: (from + 4 * i) * ms,
    gaze: Point { x, y: 0 },
  })
}

fn Stream.all_held(self) -> List<Sample> {
  @held.samples_in(Span { start: 0, end: 1_000_000_000 * ms })
}

fn held_after(arrivals: [Sample], rate: Rate = 250, limit: Size = 10_000) -> List<Sample> {
  var stream = Stream(rate, limit)
  for sample in arrivals { stream.add(sample) }

  stream.all_held()
}

test "a restarted clock drops the old samples, wherever and in whatever phase it comes back" {
  fresh = run(each(0, 3_000, 4_500, 5_000, 5_001, 5_002, 5_500, 5_890), 7_000, bo)
  expect held_after(run(5_000, 6_000, ann) + fresh) == fresh
}

test "a restart is noticed after a tenth of a second, but fewer strays are a glitch" {
  (before, start) = (run(5_000, 6_000, ann), each(0, 5_500))
  expect held_after(before + run(start, start + 100, bo)) == run(start, start + 100, bo)
  expect held_after(before + run(start, start + 96, bo)).last_items(before.size) == before
}

test "strays that come far apart don't add up to a restart" {
  arrivals = List.filled_by(50, i => run(100 * i, 100 * i + 100, ann) + run(4 * i, 4 * i + 4, bo))
  expect held_after(arrivals.join([])) == run(0, 5_000, ann)
}

test "a restart drops the old samples that are earlier than the new ones too" {
  fresh = run(each(2_500, 5_500), 7_000, bo)
  expect held_after(run(1_000, 2_000, ann) + run(5_000, 9_000, ann) + fresh) == fresh
}

test "the old clock's last datagram isn't taken for the new clock's first" {
  fresh = run(0, 500, bo)
  expect held_after(
    run(5_000, 5_800, ann) + run(5_900, 6_000, ann) + run(5_800, 5_900, ann) + fresh
  ) == fresh
}

test "a repeat of any size changes nothing" {
  all = run(0, 5_000, ann)
  expect held_after(all + run(0, each(4, 100, 5_000), ann)) == all
}

test "a datagram of up to a second finds its place, however late it is" {
  start = each(0, 1_000, 50_000)
  late = run(start, start + 1_000, ann)
  expect held_after(run(0, start, ann) + run(start + 1_000, 60_000, ann) + late, limit: 20_000)
    == run(0, 60_000, ann)
  expect held_after(run(0, 5_000, ann).reversed()) == run(0, 5_000, ann)
}

test "a pause drops nothing" {
  arrivals = run(0, 1_000, ann) + run(3_600_000, 3_601_000, ann)
  expect held_after(arrivals) == arrivals
}

test "samples with wild times don't push out the others, even from a full buffer" {
  arrivals = run(0, 1_000, ann) + run(900_000, each(900_004, 900_400), bo) + run(1_000, 3_000, ann)
  expect held_after(arrivals) == run(0, 3_000, ann)
  expect held_after(arrivals, limit: 250) == run(2_000, 3_000, ann)
}

test "of two samples with the same time the first counts, even when both are repeated" {
  twins = run(0, 1_000, ann).flat_map(it => [it, Sample { time: it.time, gaze: none }])
  expect held_after(twins + twins) == run(0, 1_000, ann)
  expect held_after(run(0, 1_000, ann) + run(500, 504, bo)) == run(0, 1_000, ann)
}

test "a datagram from before a restart is ignored if it's repeated, whether ahead or behind" {
  (now, echo) = (each(200, 4_600, 5_500, 7_000), run(5_000, each(5_020, 5_100, 6_000), ann))
  expect held_after(run(5_000, 6_000, ann) + run(0, now, bo) + echo + run(now, 7_000, bo))
    == run(0, 7_000, bo)
}

fn held_in_next_session(last_session: [Sample], arrivals: [Sample]) -> List<Sample> {
  var stream = Stream(250, 10_000)
  for sample in last_session { stream.add(sample) }

  stream.begin_session(250)
  for sample in arrivals { stream.add(sample) }

  stream.all_held()
}

test "so is one from the last session, whether or not the clock has restarted since" {
  (tail, fresh) =
    each((List<Sample>(), run(6_000, 7_000, bo)), (run(5_000, 6_000, ann), run(0, 7_000, bo)))
  expect held_in_next_session(run(0, 5_000, ann), tail + fresh + run(1_000, 2_000, ann)) == fresh
}

test "a sample that matches an old one by chance is kept" {
  fresh = run(0, 5_200, bo) + run(5_200, 5_400, ann) + run(5_400, 7_000, bo)
  expect held_after(run(5_000, 6_000, ann) + fresh) == fresh
}

test "a recording can be played again in a new session, with its gaps and its disorder" {
  recorded = run(0, 1_000, ann) + run(2_100, 3_000, ann) + run(2_000, 2_100, ann)
  expect held_in_next_session(recorded, recorded) == held_after(recorded)
}
