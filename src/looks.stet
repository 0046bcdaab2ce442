// Separates steady looks (fixations) from the jumps and gaps between them.
import ./recording { Recording, Tick }
import ./samples { Point }
import ./timing { ms, Span }

const shortest_look = 50 * ms

// A look carries on through a dropout this long, which is too short to hide a blink or another
// look.
pub const longest_dropout = 40 * ms

// How far gaze may be from the middle of a look, in pixels.
pub type Radius = Int where 1 <= it <= 1_000

// `at` is the mean of the look's samples.
pub data Look { span: Span, at: Point }

// Samples that lie close together. It's a look if it lasts long enough, and otherwise part of a
// jump.
type Cluster { span: Span, x_total: Int, y_total: Int, count: Int } where count > 0

fn Cluster.new(span: Span, point: Point) -> Cluster {
  Cluster { span, x_total: point.x, y_total: point.y, count: 1 }
}

fn Cluster.middle(self) -> Point { Point { x: @x_total / @count, y: @y_total / @count } }

fn Cluster.is_near(self, point: Point, radius: Radius) -> Bool {
  middle = @middle()
  (dx, dy) = (point.x - middle.x, point.y - middle.y)
  dx * dx + dy * dy <= radius * radius
}

fn Cluster.accepts(self, tick: Tick, radius: Radius) -> Bool {
  point = tick.gaze else return false
  tick.span.start - @span.end <= longest_dropout and @is_near(point, radius)
}

fn Cluster.add(edit self, later: Cluster) {
  @span = Span { start: @span.start, end: later.span.end }
  @x_total += later.x_total
  @y_total += later.y_total
  @count += later.count
}

// The end of a jump can pull a cluster's middle aside, so that the rest of the look seems to be
// another. The two halves are joined again here.
fn keep_if_steady(edit steady: List<Cluster>, cluster: Cluster, radius: Radius) {
  if cluster.span.duration() < shortest_look { return }
  if edit steady.last() is some(last)
      and last.span.end == cluster.span.start
      and last.is_near(cluster.middle(), radius) {
    last.add(cluster)
  } else {
    steady.push(cluster)
  }
}

// No two of the looks share a moment, and the earliest is first.
pub spec fn are_in_order(looks: [Look]) -> Bool {
  every i in 0..looks.size {
    every j in i + 1..looks.size { looks[i].span.end <= looks[j].span.start }
  }
}

pub fn find(recording: Recording, radius: Radius) -> List<Look> {
  // **Rule 2.** Every look lies inside its trial.
  claim every look in result { recording.trial.covers(look.span) }
  claim are_in_order(result)

  ticks = recording.ticks
  var steady = List<Cluster>(), current: Cluster? = none
  for index, tick in ticks {
    invariant every i in 0..steady.size {
      every j in i + 1..steady.size { steady[i].span.end <= steady[j].span.start }
    }

    invariant every kept in steady {
      recording.trial.covers(kept.span)
        and current is some(open)
        and kept.span.end <= open.span.start
    }

    invariant if current is some(open) {
      recording.trial.covers(open.span) and index > 0 and open.span.end <= ticks[index - 1].span.end
    }

    point = tick.gaze else continue
    if edit current is some(cluster) {
      if cluster.accepts(tick, radius) {
        cluster.add(Cluster(tick.span, point))
        continue
      }

      // A spike is one sample that's somewhere else. It's noise, since the eye can't leave and come
      // back so quickly. Samples with no eye are passed over, as missing ones are.
      next_seen = ticks[index + 1..].first_where(later => later.gaze is not none)
      if next_seen is some(next) and cluster.accepts(next, radius) { continue }
      keep_if_steady(edit steady, cluster, radius)
    }

    current = Cluster(tick.span, point)
  }

  if current is some(cluster) { keep_if_steady(edit steady, cluster, radius) }
  steady.map(cluster => Look { span: cluster.span, at: cluster.middle() })
}
