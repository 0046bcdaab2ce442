// The latest samples from each tracker. They wait here, in memory, until their trial has ended,
// since a marker can arrive before or after the samples around it.
//
// A panic in a shared type's method would end the whole server.
must not panic

import ./samples { Sample }
import ./timing { ms, Span, Time }
import ./units { Name }

pub const capacity = 600_000  // Ten minutes at 1,000 samples a second.

const restart_silence = 2s
const restart_step_back = 2_000 * ms

pub shared port Feeds = Buffers { add, status, samples_in }

// The samples are in order of arrival, so that one with a wild time can't push out the others.
type Feed { session: Name, heard_at: MonotonicTime, samples: Deque<Sample> = Deque() }

// A tracker that falls silent and comes back at an earlier time has restarted its clock.
fn Feed.has_restarted(self, next: Sample, now: MonotonicTime) -> Bool {
  last = @samples.last() else return false
  now - @heard_at >= restart_silence and last.time - next.time >= restart_step_back
}

pub type Buffers { by_tracker: Map<Name, Feed> = Map(), limit: Size }

pub fn Buffers.new(limit: Size = capacity) -> Buffers { Buffers { limit } }

// **Rule 5.** A new session starts with no samples, and so does a restarted clock, since the old
// ones could have the same times as those to come.
pub fn Buffers.add(edit self, tracker: Name, session: Name, samples: [Sample], now: MonotonicTime) {
  first = samples.first() else return
  edit feed = @by_tracker.get_or_insert(tracker, Feed { session, heard_at: now })
  if feed.session != session or feed.has_restarted(first, now) { feed.samples.clear() }
  feed.session = session
  feed.heard_at = now
  for sample in samples {
    if feed.samples.size >= @limit { _ = feed.samples.pop_front() }
    feed.samples.push_back(sample)
  }
}

// `latest` is the time of the sample that arrived last.
pub data Status { sample_count: Size = 0, latest: Time? = none }

pub fn Buffers.status(self, tracker: Name, session: Name) -> Status {
  feed = @feed(tracker, session) else return Status {}
  Status { sample_count: feed.samples.size, latest: feed.samples.last()?.time }
}

pub fn Buffers.samples_in(self, tracker: Name, session: Name, span: Span) -> List<Sample> {
  feed = @feed(tracker, session) else return []
  var found = List<Sample>()
  for sample in feed.samples {
    if span.has(sample.time) { found.push(sample) }
  }

  found
}

fn Buffers.feed(self, tracker: Name, session: Name) -> read Feed? {
  feed = try @by_tracker.get(tracker)
  if feed.session == session { feed } else { none }
}
