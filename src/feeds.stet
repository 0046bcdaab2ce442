// The latest samples from each tracker. They wait here, in memory, until their trial has ended,
// since a marker can arrive before or after the samples around it.
//
// A panic in a shared type's method would end the whole server.
must not panic

import ./samples { Sample }
import ./timing { Span, Time }
import ./units { Name }

pub const capacity = 600_000  // Ten minutes at 1,000 samples a second.

pub shared port Feeds = Buffers { add, status, samples_in }

// The samples are in order of arrival, so that one with a wild time can't push out the others.
type Feed { session: Name, samples: Deque<Sample> = Deque() }

pub type Buffers { by_tracker: Map<Name, Feed> = Map(), limit: Size }

pub fn Buffers.new(limit: Size = capacity) -> Buffers { Buffers { limit } }

// **Rule 5.** A new session starts with no samples, since the tracker's clock may have been reset,
// and the last volunteer's would then have the same times.
pub fn Buffers.add(edit self, tracker: Name, session: Name, samples: [Sample]) {
  edit feed = @by_tracker.get_or_insert(tracker, Feed { session })
  if feed.session != session { feed = Feed { session } }
  for sample in samples {
    if feed.samples.size >= @limit { _ = feed.samples.pop_front() }
    feed.samples.push_back(sample)
  }
}

// `latest` is the time of the sample that arrived last.
pub data Status { sample_count: Size = 0, latest: Time? = none }

pub fn Buffers.status(self, tracker: Name, session: Name) -> Status {
  feed = @feed(tracker, session) else return Status {}
  Status { sample_count: feed.samples.size, latest: feed.samples.last()?.time }
}

pub fn Buffers.samples_in(self, tracker: Name, session: Name, span: Span) -> List<Sample> {
  feed = @feed(tracker, session) else return []
  var found = List<Sample>()
  for sample in feed.samples {
    if span.has(sample.time) { found.push(sample) }
  }

  found
}

fn Buffers.feed(self, tracker: Name, session: Name) -> read Feed? {
  feed = try @by_tracker.get(tracker)
  if feed.session == session { feed } else { none }
}
