// The latest samples from each tracker. They wait here, in memory, until their trial has ended,
// since a marker can arrive before or after the samples around it.
//
// A panic in a shared type's method would end the whole server.
must not panic

import ./samples { Sample }
import ./stream { Stream }
import ./timeline { Timeline }
import ./timing { Rate, Span, Time }
import ./units { Name }

pub const capacity = 600_000  // Ten minutes at 1,000 samples a second.

pub shared port Feeds = Buffers { add, status, samples_in }

type Feed { session: Name, stream: Stream }

pub type Buffers { by_tracker: Map<Name, Feed> = Map(), limit: Size }

// Whether the sample may be given out for this session.
spec fn Buffers.knows(self, tracker: Name, session: Name, sample: Sample) -> Bool {
  @by_tracker.get(tracker) is some(feed) and feed.session == session and feed.stream.knows(sample)
}

pub fn Buffers.new(limit: Size = capacity) -> Buffers {
  claim result.by_tracker.is_empty()

  Buffers { limit }
}

pub fn Buffers.add(
  edit self,
  tracker: Name,
  session: Name,
  rate: Rate,
  samples: [Sample],
  is_named: Bool,
) {
  // **Rule 5.** A session gains no sample but those that are added for it.
  claim every its_tracker: Name {
    every its_session: Name {
      every sample: Sample {
        if @knows(its_tracker, its_session, sample) {
          (old self).knows(its_tracker, its_session, sample)
            or (its_tracker == tracker and its_session == session and samples.has(sample))
        }
      }
    }
  }

  // One tracker can't disturb another.
  claim every other: Name {
    other == tracker or identical(@by_tracker.get(other), (old @by_tracker).get(other))
  }

  edit feed =
    @by_tracker.get_or_insert(tracker, Feed { session, stream: Stream(rate, @limit, is_named) })
  if feed.session != session {
    feed.session = session
    feed.stream.begin_session(rate, is_named)
  }

  feed.stream.add(samples)
}

// `latest` is the time of the sample that arrived last.
pub data Status { sample_count: Size = 0, latest: Time? = none }

pub fn Buffers.status(self, tracker: Name, session: Name) -> Status {
  timeline = @timeline(tracker, session) else return Status {}
  Status { sample_count: timeline.held.count(), latest: timeline.latest }
}

pub fn Buffers.samples_in(self, tracker: Name, session: Name, span: Span) -> List<Sample> {
  // **Rule 5.**
  claim every sample in result { @knows(tracker, session, sample) and span.has(sample.time) }
  claim if @by_tracker.get(tracker) is some(feed) and feed.session == session {
    every sample in feed.stream.timeline().held.all() {
      if span.has(sample.time) { result.has(sample) }
    }
  }

  timeline = @timeline(tracker, session) else return []
  timeline.held.samples_in(span)
}

fn Buffers.timeline(self, tracker: Name, session: Name) -> read Timeline? {
  feed = try @by_tracker.get(tracker)
  if feed.session == session { feed.stream.timeline() } else { none }
}
