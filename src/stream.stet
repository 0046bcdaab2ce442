// The samples of the session that's open on a tracker. Each kind of session has its own rules for
// taking them, and this has what holds for both.
import ./named_stream { NamedStream }
import ./samples { Sample }
import ./timeline { Timeline }
import ./timing { Rate }
import ./track { Track }
import ./unnamed_stream { UnnamedStream }

pub type Stream = named(NamedStream) | unnamed(UnnamedStream)

// Whether the sample is held, or may yet be.
pub spec fn Stream.knows(self, sample: Sample) -> Bool { @timeline().knows(sample) }

// Whether the sample would be known for a repeat, without being held.
spec fn Stream.remembers(self, sample: Sample) -> Bool {
  match self {
    :named(stream) => stream.remembers(sample)
    :unnamed(stream) => stream.remembers(sample)
  }
}

// The datagram's samples are in order, and none has been here before.
spec fn Stream.is_news(self, datagram: [Sample]) -> Bool {
  (every sample in datagram { not @knows(sample) and not @remembers(sample) })
    and track.are_in_order(datagram)
}

pub fn Stream.new(rate: Rate, limit: Size, is_named: Bool) -> Stream {
  claim every sample: Sample { not result.knows(sample) }

  if is_named { :named(NamedStream(rate, limit)) } else { :unnamed(UnnamedStream(rate, limit, [])) }
}

pub fn Stream.timeline(self) -> read Timeline {
  match self {
    :named(stream) => stream.timeline
    :unnamed(stream) => stream.timeline
  }
}

// **Rule 5.** A new session starts with no samples, since the old ones could have the same times
// as those to come.
pub fn Stream.begin_session(edit self, rate: Rate, is_named: Bool) {
  claim every sample: Sample { not @knows(sample) }
  claim (self is :named(_)) == is_named

  // What the last session could tell for a repeat of its own, this one can too. But a named session
  // gets none of those, so it mustn't take its own samples for them.
  spec earlier = (old self).timeline()
  claim every sample: Sample {
    if is_named {
      not @remembers(sample)
    } else if earlier.held.all().has(sample) or earlier.last_clock.all().has(sample) {
      @remembers(sample)
    }
  }

  limit = @timeline().limit
  last = replace(edit self, Stream(rate, limit, is_named))
  if not is_named {
    self = :unnamed(UnnamedStream(rate, limit, last.into_clocks()))
  }
}

fn Stream.into_clocks(take self) -> List<Track> {
  match take self {
    :named(stream) => stream.into_clocks()
    :unnamed(stream) => stream.into_clocks()
  }
}

pub fn Stream.add(edit self, datagram: [Sample]) {
  spec before = (old self).timeline()

  // No sample is made up.
  claim @timeline().comes_from(before, datagram)

  // A repeat changes nothing, whenever it comes.
  claim if datagram.all(sample => before.held.all().has(sample)) {
    @timeline().held.all() == before.held.all()
  }

  // **Rule 5.** Nor does a repeat from the last session or clock, unless it comes just when it's
  // due.
  claim if every sample in datagram { (old self).remembers(sample) } {
    before.is_due(datagram) or @timeline().held.all() == before.held.all()
  }

  // While there's room, new samples that follow the others are all held, and nothing is dropped.
  claim if (old self).is_news(datagram) and before.is_followed_by(datagram) {
    @timeline().keeps(before) and every sample in datagram { @timeline().held.all().has(sample) }
  }

  // So the rules for its own kind of session hold too.
  claim if old self is :named(_) {
    self is :named(_) and NamedStream.add(_, datagram) called
  } else {
    self is :unnamed(_) and UnnamedStream.add(_, datagram) called
  }

  match edit self {
    :named(stream) => stream.add(datagram)
    :unnamed(stream) => stream.add(datagram)
  }
}
