// Turns the copies of one sensor's samples into one sample for each instant.
import ./units { Counts, Instant }

// One copy of a sample, with the position of its dump and the line that it's on there.
pub data Received { time: Instant, counts: Counts, dump: Int, line: Int }

// `counts` is none if the copies conflict. There's no vote, since the same bad frame can be
// downlinked twice.
pub data Sample { time: Instant, counts: Counts?, copies: List<Received> }

pub fn merge(received: [Received]) -> List<Sample> {
  // Each instant that was received appears exactly once, in order, with all of its copies.
  claim every one in received {
    any sample in result { sample.time == one.time }
  }

  claim every later in 0..result.size {
    every earlier in 0..later { result[earlier].time < result[later].time }
  }

  claim every sample in result {
    sample.copies.size > 0 and sample.copies == received.filter(one => one.time == sample.time)
  }

  claim every sample in result { sample.counts == agreed_counts(sample.copies) }

  var samples = received
    .group_by(one => one.time)
    .map((time, copies) => Sample { time, counts: agreed_counts(copies), copies })
  samples.sort_by(sample => sample.time)
  samples
}

fn agreed_counts(copies: [Received]) -> Counts? {
  claim if result is some(counts) {
    every one in copies { one.counts == counts }
  }

  claim if result is none and copies.size > 0 {
    any one in copies { one.counts != copies[0].counts }
  }

  first = try copies.first()
  if copies.all(one => one.counts == first.counts) { first.counts } else { none }
}
