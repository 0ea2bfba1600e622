// Refuses timestamps that can't be right. The counters alone don't show them, since a frame that is
// stamped far from the others looks just like one from before or after a restart.
import ./frame { Frame }
import ./index { Listing, Reception }
import ./timing { Time, Tolerance }

pub type BadClock =
  | runs_backward(earlier: Listing, later: Listing)
  | long_gap(from: Time, until: Time)

pub BadClock is Shown {
  fn text(self) -> LogLine {
    match self {
      :runs_backward(earlier, later) => {
        first: LogLine = "record {earlier.record} at time {earlier.sighting.time}"
        second: LogLine = "record {later.record} at {later.sighting.time}"
        "station {later.station.name} lists {first} before {second}"
      }

      :long_gap(from, until) => "neither station heard anything from time {from} until {until}"
    }
  }
}

// A recording has its frames in the order that they were heard, so its times only fall by as much
// as their errors can differ.
pub spec fn runs_forward(recording: [Listing], tolerance: Tolerance) -> Bool {
  every j in 0..recording.size {
    every i in 0..j {
      recording[i].sighting.time - tolerance <= recording[j].sighting.time
    }
  }
}

pub fn check_order(recording: [Listing], tolerance: Tolerance) {
  claim succeeds == runs_forward(recording, tolerance)

  var latest = recording.first() else return
  for at, listing in recording {
    invariant any i in 0..max(at, 1) { recording[i] == latest }

    if listing.sighting.time < latest.sighting.time - tolerance {
      fail BadClock.runs_backward(latest, listing)
    }

    if listing.sighting.time > latest.sighting.time { latest = listing }
  }
}

// Each time but the latest has another that follows it within `max_gap`.
pub spec fn is_one_pass(times: [Time], max_gap: Int) -> Bool {
  every time in times {
    (every other in times { other <= time }) or any next in times { time < next <= time + max_gap }
  }
}

pub fn check_gaps(times: [Time], max_gap: Int) {
  require max_gap >= 0
  claim succeeds == is_one_pass(times, max_gap)

  var sorted = copy times
  sorted.sort_by_int(time => time)
  for i in 1..sorted.size {
    invariant every time in sorted[..min(i, sorted.size)] {
      time == sorted[i - 1] or any next in sorted { time < next <= time + max_gap }
    }

    if sorted[i] - sorted[i - 1] > max_gap { fail BadClock.long_gap(sorted[i - 1], sorted[i]) }
  }
}

// Idle frames and constant fill aren't distinctive, since they come with other counters too.
spec fn is_distinctive(frame: Frame, valid: [Reception]) -> Bool {
  every other in valid {
    if other.frame.data == frame.data { other.frame.counter == frame.counter }
  }
}

spec fn lists_distinctive(listing: Listing, valid: [Reception]) -> Bool {
  any each in valid {
    each.frame.counter == listing.sighting.counter
      and each.frame.checksum == listing.checksum
      and is_distinctive(each.frame, valid)
  }
}

// These are the two stations' listings of one distinctive frame.
spec fn is_shared(at_a: Listing, at_b: Listing, valid: [Reception]) -> Bool {
  at_a.station == :a
    and at_b.station == :b
    and at_a.sighting.counter == at_b.sighting.counter
    and at_a.checksum == at_b.checksum
    and lists_distinctive(at_a, valid)
}

// The stations share distinctive frames, and their clocks agree on none of them.
pub spec fn clocks_disagree(listings: [Listing], valid: [Reception], tolerance: Tolerance) -> Bool {
  (any at_a in listings {
    any at_b in listings { is_shared(at_a, at_b, valid) }
  })
    and every at_a in listings {
      every at_b in listings {
        if is_shared(at_a, at_b, valid) {
          (at_b.sighting.time - at_a.sighting.time).abs() > tolerance
        }
      }
    }
}
