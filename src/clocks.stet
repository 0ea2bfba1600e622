// Refuses timestamps that can't be right. The counters alone don't show them, since a frame that is
// stamped far from the others looks just like one from before or after a restart.
import ./index { Listing }
import ./timing { Time, Tolerance }

pub type BadClock =
  | runs_backward(earlier: Listing, later: Listing)
  | long_gap(from: Time, until: Time)

pub BadClock is Shown {
  fn text(self) -> LogLine {
    match self {
      :runs_backward(earlier, later) => {
        first: LogLine = "record {earlier.record} at time {earlier.sighting.time}"
        second: LogLine = "record {later.record} at {later.sighting.time}"
        "station {later.station.name} lists {first} before {second}"
      }

      :long_gap(from, until) => "neither station heard anything from time {from} until {until}"
    }
  }
}

// A recording has its frames in the order that they were heard, so its times only fall by as much
// as their errors can differ.
pub spec fn runs_forward(recording: [Listing], tolerance: Tolerance) -> Bool {
  every j in 0..recording.size {
    every i in 0..j {
      recording[i].sighting.time - tolerance <= recording[j].sighting.time
    }
  }
}

pub fn check_order(recording: [Listing], tolerance: Tolerance) {
  claim succeeds == runs_forward(recording, tolerance)

  var latest = recording.first() else return
  for at, listing in recording {
    invariant any i in 0..max(at, 1) { recording[i] == latest }

    if listing.sighting.time < latest.sighting.time - tolerance {
      fail BadClock.runs_backward(latest, listing)
    }

    if listing.sighting.time > latest.sighting.time { latest = listing }
  }
}

// Each time but the latest has another that follows it within `max_gap`.
pub spec fn is_one_pass(times: [Time], max_gap: Int) -> Bool {
  every time in times {
    (every other in times { other <= time }) or any next in times { time < next <= time + max_gap }
  }
}

pub fn check_gaps(times: [Time], max_gap: Int) {
  require max_gap >= 0
  claim succeeds == is_one_pass(times, max_gap)

  var sorted = copy times
  sorted.sort_by_int(time => time)
  for i in 1..sorted.size {
    invariant every time in sorted[..min(i, sorted.size)] {
      time == sorted[i - 1] or any next in sorted { time < next <= time + max_gap }
    }

    if sorted[i] - sorted[i - 1] > max_gap { fail BadClock.long_gap(sorted[i - 1], sorted[i]) }
  }
}
