// Refuses timestamps that can't be right. The counters alone don't show them, since a frame that is
// stamped far from the others looks just like one from before or after a restart.
import ./frame { Frame }
import ./index { Listing, Reception, Station }
import ./timing { Time, Tolerance }

pub type BadClock =
  | runs_backward(earlier: Listing, later: Listing)
  | long_gap(from: Time, until: Time)
  | disagree(at_a: Listing, at_b: Listing)

pub BadClock is Shown {
  fn text(self) -> LogLine {
    match self {
      :runs_backward(earlier, later) => {
        first: LogLine = "record {earlier.record} at time {earlier.sighting.time}"
        second: LogLine = "record {later.record} at {later.sighting.time}"
        "station {later.station.name} lists {first} before {second}"
      }

      :long_gap(from, until) => "neither station heard anything from time {from} until {until}"

      :disagree(at_a, at_b) => {
        lead = at_b.sighting.time - at_a.sighting.time
        "station b's clock seems {lead} microseconds ahead of a's"
      }
    }
  }
}

// A recording has its frames in the order that they were heard, so its times only fall by as much
// as their errors can differ.
pub spec fn runs_forward(recording: [Listing], tolerance: Tolerance) -> Bool {
  every j in 0..recording.size {
    every i in 0..j {
      recording[i].sighting.time - tolerance <= recording[j].sighting.time
    }
  }
}

pub fn check_order(recording: [Listing], tolerance: Tolerance) {
  claim succeeds == runs_forward(recording, tolerance)

  var latest = recording.first() else return
  for at, listing in recording {
    invariant any i in 0..max(at, 1) { recording[i] == latest }

    if listing.sighting.time < latest.sighting.time - tolerance {
      fail BadClock.runs_backward(latest, listing)
    }

    if listing.sighting.time > latest.sighting.time { latest = listing }
  }
}

// Each time but the latest has another that follows it within `max_gap`.
pub spec fn is_one_pass(times: [Time], max_gap: Int) -> Bool {
  every time in times {
    (every other in times { other <= time }) or any next in times { time < next <= time + max_gap }
  }
}

pub fn check_gaps(times: [Time], max_gap: Int) {
  require max_gap >= 0
  claim succeeds == is_one_pass(times, max_gap)

  var sorted = copy times
  sorted.sort_by_int(time => time)
  for i in 1..sorted.size {
    invariant every time in sorted[..min(i, sorted.size)] {
      time == sorted[i - 1] or any next in sorted { time < next <= time + max_gap }
    }

    if sorted[i] - sorted[i - 1] > max_gap { fail BadClock.long_gap(sorted[i - 1], sorted[i]) }
  }
}

// Idle frames and constant fill aren't distinctive, since they come with other counters too.
spec fn is_distinctive(frame: Frame, valid: [Reception]) -> Bool {
  every other in valid {
    if other.frame.data == frame.data { other.frame.counter == frame.counter }
  }
}

spec fn lists_distinctive(listing: Listing, valid: [Reception]) -> Bool {
  any each in valid {
    each.frame.counter == listing.sighting.counter
      and each.frame.checksum == listing.checksum
      and is_distinctive(each.frame, valid)
  }
}

// These are the two stations' listings of one distinctive frame.
spec fn is_shared(at_a: Listing, at_b: Listing, valid: [Reception]) -> Bool {
  at_a.station == :a
    and at_b.station == :b
    and at_a.sighting.counter == at_b.sighting.counter
    and at_a.checksum == at_b.checksum
    and lists_distinctive(at_a, valid)
}

// The stations share distinctive frames, and their clocks agree on none of them.
pub spec fn clocks_disagree(listings: [Listing], valid: [Reception], tolerance: Tolerance) -> Bool {
  (any at_a in listings {
    any at_b in listings { is_shared(at_a, at_b, valid) }
  })
    and every at_a in listings {
      every at_b in listings {
        if is_shared(at_a, at_b, valid) {
          (at_b.sighting.time - at_a.sighting.time).abs() > tolerance
        }
      }
    }
}

// The counter and the checksum of each distinctive frame.
pub data Distinctive { frames: Set<(u16, u32)> }

pub fn Distinctive.has(self, listing: Listing) -> Bool {
  @frames.has((listing.sighting.counter, listing.checksum))
}

// The clocks are trusted, to within the tolerance, if both indexes list a distinctive frame within
// it. Otherwise they may be any distance apart.
pub type Trust = trusted(Tolerance) | untrusted

// If the clocks are trusted, it's to within this tolerance.
pub spec fn Trust.is_at(self, tolerance: Tolerance) -> Bool {
  if self is :trusted(micros) { micros == tolerance }
}

// How far the clocks can be trusted, and the frames that they were judged by.
pub data Agreement { trust: Trust, distinctive: Distinctive }

pub spec fn Agreement.is_of(
  self,
  listings: [Listing],
  valid: [Reception],
  tolerance: Tolerance,
) -> Bool {
  (every listing: Listing {
    @distinctive.has(listing) == lists_distinctive(listing, valid)
  })
    and @trust.is_at(tolerance)
    and (@trust is :trusted(_)) == any at_a in listings {
      any at_b in listings {
        is_shared(at_a, at_b, valid)
          and (at_b.sighting.time - at_a.sighting.time).abs() <= tolerance
      }
    }
}

fn distinctive_frames(valid: [Reception]) -> Distinctive {
  claim every listing: Listing { result.has(listing) == lists_distinctive(listing, valid) }

  var counters = Map<[u8], u16>(), repeated = Set<[u8]>()
  for at, each in valid {
    invariant every data, counter in counters {
      any seen in valid { seen.frame.data == data and seen.frame.counter == counter }
    }

    invariant every seen in valid[..at] {
      counters.get(seen.frame.data) is some(counter)
        and (counter == seen.frame.counter or repeated.has(seen.frame.data))
    }

    invariant every seen in valid {
      if repeated.has(seen.frame.data) { not is_distinctive(seen.frame, valid) }
    }

    if counters.get_or_insert(each.frame.data, each.frame.counter) != each.frame.counter {
      repeated.add(each.frame.data)
    }
  }

  var found = Set<(u16, u32)>()
  prove every each in valid {
    repeated.has(each.frame.data) != is_distinctive(each.frame, valid)
  }

  for at, each in valid {
    invariant every key: (u16, u32) {
      found.has(key) == any seen in valid[..at] {
        (seen.frame.counter, seen.frame.checksum) == key and not repeated.has(seen.frame.data)
      }
    }

    if not repeated.has(each.frame.data) { found.add((each.frame.counter, each.frame.checksum)) }
  }

  Distinctive { frames: found }
}

// A clock that's far out looks like a restart or another cycle, and the frames that both stations
// heard would come out twice.
pub fn check_agreement(
  take listings: List<Listing>,
  valid: [Reception],
  tolerance: Tolerance,
) -> Agreement {
  claim fails == clocks_disagree(old listings, valid, tolerance)
  claim if succeeds { result.is_of(old listings, valid, tolerance) }
  claim if fails BadClock.disagree(at_a, at_b) {
    (old listings).has(at_a) and (old listings).has(at_b) and is_shared(at_a, at_b, valid)
  }

  distinctive = distinctive_frames(valid)
  listings.sort_by_int(listing => listing.sighting.time)
  prove every listing: Listing { listings.has(listing) == (old listings).has(listing) }

  // A frame may be listed many times, and the other station's latest listing is the nearest.
  var latest = Map<(Station, u16, u32), Listing>(), fault: BadClock? = none
  for at, listing in listings {
    invariant every key, seen in latest {
      listings[..at].has(seen) and key == (seen.station, seen.sighting.counter, seen.checksum)
    }

    invariant every seen in listings[..at] {
      if distinctive.has(seen) {
        latest.get((seen.station, seen.sighting.counter, seen.checksum)) is some(last)
          and seen.sighting.time <= last.sighting.time
      }
    }

    invariant every at_a in listings[..at] {
      every at_b in listings[..at] {
        if is_shared(at_a, at_b, valid) {
          fault is not none and (at_b.sighting.time - at_a.sighting.time).abs() > tolerance
        }
      }
    }

    invariant if fault is some(found) {
      found is :disagree(at_a, at_b)
        and listings.has(at_a)
        and listings.has(at_b)
        and is_shared(at_a, at_b, valid)
    }

    if not distinctive.has(listing) { continue }

    (counter, checksum) = (listing.sighting.counter, listing.checksum)
    other: Station = if listing.station == :a { :b } else { :a }
    if latest.get((other, counter, checksum)) is some(earlier) {
      if listing.sighting.time - earlier.sighting.time <= tolerance {
        prove is_shared(earlier, listing, valid) or is_shared(listing, earlier, valid)
        prove (old listings).has(earlier) and (old listings).has(listing)
        prove not clocks_disagree(old listings, valid, tolerance)
        return Agreement { trust: :trusted(tolerance), distinctive }
      }

      fault = if other == :a { :disagree(earlier, listing) } else { :disagree(listing, earlier) }
    }

    latest[(listing.station, counter, checksum)] = listing
  }

  if fault is some(found) { fail found }
  prove every at_a in old listings {
    every at_b in old listings { not is_shared(at_a, at_b, valid) }
  }

  Agreement { trust: :untrusted, distinctive }
}
