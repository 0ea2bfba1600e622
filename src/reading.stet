// Works out which requested frame each entry of a replay is. One counter may be requested in
// several cycles or boots, and the replay has a pace of its own, so only the order of the entries
// can tell.
//
// There may be very many readings, but one of them gives every entry its earliest frame, and
// another its latest. So they all agree on an entry just if those two do.
//
// Unless the clocks are trusted, only each station's own order counts.
part proofs/reading

import ./clocks { Trust }
import ./place { Place }
import ./requests { Range, are_in_order }
import ./timing { Sighting, cycle_length }

// Each station's entries that count, in the order of its index.
pub data Entries { a: List<Sighting>, b: List<Sighting> }

// A frame for each entry.
pub data Reading { a: List<Place>, b: List<Place> }

// The frame of each entry that's placed.
pub data Placement { a: List<Place?>, b: List<Place?> }

// The entries can't be a replay of these requests.
pub data NoReading {}

// The satellite skips a range across a restart.
pub spec fn is_replayable(requests: [Range], place: Place) -> Bool {
  any range in requests { range.from.boot == range.until.boot and range.covers(place) }
}

// Each entry has a replayable frame with its counter, and none is before an earlier entry's.
spec fn fits_index(requests: [Range], entries: [Sighting], places: [Place]) -> Bool {
  places.size == entries.size
    and (every i, place in places {
      is_replayable(requests, place) and place.number.floor_mod(65_536) == entries[i].counter
    })
    and every j in 0..places.size {
      every i in 0..j { places[i] <= places[j] }
    }
}

spec fn is_clearly_before(one: Sighting, other: Sighting, trust: Trust) -> Bool {
  trust is :trusted(tolerance) and one.time + tolerance < other.time
}

// Neither station's entry has an earlier frame than one that the other heard clearly before it.
spec fn fits_clocks(trust: Trust, entries: Entries, reading: Reading) -> Bool {
  reading.a.size <= entries.a.size
    and reading.b.size <= entries.b.size
    and every i in 0..reading.a.size {
      every j in 0..reading.b.size {
        (if is_clearly_before(entries.a[i], entries.b[j], trust) { reading.a[i] <= reading.b[j] })
          and if is_clearly_before(entries.b[j], entries.a[i], trust) {
            reading.b[j] <= reading.a[i]
          }
      }
    }
}

pub spec fn Reading.fits(self, requests: [Range], trust: Trust, entries: Entries) -> Bool {
  fits_index(requests, entries.a, @a)
    and fits_index(requests, entries.b, @b)
    and fits_clocks(trust, entries, self)
}

// None of the frames is after the other list's frame for the same entry.
spec fn are_no_later(places: [Place], others: [Place]) -> Bool {
  places.size <= others.size and every i, place in places { place <= others[i] }
}

spec fn Reading.is_no_later_than(self, other: Reading) -> Bool {
  are_no_later(@a, other.a) and are_no_later(@b, other.b)
}

const before_all = Place { boot: Int.min_value(), number: Int.min_value() }

// Returns the first replayable frame that has this counter and isn't before `bound`.
fn first_frame(requests: [Range], counter: u16, bound: Place) -> Place? {
  proved require are_in_order(requests)
  claim if result is some(place) {
    is_replayable(requests, place) and place.number.floor_mod(65_536) == counter and bound <= place
  }

  claim every other: Place {
    if is_replayable(requests, other)
        and other.number.floor_mod(65_536) == counter
        and bound <= other {
      result is some(place) and place <= other
    }
  }

  passed = requests.partition_point(range => range.until <= bound)
  for range in requests[passed..] {
    if range.frame_count() is none { continue }

    start = if range.from < bound { bound } else { range.from }
    place = start.plus((Int(counter) - Int(start.counter())).floor_mod(cycle_length))
    if place < range.until { return place }
  }

  none
}

spec fn are_followed(own: [Sighting], other: [Sighting], trust: Trust, counts: [Size]) -> Bool {
  counts.size == own.size and every i, count in counts {
    count <= other.size
      and (count == 0 or is_clearly_before(other[count - 1], own[i], trust))
      and every j in count..other.size { not is_clearly_before(other[j], own[i], trust) }
  }
}

// Returns, for each of one station's entries, how many of the other's it has to follow. That's up
// to the last one that was heard more than the tolerance before it.
fn count_followed(own: [Sighting], other: [Sighting], trust: Trust) -> List<Size> {
  claim are_followed(own, other, trust, result)

  :trusted(tolerance) = trust else return List.filled(own.size, 0)

  // A station's times may fall a little, so this searches the earliest time from each entry on.
  var earliest = other.map(entry => entry.time)
  for i in reverse 1..earliest.size {
    invariant every k in 0..other.size {
      if k < i - 1 or k == other.size - 1 {
        earliest[k] == other[k].time
      } else {
        earliest[k] == min(other[k].time, earliest[k + 1])
      }
    }

    earliest[i - 1] = min(earliest[i - 1], earliest[i])
  }

  prove every j in 0..other.size {
    every i in 0..=j { earliest[i] <= earliest[j] }
  }

  own.map(entry => earliest.partition_point(time => time + tolerance < entry.time))
}

// Returns the earliest frame for a station's next entry, given the frames of those that it follows.
fn next_frame(requests: [Range], counter: u16, own: [Place], other: [Place]) -> Place {
  proved require are_in_order(requests)

  (after_own, after_other) = (own.last() else before_all, other.last() else before_all)
  bound = if after_own < after_other { after_other } else { after_own }
  first_frame(requests, counter, bound) else fail NoReading {}
}

fn earliest_reading(requests: [Range], trust: Trust, entries: Entries) -> Reading {
  proved require are_in_order(requests)
  claim if succeeds { result.fits(requests, trust, entries) }
  claim every other: Reading {
    if other.fits(requests, trust, entries) { succeeds and result.is_no_later_than(other) }
  }

  a_follows = count_followed(entries.a, entries.b, trust)
  b_follows = count_followed(entries.b, entries.a, trust)
  var a = List<Place>(), b = List<Place>()
  while a.size < entries.a.size or b.size < entries.b.size {
    invariant a.size <= entries.a.size and fits_index(requests, entries.a[..a.size], a)
    invariant b.size <= entries.b.size and fits_index(requests, entries.b[..b.size], b)
    invariant (every i in 0..a.size { a_follows[i] <= b.size })
      and every j in 0..b.size { b_follows[j] <= a.size }
    invariant fits_clocks(trust, entries, Reading { a, b })
    invariant every other: Reading {
      if other.fits(requests, trust, entries) {
        are_no_later(a, other.a) and are_no_later(b, other.b)
      }
    }

    // Neither station's times fall by more than the tolerance, so they can't both be waiting.
    if a.size < entries.a.size and a_follows[a.size] <= b.size {
      a.push(next_frame(requests, entries.a[a.size].counter, a, b[..a_follows[a.size]]))
    } else {
      b.push(next_frame(requests, entries.b[b.size].counter, b, a[..b_follows[b.size]]))
    }
  }

  Reading { a, b }
}

// In a mirror, times, counters and places all run backward, so the latest reading is the earliest.
fn mirror_place(place: Place) -> Place {
  Place { boot: -1 - place.boot, number: -1 - place.number }
}

fn mirror_range(range: Range) -> Range {
  Range {
    ..range,
    from: mirror_place(range.until).plus(1),
    until: mirror_place(range.from).plus(1),
  }
}

fn mirror_entry(entry: Sighting) -> Sighting {
  Sighting { time: (1 << 53) - 1 - entry.time, counter: 65_535 - entry.counter }
}

fn Entries.mirrored(self) -> Entries {
  Entries { a: @a.reversed().map(mirror_entry), b: @b.reversed().map(mirror_entry) }
}

fn Reading.mirrored(self) -> Reading {
  Reading { a: @a.reversed().map(mirror_place), b: @b.reversed().map(mirror_place) }
}

fn latest_reading(requests: [Range], trust: Trust, entries: Entries) -> Reading {
  proved require are_in_order(requests)
  claim if succeeds { result.fits(requests, trust, entries) }
  claim every other: Reading {
    if other.fits(requests, trust, entries) { succeeds and other.is_no_later_than(result) }
  }

  mirrored = requests.reversed().map(mirror_range)
  proof mirror_keeps_requests(requests, mirrored)
  prove every other: Reading {
    other.mirrored().fits(mirrored, trust, entries.mirrored())
      == other.fits(requests, trust, entries)
  } by {
    mirror_keeps_readings(requests, mirrored, trust, entries, other)
  }

  earliest = earliest_reading(mirrored, trust, entries.mirrored())
  proof mirror_undoes_itself(earliest)
  prove every other: Reading {
    if other.fits(requests, trust, entries) { other.is_no_later_than(earliest.mirrored()) }
  } by {
    mirror_turns_order(earliest, other)
  }

  earliest.mirrored()
}

fn where_agreed(earliest: [Place], latest: [Place]) -> List<Place?> {
  List.filled_by(earliest.size, i => if earliest[i] == latest[i] { earliest[i] } else { none })
}

// The reading gives each entry that's placed the frame where it's placed.
pub spec fn Reading.agrees_with(self, placement: Placement) -> Bool {
  placement.a.size == @a.size
    and placement.b.size == @b.size
    and (every i, place in placement.a { place is none or place == @a[i] })
    and every j, place in placement.b { place is none or place == @b[j] }
}

// There's a reading, and an entry is placed just if every reading gives it the same frame.
pub spec fn Placement.is_right(self, requests: [Range], trust: Trust, entries: Entries) -> Bool {
  (every reading: Reading {
    if reading.fits(requests, trust, entries) { reading.agrees_with(self) }
  })
    and any one: Reading {
      any other: Reading {
        one.fits(requests, trust, entries)
          and other.fits(requests, trust, entries)
          and (every i, place in one.a {
            @a.get(i) is some(placed) and (placed is none) == (place != other.a[i])
          })
          and every j, place in one.b {
            @b.get(j) is some(placed) and (placed is none) == (place != other.b[j])
          }
      }
    }
}

// Fails unless there's a reading. Each station's times have to run forward.
pub fn check_fit(requests: [Range], trust: Trust, entries: Entries) {
  proved require are_in_order(requests)
  claim succeeds == any reading: Reading { reading.fits(requests, trust, entries) }

  _ = earliest_reading(requests, trust, entries)
}

// Each station's times have to run forward.
pub fn place_entries(requests: [Range], trust: Trust, entries: Entries) -> Placement {
  proved require are_in_order(requests)
  claim if succeeds { result.is_right(requests, trust, entries) }

  // Whatever the times say, an entry is then placed only at the frame that was really sent.
  claim if succeeds and trust == :untrusted {
    every sent: Reading {
      if fits_index(requests, entries.a, sent.a) and fits_index(requests, entries.b, sent.b) {
        sent.agrees_with(result)
      }
    }
  }

  claim if fails {
    every reading: Reading { not reading.fits(requests, trust, entries) }
  }

  earliest = earliest_reading(requests, trust, entries)
  latest = latest_reading(requests, trust, entries)
  Placement { a: where_agreed(earliest.a, latest.a), b: where_agreed(earliest.b, latest.b) }
}
