// Works out which requested frame each entry of a replay is. One counter may be requested in
// several cycles or boots, and the replay has a pace of its own, so only the order of the entries
// can tell.
//
// There may be very many readings, but one of them gives every entry its earliest frame, and
// another its latest. So they all agree on an entry just if those two do.
import ./place { Place }
import ./requests { Range }
import ./timing { Sighting, Time, Tolerance, cycle_length }

// Each station's entries that count, in the order of its index.
pub data Entries { a: List<Sighting>, b: List<Sighting> }

// A frame for each entry.
pub data Reading { a: List<Place>, b: List<Place> }

// The frame of each entry that's placed.
pub data Placement { a: List<Place?>, b: List<Place?> }

// The entries can't be a replay of these requests.
pub data NoReading {}

const before_all = Place { boot: Int.min_value(), number: Int.min_value() }

// Returns the first replayable frame that has this counter and isn't before `bound`.
fn first_frame(requests: [Range], counter: u16, bound: Place) -> Place? {
  passed = requests.partition_point(range => range.until <= bound)
  for range in requests[passed..] {
    if range.frame_count() is none { continue }

    start = if range.from < bound { bound } else { range.from }
    place = start.plus((Int(counter) - Int(start.counter())).floor_mod(cycle_length))
    if place < range.until { return place }
  }

  none
}

// Returns, for each of one station's entries, how many of the other's it has to follow. That's up
// to the last one that was heard more than the tolerance before it.
fn count_followed(own: [Sighting], other: [Sighting], tolerance: Tolerance) -> List<Size> {
  // A station's times may fall a little, so this searches the earliest time from each entry on.
  var earliest = other.map(entry => entry.time)
  for i in reverse 1..earliest.size { earliest[i - 1] = min(earliest[i - 1], earliest[i]) }
  own.map(entry => earliest.partition_point(time => time + tolerance < entry.time))
}

// Returns the earliest frame for a station's next entry, given the frames of those that it follows.
fn next_frame(requests: [Range], counter: u16, own: [Place], other: [Place]) -> Place {
  (after_own, after_other) = (own.last() else before_all, other.last() else before_all)
  bound = if after_own < after_other { after_other } else { after_own }
  first_frame(requests, counter, bound) else fail NoReading {}
}

fn earliest_reading(requests: [Range], tolerance: Tolerance, entries: Entries) -> Reading {
  a_follows = count_followed(entries.a, entries.b, tolerance)
  b_follows = count_followed(entries.b, entries.a, tolerance)
  var a = List<Place>(), b = List<Place>()
  while a.size < entries.a.size or b.size < entries.b.size {
    // Neither station's times fall by more than the tolerance, so they can't both be waiting.
    if a.size < entries.a.size and a_follows[a.size] <= b.size {
      a.push(next_frame(requests, entries.a[a.size].counter, a, b[..a_follows[a.size]]))
    } else {
      b.push(next_frame(requests, entries.b[b.size].counter, b, a[..b_follows[b.size]]))
    }
  }

  Reading { a, b }
}

// In a mirror, times, counters and places all run backward, so the latest reading is the earliest.
fn mirror_place(place: Place) -> Place {
  Place { boot: -1 - place.boot, number: -1 - place.number }
}

fn mirror_range(range: Range) -> Range {
  Range {
    ..range,
    from: mirror_place(range.until).plus(1),
    until: mirror_place(range.from).plus(1),
  }
}

fn mirror_entry(entry: Sighting) -> Sighting {
  Sighting { time: (1 << 53) - 1 - entry.time, counter: 65_535 - entry.counter }
}

fn mirror<T, R>(items: [T], mirror_item: fn(T) -> R) -> List<R> {
  List.filled_by(items.size, i => mirror_item(items[items.size - 1 - i]))
}

fn latest_reading(requests: [Range], tolerance: Tolerance, entries: Entries) -> Reading {
  mirrored = Entries { a: mirror(entries.a, mirror_entry), b: mirror(entries.b, mirror_entry) }
  reading = earliest_reading(mirror(requests, mirror_range), tolerance, mirrored)
  Reading { a: mirror(reading.a, mirror_place), b: mirror(reading.b, mirror_place) }
}

fn where_agreed(earliest: [Place], latest: [Place]) -> List<Place?> {
  List.filled_by(earliest.size, i => if earliest[i] == latest[i] { earliest[i] } else { none })
}

// The requests have to be in order, and each station's times have to run forward.
pub fn place_entries(requests: [Range], tolerance: Tolerance, entries: Entries) -> Placement {
  earliest = earliest_reading(requests, tolerance, entries)
  latest = latest_reading(requests, tolerance, entries)
  Placement { a: where_agreed(earliest.a, latest.a), b: where_agreed(earliest.b, latest.b) }
}
