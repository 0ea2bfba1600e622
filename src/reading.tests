import ./helpers { heard }
import ./index { Station }
import ./reading_model { Counted, placed_by_every_reading }

fn range(from: Int, until: Int, boot: Int = 0, until_boot: Int? = none) -> Range {
  Range {
    from: Place { boot, number: from },
    until: Place { boot: until_boot else boot, number: until },
    time: 0,
  }
}

// Names the frame of each of a's entries and then of b's, with "?" for one that isn't placed.
fn labels(requests: [Range], a: [Sighting], b: [Sighting] = []) -> List<Text> {
  placement = place_entries(requests, :trusted(100_000), Entries { a, b })
  (placement.a + placement.b).map(place => place?.label() else "?")
}

const twice: List<Range> = [range(5, 6), range(9, 10), range(65_541, 65_542)]

test "a counter that's requested twice is placed only by the order of the entries" {
  expect labels(twice, [heard(5, 0)]) == ["?"]
  expect labels(twice, [heard(9, 0), heard(5, 10)]) == ["0/0/9", "0/1/5"]
  expect labels(twice, [heard(5, 0), heard(5, 10), heard(9, 20)]) == ["0/0/5", "0/0/5", "0/0/9"]
  expect labels(twice, [heard(9, 0), heard(5, 10), heard(9, 20)]) fails NoReading {}
}

test "the other station's entry only sets an order if it's more than the tolerance away" {
  expect labels(twice, [heard(9, 500)], [heard(5, each(400, 600))]) == ["0/0/9", "?"]
  expect labels(twice, [heard(9, 500)], [heard(5, 601)]) == ["0/0/9", "0/1/5"]
  expect labels(twice, [heard(9, 500)], [heard(5, 399)]) == ["0/0/9", "0/0/5"]
}

test "an entry follows all that's before one that it follows, though their times fall" {
  expect labels(twice, [heard(9, 100), heard(5, 0), heard(5, 100)], [heard(5, 101)])
    == ["0/0/9", "0/1/5", "0/1/5", "0/1/5"]
}

test "a range across a restart isn't replayed" {
  requests = [range(4, 5), range(10, 2, until_boot: 1), range(10, 11, boot: 1)]
  expect labels(requests, [heard(10, 0)]) == ["1/0/10"]
  expect labels(requests, [heard(1, 0)]) fails NoReading {}
  expect labels([], [heard(1, 0)]) fails NoReading {}
}

test "a request of a million cycles isn't searched a frame at a time" {
  expect labels([range(-1, 65_536_000_000)], [heard(7, 0), heard(6, 10)]) == ["?", "?"]
}

// ## Generated replays

// A small world has three frames on each side of two wraps, in each of two boots.
type Spot = Int where 0 <= it < 24

fn place_at(spot: Spot) -> Place {
  Place { boot: spot / 12, number: spot % 12 / 6 * 65_536 + spot % 6 - 3 }
}

// In steps of half the tolerance, so that entries are often just at its edge.
type Pause = Int where 0 <= it <= 3
type Lateness = Int where 0 <= it <= 2

data Replayed { station: Station, spot: Spot, pause: Pause, lateness: Lateness }

test "an entry is placed just if every reading gives it the same frame" (
  ends: [Spot; 6],
  replayed: List<Replayed>,
  is_faithful: Bool,
  is_trusted: Bool,
) {
  places = Set.of(ends).keys().sorted().map(spot => place_at(spot))
  requests = List.filled_by(places.size / 2, i => {
    Range { from: places[2 * i], until: places[2 * i + 1], time: 0 }
  })

  frames = List.filled_by(24, spot => place_at(spot)).filter(place => {
    requests.any(each => each.from.boot == each.until.boot and each.from <= place < each.until)
  })

  // A replay that's drawn freely seldom has a reading.
  var sent = replayed.first_items(7).map(each => place_at(each.spot))
  if is_faithful and not frames.is_empty() {
    sent = replayed.first_items(7).map(each => frames[each.spot % frames.size]).sorted()
  }

  var counted = List<Counted>(), entries = Entries { a: [], b: [] }, time = 0
  for i, place in sent {
    time += 50 * replayed[i].pause
    entry = Sighting { time: time + 50 * replayed[i].lateness, counter: place.counter() }
    counted.push(Counted { station: replayed[i].station, time: entry.time, counter: entry.counter })
    if replayed[i].station == :a { entries.a.push(entry) } else { entries.b.push(entry) }
  }

  counted.sort_by(entry => Int(entry.station))
  trust: Trust = if is_trusted { :trusted(100) } else { :untrusted }
  tolerance: Int? = if is_trusted { 100 } else { none }
  expected = placed_by_every_reading(frames, counted, tolerance) else {
    expect place_entries(requests, trust, entries) fails NoReading {}
    return
  }

  placement = place_entries(requests, trust, entries)
  expect placement.a + placement.b == expected
}
