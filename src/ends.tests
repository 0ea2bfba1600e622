import ./helpers { heard, offered }

// At 55 us a frame, the usual tolerance is over 1,800 frames wide.
const fast = Timing { period_ns: 55_000, tolerance: 100_000 }

// Station a's record of a frame in a recording that has every frame from 1,000 on.
fn at_a(number: Int, flips: u16 = 0) -> Listing {
  sighting = Sighting { time: 1_000_000 + number * 55, counter: u16(number) ^ flips }
  Listing { station: :a, record: number - 1000, sighting, quality: 50, checksum: 0 }
}

// The same for station b, whose clock is 50 ms behind.
fn at_b(number: Int, flips: u16 = 0) -> Listing {
  var listing = at_a(number, flips)
  listing.station = :b
  listing.sighting.time -= 50_000
  listing
}

// How far the pass reaches before the first sound copy, and after the last.
fn reaches(sound: [Listing], damaged: [Listing]) -> (Int, Int) {
  before = End.start.reach(fast, sound[0].sighting, sound, damaged)
  after = End.finish.reach(fast, sound[sound.size - 1].sighting, sound, damaged)
  (before, after)
}

test "a damaged copy in mid-recording doesn't stretch the pass, whichever bit is flipped" {
  flips = u16(1 << each(0..16))
  expect reaches([at_a(1020), at_a(1040)], [at_a(each(1023, 1030), flips)]) == (0, 0)
}

test "damaged copies at the ends of a recording stretch it, by their counters" {
  var early = at_a(1017)
  early.sighting.time -= 2000
  expect reaches([at_a(1020), at_a(1040)], [at_a(1019), early, at_a(1042)]) == (3, 2)
}

test "a counter that would put such a copy inside its recording isn't believed" {
  expect reaches([at_a(1020), at_a(1040)], [at_a(1016, 4), at_a(1042, 2)]) == (4, 2)
}

test "a garbled copy is timed from its own station's sound copies" {
  sound = [at_a(1020), at_b(1030), at_a(1040)]
  expect reaches(sound, [at_b(1025, 0x8000)]) == (0, 0)
  expect reaches(sound, [at_b(1018, 0x8000), at_b(1045, 0x8000)]) == (2, 5)
}

test "a station with no sound copy can still stretch the pass" {
  expect reaches([at_a(1020), at_a(1040)], [at_b(1018), at_b(1030)]) == (2, 0)
}

test "a damaged copy is noise if a silence cuts it off on both sides, in any order of listings" {
  seconds = [45, 0, 60, 35, 9, 20]
  damaged = seconds.map(second => offered(:b, heard(0, 1000 * second)))
  sound = [55, 9].map(second => offered(:a, heard(0, 1000 * second)))
  expect without_noise(sound, damaged) == damaged[..5]
  expect without_noise(sound[1..], damaged) == [damaged[1], damaged[4]]
  expect without_noise([], damaged).is_empty() and without_noise(sound, []).is_empty()
}
