import ./helpers { frame_bytes, garbled, valid_frame }

const example = `
  {"frame_size": 12, "frame_period_us": 10000, "frames": [
    {"time_us": 500, "counter": 7, "quality": 90, "checksum": 4294967295},
    {"time_us": 20500, "counter": 9, "quality": 0, "checksum": 1, "elevation": 5}]}
  `

test "an index lists its records in order" {
  listings = json.decode<Index>(example).listings(:b)
  sighting = Sighting { time: 20_500, counter: 9 }
  expect listings.size == 2
  expect listings[1] == Listing { station: :b, record: 1, sighting, quality: 0, checksum: 1 }
}

test "the period is rounded to the nearest nanosecond" {
  (written, period_ns) = each(
    ("55.4", 55_400),
    ("5.54e1", 55_400),
    ("55.40049", 55_400),
    ("55.40051", 55_401),
    ("33333.333333333333333333", 33_333_333),
    ("0.9996", 1000),
    ("4294967295.999", 4_294_967_295_999),
  )
  expect json.decode<Index>(example.replace("10000", written)).period_ns() == period_ns
}

test "a whole period is read exactly" (micros: u32) {
  if micros == 0 { return }
  expect json.decode<Index>(example.replace("10000", "{micros}")).period_ns() == 1000 * Int(micros)
}

test "a number out of range is refused" {
  (good, bad) = each(
    (": 12,", ": 8,"),
    (": 10000,", ": 0,"),
    (": 10000,", ": 0.9994,"),
    (": 10000,", ": -55.4,"),
    (": 10000,", ": 4294967296,"),
    (": 10000,", ": 1e300,"),
    (": 10000,", `: "NaN",`),
    (": 10000,", `: "55.4",`),
    (": 500,", ": -1,"),
    (": 7,", ": 65536,"),
    (": 90,", ": 101,"),
    ("4294967295", "4294967296"),
  )
  expect json.decode<Index>(example.replace(good, bad)) fails json.Error { .. }
}

test "a valid frame that isn't the one listed is refused" {
  checksum = valid_frame(7, 0, "abcd").checksum
  sighting = Sighting { time: 0, counter: 7 }
  listing = Listing { station: :a, record: 0, sighting, quality: 90, checksum }
  expect listing.verify(frame_bytes(7, 0, "abcd")) is not none
  expect listing.verify(frame_bytes(7, 0, "from another cycle")) fails WrongFrame { .. }
  expect listing.verify(frame_bytes(8, 0, "abcd")) fails WrongFrame { .. }
  expect listing.verify(garbled(frame_bytes(7, 0, "abcd"), each(0..12))) is none
}
