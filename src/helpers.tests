// Builders that several modules' tests share.
import crc
import ./frame { Frame }
import ./index { Listing, Reception, Station }
import ./timing { Sighting, Timing }

// A hundred frames a second, and clocks that agree within a tenth of a second.
pub const usual = Timing { period_ns: 10_000_000, tolerance: 100_000 }

pub fn heard(counter: u16, milliseconds: Int) -> Sighting {
  Sighting { time: milliseconds * 1000, counter }
}

pub fn offered(station: Station, sighting: Sighting) -> Listing {
  Listing { station, record: 0, sighting, quality: 50, checksum: 0 }
}

// A frame as the satellite sends it.
pub fn frame_bytes(counter: u16, first_message: u16, data: [u8]) -> List<u8> {
  var bytes = List<u8>()
  bytes.put_be16(counter)
  bytes.put_be16(first_message)
  bytes.extend(data)
  bytes.put_be32(crc.crc32(0, bytes))
  bytes
}

pub fn valid_frame(counter: u16, first_message: u16, data: [u8]) -> Frame {
  frame.parse(frame_bytes(counter, first_message, data)) else panic("the test's frame is invalid")
}

pub fn received(
  station: Station,
  sighting: Sighting,
  data: [u8] = "data",
  first_message: u16 = 0,
) -> Reception {
  checksum = valid_frame(sighting.counter, first_message, data).checksum
  listing = Listing { station, record: 0, sighting, quality: 50, checksum }
  listing.verify(frame_bytes(sighting.counter, first_message, data))
    else panic("the test's copy is invalid")
}

pub fn garbled(take bytes: List<u8>, at: Int, bit: u8 = 0) -> List<u8> {
  bytes[at] ^= 1 << bit
  bytes
}
