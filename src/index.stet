// A station's quality index, which lists its recording a frame at a time.
import json { Json }
import ./frame { Frame, FrameSize }
import ./timing { Period, Sighting, Time }

pub type Station = a | b
pub type Quality = Int where 0 <= it <= 100

// The counter and the checksum are as the station heard them, so either may be garbled.
pub data Entry is Json { time_us: Time, counter: u16, quality: Quality, checksum: u32 }

// Rounds to the nearest nanosecond. Returns none if that's out of range.
fn to_period(micros: F64) -> Period? { Period.of(try (1000.0 * micros).round().to_int()) }

pub type PeriodMicros = F64
  where to_period(it) is not none, "must be at least 1 and under 4294967296"

pub data Index is Json { frame_size: FrameSize, frame_period_us: PeriodMicros, frames: List<Entry> }

pub fn Index.period_ns(self) -> Period {
  to_period(@frame_period_us) else panic("the period was checked when it was read")
}

// A copy that a station offers. `record` is its position in the recording, counting frames from 0.
pub data Listing {
  station: Station,
  record: Size,
  sighting: Sighting,
  quality: Quality,
  checksum: u32,
}

pub spec fn Listing.is_entry(self, station: Station, record: Int, entry: Entry) -> Bool {
  @station == station
    and @record == record
    and @sighting.time == entry.time_us
    and @sighting.counter == entry.counter
    and @quality == entry.quality
    and @checksum == entry.checksum
}

// How many bytes frames.bin has to have.
pub fn Index.recording_size(self) -> Int { @frames.size * @frame_size }

pub fn Index.listings(self, station: Station) -> List<Listing> {
  claim result.size == @frames.size
  claim every record, listing in result { listing.is_entry(station, record, @frames[record]) }

  var listings = List<Listing>()
  for record, entry in @frames {
    sighting = Sighting { time: entry.time_us, counter: entry.counter }
    listings.push(Listing {
      station,
      record,
      sighting,
      quality: entry.quality,
      checksum: entry.checksum,
    })
  }

  listings
}

// A valid copy of a frame.
pub type Reception { pub readonly listing: Listing, pub readonly frame: Frame }
  // The time in the index belongs to this frame, and not to another that was served in its place.
  claim @frame.counter == @listing.sighting.counter and @frame.checksum == @listing.checksum

// The bytes are a valid frame, with the counter and the checksum that were listed.
pub spec fn Listing.accepts(self, bytes: [u8]) -> Bool {
  frame.is_valid(bytes)
    and bytes.be16(0) == @sighting.counter
    and bytes.be32(bytes.size - 4) == @checksum
}

// A valid frame was sent in place of the one that's listed. Noise can't do that, so the index is
// wrong about the recording.
pub data WrongFrame { listing: Listing }

pub WrongFrame is Shown {
  fn text(self) -> LogLine {
    reason: LogLine = "frames.bin has a frame at record {@listing.record} that isn't the one listed"
    "station {@listing.station.name}: {reason}"
  }
}

// Returns none if the bytes are damaged.
pub fn Listing.verify(self, bytes: [u8]) -> Reception? {
  claim fails == (frame.is_valid(bytes) and not @accepts(bytes))
  claim if succeeds { (result is not none) == @accepts(bytes) }
  claim if succeeds and result is some(reception) {
    reception.listing == self and reception.frame.is_read_from(bytes)
  }

  received = try frame.parse(bytes)
  if received.counter != @sighting.counter or received.checksum != @checksum {
    fail WrongFrame { listing: self }
  }

  Reception { listing: self, frame: received }
}
